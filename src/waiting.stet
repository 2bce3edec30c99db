// What a lot's queue has to be, in terms of the saved rows alone. None of this runs. supply.stet
// works the queues out, and is proved against it, so don't have either one call the other's
// helpers.
import ../share/packets
import ../share/packets { Quality }
import ./order { Portion }
import ./queue { Queue }
import ./state { State }

// What an order is waiting for from this lot. It's none unless the order is open and on the lot.
pub spec fn portion_on(db: State, lot_id: Str, number: Int) -> Portion? {
  (some(lot), some(order)) = (db.lots.row(lot_id), db.orders.row(number)) else return none
  portion = try order.portions.get(lot.variety_id)
  if order.status is :open and portion.lot_id == lot_id { portion } else { none }
}

// Whether an order that's waiting for this lot is ticked off from it, at whatever weights.
pub spec fn is_ticked_from(db: State, lot_id: Str, number: Int) -> Bool {
  portion_on(db, lot_id, number)?.weighed is some(batch) and batch.lot_id == lot_id
}

// An order that's ticked off from the lot is ahead of one that isn't, and otherwise they go by
// turn. No two orders are given the same turn, but if they were, the lower number would be ahead.
pub spec fn is_ahead(db: State, lot_id: Str, first: Int, second: Int) -> Bool {
  (some(a), some(b)) =
    (portion_on(db, lot_id, first), portion_on(db, lot_id, second)) else return false
  is_ticked = is_ticked_from(db, lot_id, first)
  if is_ticked != is_ticked_from(db, lot_id, second) { return is_ticked }
  a.turn < b.turn or (a.turn == b.turn and first < second)
}

// Each place is for an order that's waiting, and needs what its packets weigh at this quality.
pub spec fn has_right_needs(db: State, lot_id: Str, quality: Quality, queue: Queue) -> Bool {
  every place in queue.places {
    portion_on(db, lot_id, place.need.order) is some(portion)
      and place.need.grams == packets.weight_of(portion.plots, quality)
  }
}

pub spec fn has_everyone(db: State, lot_id: Str, queue: Queue) -> Bool {
  every number: Int {
    if portion_on(db, lot_id, number) is not none {
      any place in queue.places { place.need.order == number }
    }
  }
}

// An order isn't ahead of itself, so this also says that none comes twice.
pub spec fn is_in_turn(db: State, lot_id: Str, queue: Queue) -> Bool {
  every j in 0..queue.places.size {
    every i in 0..j {
      is_ahead(db, lot_id, queue.places[i].need.order, queue.places[j].need.order)
    }
  }
}

// Whether this is the lot's queue, supposing that its seed is of this quality.
pub spec fn is_queue_at(db: State, lot_id: Str, quality: Quality, queue: Queue) -> Bool {
  opaque

  db.lots.row(lot_id) is some(lot)
    and has_right_needs(db, lot_id, quality, queue)
    and has_everyone(db, lot_id, queue)
    and is_in_turn(db, lot_id, queue)
    and queue.shares_out(lot.grams)
}

// Whether this is the lot's queue at its latest test.
pub spec fn is_queue(db: State, lot_id: Str, queue: Queue) -> Bool {
  db.lots.row(lot_id) is some(lot) and is_queue_at(db, lot_id, lot.quality(), queue)
}

// ## Weighed-out seed stays with its order

// Whether each order that's ticked off from a lot in either is waiting for just the same in both.
spec fn has_same_ticked(a: State, b: State, lot_id: Str) -> Bool {
  every number: Int {
    if is_ticked_from(a, lot_id, number) or is_ticked_from(b, lot_id, number) {
      identical(portion_on(a, lot_id, number), portion_on(b, lot_id, number))
    }
  }
}

// Whether an order that's ticked off from its lot fits never depends on one that isn't.
pub proof fn unticked_orders_take_nothing(
  a: State,
  b: State,
  lot_id: Str,
  in_a: Queue,
  in_b: Queue,
  number: Int,
) {
  require identical(a.lots.row(lot_id), b.lots.row(lot_id)) and has_same_ticked(a, b, lot_id)
  require is_queue(a, lot_id, in_a) and is_queue(b, lot_id, in_b)
  require is_ticked_from(a, lot_id, number)
  claim in_a.fits(number) == in_b.fits(number)

  // Both queues begin with the same ticked orders, and what's behind those makes no difference.
  (front_a, front_b) = (ticked_front(a, lot_id, in_a), ticked_front(b, lot_id, in_b))
  ticked_orders_come_first(a, lot_id, in_a)
  ticked_orders_come_first(b, lot_id, in_b)
  prove every x: Int { is_ticked_from(a, lot_id, x) == is_ticked_from(b, lot_id, x) }
  prove every x in front_b {
    every y in front_b { is_ahead(a, lot_id, x, y) == is_ahead(b, lot_id, x, y) }
  }

  prove every x in front_a { front_b.has(x) }
  prove every x in front_b { front_a.has(x) }
  same_members_sorted(front_a, front_b, (x, y) => is_ahead(a, lot_id, x, y))
  prove every i in 0..front_a.size { in_a.places[i].need == in_b.places[i].need } by {
    prove front_a[i] == front_b[i] and is_ticked_from(a, lot_id, front_a[i])
    prove identical(
      demand(a, lot_id, in_a.places[i].need.order),
      demand(b, lot_id, in_a.places[i].need.order),
    )
  }

  queue.later_orders_change_nothing(a.lots.row(lot_id)?.grams else 0, in_a, in_b, front_a.size)
}

// The orders in a queue, up to the first that isn't ticked off from its lot.
spec fn ticked_front(db: State, lot_id: Str, queue: Queue) -> [Int] {
  numbers = numbers_in(queue)
  numbers[..numbers.find_where(number => not is_ticked_from(db, lot_id, number)) else numbers.size]
}

proof fn ticked_orders_come_first(db: State, lot_id: Str, queue: Queue) {
  require is_queue(db, lot_id, queue)
  claim every number: Int {
    ticked_front(db, lot_id, queue).has(number) == is_ticked_from(db, lot_id, number)
  }
}

// ## The rows decide the queue

// Whether the same orders are waiting for a lot in both, with the same turns, for as many grams,
// and the same ones are ticked off from it.
pub spec fn is_same_demand(a: State, b: State, lot_id: Str) -> Bool {
  every number: Int {
    identical(demand(a, lot_id, number), demand(b, lot_id, number))
  }
}

spec data Demand { turn: Text, grams: Int?, is_ticked: Bool }

spec fn demand(db: State, lot_id: Str, number: Int) -> Demand? {
  (some(lot), some(portion)) =
    (db.lots.row(lot_id), portion_on(db, lot_id, number)) else return none
  Demand {
    turn: portion.turn,
    grams: packets.weight_of(portion.plots, lot.quality()),
    is_ticked: is_ticked_from(db, lot_id, number),
  }
}

spec fn numbers_in(queue: Queue) -> [Int] { queue.places.map(place => place.need.order) }

// So a queue tells nothing else about the orders that are in it.
pub proof fn demand_decides_the_queue(a: State, b: State, lot_id: Str, in_a: Queue, in_b: Queue) {
  require identical(a.lots.row(lot_id), b.lots.row(lot_id)) and is_same_demand(a, b, lot_id)
  require is_queue(a, lot_id, in_a) and is_queue(b, lot_id, in_b)
  claim identical(in_a, in_b)

  same_orders(a, b, lot_id, in_a, in_b)
  prove every i in 0..in_a.places.size { in_a.places[i].need == in_b.places[i].need } by {
    prove numbers_in(in_a)[i] == numbers_in(in_b)[i]
    prove identical(
      demand(a, lot_id, in_a.places[i].need.order),
      demand(b, lot_id, in_a.places[i].need.order),
    )
  }

  queue.later_orders_change_nothing(a.lots.row(lot_id)?.grams else 0, in_a, in_b, in_a.places.size)
}

proof fn same_orders(a: State, b: State, lot_id: Str, in_a: Queue, in_b: Queue) {
  require is_same_demand(a, b, lot_id)
  require is_queue(a, lot_id, in_a) and is_queue(b, lot_id, in_b)
  claim identical(numbers_in(in_a), numbers_in(in_b))

  prove every number: Int {
    identical(portion_on(a, lot_id, number)?.turn, portion_on(b, lot_id, number)?.turn)
      and is_ticked_from(a, lot_id, number) == is_ticked_from(b, lot_id, number)
  } by {
    prove identical(demand(a, lot_id, number), demand(b, lot_id, number))
  }

  prove every x: Int {
    every y: Int { is_ahead(a, lot_id, x, y) == is_ahead(b, lot_id, x, y) }
  }

  prove every x: Int {
    every y: Int {
      not (is_ahead(a, lot_id, x, y) and is_ahead(a, lot_id, y, x))
    }
  }

  prove every number in numbers_in(in_a) { numbers_in(in_b).has(number) }
  prove every number in numbers_in(in_b) { numbers_in(in_a).has(number) }

  same_members_sorted(numbers_in(in_a), numbers_in(in_b), (x, y) => is_ahead(a, lot_id, x, y))
}
