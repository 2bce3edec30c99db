// Every lot's queue of open orders. It's worked out afresh for each call and never saved, so it
// can't fall behind a test.
import ../share/choice
import ../share/choice { Offer }
import ../share/packets
import ../share/packets { Plots, Quality }
import ./order { Order, Portion }
import ./queue { Need, Queue }
import ./seed { Lot }
import ./state { State }
import ./waiting

pub type Supply { queues: Map<Text, Queue> }

// Whether this has the right queue for every lot.
pub spec fn Supply.is_of(self, db: State) -> Bool {
  every lot_id: Text {
    if db.lots.row(lot_id) is not none {
      @queues.get(lot_id) is some(queue) and waiting.is_queue(db, lot_id, queue)
    }
  }
}

// Whether it has just the lots that are saved, in the same order.
pub spec fn Supply.has_lots_of(self, db: State) -> Bool {
  @queues.size == db.lots.entries().size
    and every i, entry in @queues.entry_list() { entry.key == db.lots.entries()[i].0 }
}

pub fn Supply.new(db: State) -> Supply {
  claim if db.is_valid() { result.is_of(db) }
  claim result.has_lots_of(db)

  by_lot = open_portions(db)
  var queues = Map<Text, Queue>()
  lots = db.lots.all().to_list()
  for done, (lot_id, lot) in lots {
    invariant queues.size == done and every i in 0..done { queues.entry_list()[i].key == lots[i].0 }
    invariant every i in 0..done {
      if db.is_valid() {
        queues.get(lots[i].0) is some(queue) and waiting.is_queue(db, lots[i].0, queue)
      }
    }

    queues[lot_id] = queue_up(db, lot_id, by_lot.get(lot_id) else [], lot.quality())
  }

  Supply { queues }
}

// A lot's queue as it would be if its seed were of this quality.
pub fn queue_at(db: State, lot_id: Str, quality: Quality) -> Queue {
  claim if db.is_valid() { waiting.is_queue_at(db, lot_id, quality, result) }

  queue_up(db, lot_id, open_portions(db).get(lot_id) else [], quality)
}

// ## Gathering the queues

data OpenPortion { order: Int, portion: Portion }

// Whether each of these is waiting for the lot, and no order comes twice.
spec fn are_waiting(db: State, lot_id: Str, found: [OpenPortion]) -> Bool {
  (every it in found {
    identical(waiting.portion_on(db, lot_id, it.order), some(it.portion))
  })
    and every j in 0..found.size {
      every i in 0..j { found[i].order != found[j].order }
    }
}

spec fn isnt_missed(db: State, lot_id: Str, found: [OpenPortion], number: Int) -> Bool {
  waiting.portion_on(db, lot_id, number) is none or any it in found { it.order == number }
}

spec fn are_all_for(db: State, lot_id: Str, found: [OpenPortion]) -> Bool {
  are_waiting(db, lot_id, found) and every number: Int { isnt_missed(db, lot_id, found, number) }
}

// These are by lot.
fn open_portions(db: State) -> Map<Text, List<OpenPortion>> {
  claim every lot_id: Text {
    if db.is_valid() { are_all_for(db, lot_id, result.get(lot_id) else []) }
  }

  var by_lot = Map<Text, List<OpenPortion>>()
  numbers = db.orders.all_with_key(it => it.is_open, true).keys()
  prove every j in 0..numbers.size {
    every i in 0..j { numbers[i] != numbers[j] }
  }

  prove every number: Int {
    numbers.has(number) == (db.orders.row(number)?.status is some(:open))
  }

  for done, number in numbers {
    invariant every lot_id: Text {
      found = by_lot.get(lot_id) else []
      if db.is_valid() {
        are_waiting(db, lot_id, found)
          and (every it in found { numbers[..done].has(it.order) })
          and every earlier in numbers[..done] { isnt_missed(db, lot_id, found, earlier) }
      }
    }

    add_portions(edit by_lot, db, number)
  }

  by_lot
}

// What one order adds to a lot's list.
spec fn share_of(db: State, lot_id: Str, number: Int) -> [OpenPortion] {
  portion = waiting.portion_on(db, lot_id, number) else return []
  [OpenPortion { order: number, portion }]
}

fn add_portions(edit by_lot: Map<Text, List<OpenPortion>>, db: State, number: Int) {
  proved require db.orders.row(number)?.status is some(:open)
  claim every lot_id: Text {
    was = (old by_lot).get(lot_id) else []
    if db.is_valid() {
      identical(by_lot.get(lot_id) else [], was + share_of(db, lot_id, number))
    }
  }

  order = db.orders.get(number) else panic("an index only has rows that exist")
  for _, portion in order.portions {
    invariant every lot_id: Text {
      (was, now) = ((old by_lot).get(lot_id) else [], by_lot.get(lot_id) else [])
      is_done = db.lots.row(lot_id) is some(lot) and not _rest.has(lot.variety_id)
      if db.is_valid() {
        if is_done {
          identical(now, was + share_of(db, lot_id, number))
        } else {
          identical(now, was)
        }
      }
    }

    by_lot.get_or_insert(portion.lot_id, []).push(OpenPortion { order: number, portion })
  }
}

fn queue_up(db: State, lot_id: Str, found: [OpenPortion], quality: Quality) -> Queue {
  claim if are_all_for(db, lot_id, found) { waiting.is_queue_at(db, lot_id, quality, result) }

  needs = in_serving_order(db, lot_id, found)
    .map(it => Need { order: it.order, grams: packets.grams_needed(it.portion.plots, quality) })
  queue.share_out(db.lot(lot_id).grams, needs)
}

// Seed that's in an order's packets can't go to another, so the ticked orders are served first.
fn in_serving_order(db: State, lot_id: Str, found: [OpenPortion]) -> List<OpenPortion> {
  claim if are_all_for(db, lot_id, found) {
    are_all_for(db, lot_id, result) and every j in 0..result.size {
      every i in 0..j {
        waiting.is_ahead(db, lot_id, result[i].order, result[j].order)
      }
    }
  }

  found.sorted_by(it => (not it.portion.is_ticked_from_its_lot(), it.portion.turn[..], it.order))
}

// ## What an order can have

pub fn Supply.of_lot(self, lot_id: Str) -> read Queue {
  from self

  @queues.get(lot_id) else panic("every lot has a queue")
}

// How many grams of a lot a new order could use.
pub spec fn Supply.free_in(self, lot_id: Str, lot: Lot) -> Int {
  queue = @queues.get(lot_id) else return 0
  is_usable = not lot.details.is_closed and lot.latest_test.germination.units > 0
  if is_usable and every place in queue.places { place.fits } { queue.left } else { 0 }
}

pub fn Supply.free(self, lot_id: Str, lot: Lot) -> Int {
  claim result == @free_in(lot_id, lot)

  is_dead = lot.latest_test.germination == 0
  if lot.details.is_closed or is_dead { 0 } else { @of_lot(lot_id).free() }
}

// Whether each lot of an open order has enough for it.
pub spec fn Supply.serves_all(self, number: Int, order: Order) -> Bool {
  every _, portion in order.portions { @queues.get(portion.lot_id)?.fits(number) == true }
}

pub fn Supply.can_fill(self, number: Int, order: Order) -> Bool {
  claim result == @serves_all(number, order)

  order.portions.all((_, portion) => @of_lot(portion.lot_id).fits(number))
}

// A closed lot only serves the orders that it has.
spec fn Supply.is_open_to(self, db: State, lot_id: Str, number: Int) -> Bool {
  (some(lot), some(queue)) = (db.lots.row(lot_id), @queues.get(lot_id)) else return false
  queue.place_of(number) is not none or not lot.details.is_closed
}

// Whether the order `number` may have these plots from a lot.
pub spec fn Supply.has_room(self, db: State, lot_id: Str, number: Int, plots: [Plots]) -> Bool {
  (some(lot), some(queue)) = (db.lots.row(lot_id), @queues.get(lot_id)) else return false
  grams = packets.weight_of(plots, lot.quality()) else return false
  @is_open_to(db, lot_id, number) and grams <= queue.room_for(number)
}

// Whether an offer tells the truth about its lot.
spec fn Supply.bears_out(self, db: State, number: Int, offer: Offer) -> Bool {
  opaque

  (some(lot), some(queue)) =
    (db.lots.row(offer.lot_id), @queues.get(offer.lot_id)) else return false
  @is_open_to(db, offer.lot_id, number)
    and offer.quality == lot.quality()
    and offer.harvest_year == lot.details.harvest_year
    and offer.room == queue.room_for(number)
    and offer.is_current == (queue.place_of(number) is not none)
}

// The lots of a variety that the order `number` could use, in the order of their codes.
pub fn Supply.offers(self, db: State, variety_id: Str, number: Int) -> List<Offer> {
  claim every offer in result {
    db.lots.row(offer.lot_id)?.variety_id == variety_id and @bears_out(db, number, offer)
  }

  claim every lot_id: Text {
    if db.lots.row(lot_id)?.variety_id == variety_id and @is_open_to(db, lot_id, number) {
      any offer in result { offer.lot_id == lot_id }
    }
  }

  var offers = List<Offer>()
  for row in db.lots.all_with_key(it => it.variety, variety_id) {
    invariant every offer in offers {
      db.lots.row(offer.lot_id)?.variety_id == variety_id and @bears_out(db, number, offer)
    }

    invariant every lot_id: Text {
      if db.lots.row(lot_id)?.variety_id == variety_id and not _rest.rows_left().has(lot_id) {
        not @is_open_to(db, lot_id, number) or any offer in offers { offer.lot_id == lot_id }
      }
    }

    (lot, queue) = (row.value(), @of_lot(row.key()))
    is_current = queue.place_of(number) is not none
    if lot.details.is_closed and not is_current { continue }
    offers.push(Offer {
      lot_id: row.key(),
      code: lot.details.code,
      harvest_year: lot.details.harvest_year,
      quality: lot.quality(),
      room: queue.room_for(number),
      is_current,
    })
  }

  offers.sorted_by(offer => offer.code[..])
}

// The lot that the order `number` would get these plots from, if any has room for them.
pub fn Supply.choose(self, db: State, variety_id: Str, number: Int, plots: [Plots]) -> Offer? {
  claim if result is some(chosen) {
    db.lots.row(chosen.lot_id)?.variety_id == variety_id
      and @has_room(db, chosen.lot_id, number, plots)
  }

  claim if result is some(chosen) and @is_of(db) {
    chosen.is_current == (waiting.portion_on(db, chosen.lot_id, number) is not none)
  }

  // No lot with room is passed over, unless for the order's own lot or one that's as old.
  claim every lot_id: Text {
    if db.lots.row(lot_id) is some(lot)
        and lot.variety_id == variety_id
        and @has_room(db, lot_id, number, plots) {
      result is some(chosen)
        and db.lots.row(chosen.lot_id) is some(chosen_lot)
        and (chosen.is_current
          or (@queues.get(lot_id)?.place_of(number) is none
            and chosen_lot.details.harvest_year <= lot.details.harvest_year))
    }
  }

  choice.choose(@offers(db, variety_id, number), plots)
}

// ## For privacy.stet

// The queues tell nothing about the orders but their turns, how much seed they need, and whether
// they're ticked off from their lots.
pub proof fn demand_decides_the_supply(a: State, b: State, of_a: Supply, of_b: Supply) {
  require identical(a.lots, b.lots) and every lot_id: Text { waiting.is_same_demand(a, b, lot_id) }
  require of_a.is_of(a) and of_a.has_lots_of(a) and of_b.is_of(b) and of_b.has_lots_of(b)
  claim identical(of_a, of_b)

  maps_go_by_entries()
  prove every i, entry in of_a.queues.entry_list() {
    identical(entry, of_b.queues.entry_list()[i])
  } by {
    waiting.demand_decides_the_queue(
      a,
      b,
      entry.key,
      entry.value,
      of_b.queues.entry_list()[i].value,
    )
  }

  prove identical(of_a.queues.entry_list(), of_b.queues.entry_list())
}
