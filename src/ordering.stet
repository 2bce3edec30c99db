// Placing, changing and canceling an order.
import calls { Edit, Seen }
import time
import server/backend { Tx, User }
import server/private_rows { Private }
import ../share/choice { Offer }
import ./access
import ./dates
import ./order { Order, PlotList, Portion, Stamp, Trial }
import ./orders
import ./orders { Summary }
import ./planning
import ./seed { Name, Remark }
import ./state { State }
import ./supply { Supply }
import ./ticks

pub data Item { key variety_id: Text, plots: PlotList }

pub type ItemList = List<Item> where 1 <= it.size <= 200, "Order from 1 to 200 varieties."

// An order as its researcher writes it. The lots and the weights are the server's to work out.
pub data Request { trial_name: Name, sow_on: time.Date, note: Remark = "", items: ItemList }

fn Request.trial(self) -> Trial { Trial { name: @trial_name, sow_on: @sow_on, note: @note } }

// A variety, with the lots that an order could take it from.
pub data Listing { variety_id: Text, name: Text, species: Text, offers: List<Offer> }

// `changing` is the order that's being changed, if any. The seed that it holds counts as available.
export query catalog(user: User, db: State, changing: Int?) -> List<Listing> {
  if changing is some(own) { _ = access.order(db, user, own, :change) }
  number = changing else db.next_order_number()
  supply = Supply(db)
  db.varieties.all_by(it => it.name).to_list().map(((variety_id, variety)) => Listing {
    variety_id,
    name: variety.name,
    species: variety.species,
    offers: supply.offers(db, variety_id, number),
  })
}

// Returns the order's number.
export mutation place(user: User, edit db: State, edit tx: Tx, request: Request) -> Int {
  claim if succeeds {
    db.orders.row(result) is some(order)
      and order.status is :open
      and asks_for(order.portions, request.items)
  }

  check_sowing_date(request.sow_on, tx.now)
  number = db.next_order_number()
  portions = portions_for(db, Supply(db), number, request.items, Map(), tx.new_id())

  db.orders.insert(number, Order { owner_id: user.id, placed_at: tx.now, portions })
  db.trials.insert(number, Private(user.id, request.trial()))
  number
}

export query editable(user: User, db: State, number: Int) -> Request {
  request_of(access.order(db, user, number, :change), access.trial(db, user, number))
}

fn request_of(order: Order, trial: Trial) -> Request {
  items = order.portions.map((variety_id, portion) => Item { variety_id, plots: portion.plots })
  Request { trial_name: trial.name, sow_on: trial.sow_on, note: trial.note, items }
}

export mutation change(
  user: User,
  edit db: State,
  edit tx: Tx,
  number: Int,
  edited: Edit<Request>,
) -> Request {
  claim if succeeds {
    db.orders.row(number) is some(changed) and asks_for(changed.portions, result.items)
  }

  // A variety whose plots aren't changed keeps its lot, its turn and its tick.
  claim if succeeds
      and (old db).orders.row(number) is some(was)
      and db.orders.row(number) is some(changed) {
    every variety_id, portion in changed.portions {
      if was.portions.get(variety_id) is some(kept) and kept.plots == portion.plots {
        portion == kept
      }
    }
  }

  // It isn't a draw, and doesn't remove a plan.
  claim db.plan(number).shown_draw() == (old db).plan(number).shown_draw()

  // The reply is what was typed, and not what was there before.
  claim every was: Request {
    every typed: Request {
      if succeeds and identical(edited, Edit.of(was, typed)) { result == typed }
    }
  }

  order = access.order(db, user, number, :change)
  saved = request_of(order, access.trial(db, user, number))
  request = edited.over(saved)
  if request.sow_on != saved.sow_on { check_sowing_date(request.sow_on, tx.now) }

  portions = portions_for(db, Supply(db), number, request.items, order.portions, tx.new_id())
  ticks.check_may_remove(db, order.portions, portions)
  planning.follow_change(edit db, edit tx, number, order.portions, portions)
  db.orders.put(number, Order { ..order, portions })
  db.trials.put(number, Private(user.id, request.trial()))
  request
}

export mutation cancel(
  user: User,
  edit db: State,
  edit tx: Tx,
  seen: Seen<Summary>,
  reason: Remark,
) {
  number = seen.value.number
  order = access.order(db, user, number, :cancel)
  ticks.check_may_cancel(db, order)
  seen.check_unchanged(orders.summary_of(db, user, Supply(db), number, order))

  stamp = Stamp { by: user.id, at: tx.now }
  db.orders.put(number, Order { ..order, status: :canceled(stamp, reason) })
}

fn check_sowing_date(sow_on: time.Date, now: Moment) {
  if dates.is_past(sow_on, now) {
    fail calls.invalid("That date has already passed.", field: "sow_on")
  }
}

// Whether these are what the open order `number` has, or it has yet to be placed and has none.
spec fn are_portions_of(db: State, number: Int, portions: Map<Text, Portion>) -> Bool {
  order = db.orders.row(number) else return portions.is_empty()
  order.status is :open and identical(order.portions, portions)
}

spec fn is_portion_of(db: State, number: Int, variety_id: Str, portion: Portion?) -> Bool {
  order = db.orders.row(number) else return portion is none
  order.status is :open and identical(order.portions.get(variety_id), portion)
}

// A portion keeps its turn if it stays on its lot, and has room unless it's just as it was.
spec fn is_fair(
  db: State,
  supply: Supply,
  number: Int,
  earlier: Portion?,
  portion: Portion,
) -> Bool {
  stays = earlier?.lot_id == portion.lot_id
  (not stays or earlier?.turn == portion.turn)
    and ((stays and earlier?.plots == portion.plots)
      or supply.has_room(db, portion.lot_id, number, portion.plots))
}

pub spec fn are_listed_once(items: [Item]) -> Bool {
  every j in 0..items.size {
    every i in 0..j { items[i].variety_id != items[j].variety_id }
  }
}

// Whether these portions are for just the plots that the items list.
spec fn asks_for(portions: Map<Text, Portion>, items: [Item]) -> Bool {
  portions.size == items.size
    and are_listed_once(items)
    and every item in items { portions.get(item.variety_id)?.plots == item.plots }
}

spec fn can_be_had(db: State, supply: Supply, number: Int, item: Item) -> Bool {
  any lot_id: Text {
    db.lots.row(lot_id)?.variety_id == item.variety_id
      and supply.has_room(db, lot_id, number, item.plots)
  }
}

// Finds a lot for each item, and fails if any of them has none. `earlier` is what the order had
// before, and `turn` is the place in the queue for whatever is new to its lot.
fn portions_for(
  db: State,
  supply: Supply,
  number: Int,
  items: [Item],
  earlier: Map<Text, Portion>,
  turn: Str,
) -> Map<Text, Portion> {
  claim if succeeds {
    every variety_id, portion in result { portion.weighed == earlier.get(variety_id)?.weighed }
  }

  claim if succeeds {
    every variety_id, portion in result {
      if earlier.get(variety_id) is some(kept) and kept.plots == portion.plots {
        portion == kept
      } else {
        portion.weighed is none or portion.has_changed_since_tick
      }
    }
  }

  claim if succeeds and db.has_lots_for(earlier) { db.has_lots_for(result) }
  claim if succeeds
      and db.is_valid()
      and supply.is_of(db)
      and are_portions_of(db, number, earlier) {
    every variety_id, portion in result {
      is_fair(db, supply, number, earlier.get(variety_id), portion)
    }
  }

  claim if succeeds { asks_for(result, items) }
  claim if db.is_valid()
      and are_listed_once(items)
      and every item in items { can_be_had(db, supply, number, item) } {
    succeeds
  }

  var portions = Map<Text, Portion>()
  for done, item in items {
    invariant asks_for(portions, items[..done])
    invariant every id, _ in portions {
      any earlier_item in items[..done] { earlier_item.variety_id == id }
    }

    (variety_id, name) = (item.variety_id, access.variety(db, item.variety_id).name)
    if portions.has(variety_id) {
      fail calls.invalid("{name} is listed twice. Put all of its plots together.")
    }

    portions[variety_id] = portion_for(db, supply, number, item, earlier.get(variety_id), turn)
      else fail calls.invalid("No single lot of {name} has enough free seed for those plots.")
  }

  portions
}

fn portion_for(
  db: State,
  supply: Supply,
  number: Int,
  item: Item,
  earlier: Portion?,
  turn: Str,
) -> Portion? {
  claim if result is some(portion)
      and db.is_valid()
      and supply.is_of(db)
      and is_portion_of(db, number, item.variety_id, earlier) {
    is_fair(db, supply, number, earlier, portion)
  }

  claim if result is some(portion) {
    portion.plots == item.plots
  } else {
    not can_be_had(db, supply, number, item)
  }

  // A variety whose plots aren't changed stays as it is, even if it's short.
  plots = item.plots
  if earlier?.plots == plots { return earlier }
  chosen = try supply.choose(db, item.variety_id, number, plots)
  kept = earlier else return Portion { plots, lot_id: chosen.lot_id, turn }
  changed = Portion { ..kept.with_tick_outdated(), plots }
  if chosen.is_current { changed } else { Portion { ..changed, lot_id: chosen.lot_id, turn } }
}
