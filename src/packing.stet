// A technician's work at the scale.
import calls { Seen }
import server/backend { Staff, Tx, User }
import ../share/packets
import ./access
import ./order { Batch, Order, PackedBatch, Packing, Portion, Stamp }
import ./plan { Numbers }
import ./seed { Grams, Lot }
import ./state { State }
import ./stock
import ./supply { Supply }
import ./ticks
import ./waiting

// All that a technician has to get right, as their screen showed it.
pub data Weights { number: Int, batches: List<Batch> }

// Whether these are today's weights for each of an order's varieties, in turn.
pub spec fn Weights.are_of(self, db: State, order: Order) -> Bool {
  @batches.size == order.portions.size and every i, portion in order.portions.values() {
    db.lots.row(portion.lot_id) is some(lot) and identical(portion.batch(lot), some(@batches[i]))
  }
}

pub spec fn has_live_seed(db: State, order: Order) -> Bool {
  every _, portion in order.portions {
    db.lots.row(portion.lot_id) is some(lot) and lot.latest_test.germination.units != 0
  }
}

fn weights_of(db: State, number: Int, order: Order) -> Weights {
  claim every _, portion in order.portions {
    if db.lots.row(portion.lot_id) is some(lot) and portion.batch(lot) is some(batch) {
      result.batches.has(batch)
    }
  }

  claim result.number == number and result.are_of(db, order)

  batches = order.portions.values().map(portion => {
    portion.batch(db.lot(portion.lot_id)) else panic("an order that fits has live seed")
  })

  Weights { number, batches }
}

// Notes that a variety's packets have been weighed, so that a later change to them isn't missed.
export mutation tick(
  staff: Staff,
  edit db: State,
  number: Int,
  variety_id: Text,
  seen: Seen<Batch>,
  // allow(unchecked-edit): A page from before there were plans leaves this out, and showed none.
  seen_numbers: Seen<Numbers> = Seen.of([]),
) {
  // What's noted is what the technician saw, and those are today's weights.
  claim if succeeds {
    db.orders.row(number)?.portions.get(variety_id) is some(ticked)
      and db.lots.row(ticked.lot_id) is some(lot)
      and ticked.weighed == seen.value
      and ticked.batch(lot) == seen.value
      and not ticked.has_changed_since_tick
  }

  // The plot numbers that they saw are the variety's too.
  claim if succeeds {
    db.orders.row(number)?.portions.get(variety_id) is some(ticked)
      and seen_numbers.value == db.plan(number).numbers_of(variety_id, ticked.plots.size)
  }

  var order = access.order(db, User.of_staff(staff), number, :pack)
  portion = access.portion(order, variety_id)
  ticks.check_may_tick(db, variety_id, portion)
  if not Supply(db).of_lot(portion.lot_id).fits(number) {
    fail calls.invalid("That variety no longer fits its lot, so don't weigh it out yet.")
  }

  batch = portion.batch(db.lot(portion.lot_id)) else panic("a portion that fits has live seed")
  seen.check_unchanged(batch, "Those weights have changed since you saw them. Use the new ones.")
  seen_numbers.check_unchanged(
    db.plan(number).numbers_of(variety_id, portion.plots.size),
    "Those plot numbers have changed since you saw them. Label the packets with the new ones.",
  )
  order.portions[variety_id] = portion.with_tick(batch)
  db.orders.put(number, order)
}

export mutation clear_tick(
  staff: Staff,
  edit db: State,
  number: Int,
  variety_id: Text,
  seen: Seen<Batch>,
) {
  // The only tick that it can remove is the one that the technician saw.
  claim if succeeds
      and (old db).orders.row(number)?.portions.get(variety_id)?.weighed is some(was) {
    was == seen.value
  }

  var order = access.order(db, User.of_staff(staff), number, :pack)
  portion = access.portion(order, variety_id)
  weighed = portion.weighed else return
  seen.check_unchanged(weighed, "That tick has changed since you saw it, so it wasn't cleared.")
  order.portions[variety_id] = portion.with_tick(none)
  db.orders.put(number, order)
}

// Nothing from `seen` is saved. It's only compared with the weights that the latest tests give.
export mutation pack(staff: Staff, edit db: State, edit tx: Tx, seen: Seen<Weights>) {
  claim if succeeds {
    (old db).orders.row(seen.value.number) is some(saved)
      and seen.value == weights_of(old db, seen.value.number, saved)
  }

  // Nothing else stops an order from being packed.
  claim if (old db).orders.row(seen.value.number) is some(saved)
      and saved.status is :open
      and staff.role >= 1
      and Supply(old db).serves_all(seen.value.number, saved)
      and has_live_seed(old db, saved)
      and ticks.is_ticked_off(old db, saved)
      and seen.value.are_of(old db, saved)
      and identical(seen, Seen.of(seen.value)) {
    succeeds
  }

  claim if succeeds { db.orders.row(seen.value.number)?.status is some(:packed(_)) }

  // Each lot loses just what this order's packets from it weigh.
  claim every lot_id: Text {
    if succeeds and (old db).is_valid() and (old db).lots.row(lot_id) is some(was) {
      taken = if waiting.portion_on(old db, lot_id, seen.value.number) is some(portion) {
        packets.weight_of(portion.plots, was.quality())
      } else {
        some(0)
      }

      db.lots.row(lot_id) is some(lot)
        and was.grams - lot.grams == taken
        and lot.quality() == was.quality()
    }
  }

  number = seen.value.number
  order = access.order(db, User.of_staff(staff), number, :pack)
  check_fits(db, Supply(db), number, order)
  seen.check_unchanged(
    weights_of(db, number, order),
    "The weights have changed since you saw them, so the order wasn't packed. Weigh the packets against the new ones.",
  )
  ticks.check_may_pack(db, order)

  packing = Packing { stamp: Stamp { by: tx.user_id, at: tx.now }, batches: freeze(db, order) }
  take_from_lots(edit db, edit tx, number, packing.batches)
  prove every _, packed in packing.batches {
    lot_id = packed.batch.lot_id
    if (old db).is_valid() {
      (old db).lots.row(lot_id) is some(was)
        and db.lots.row(lot_id) is some(lot)
        and was.grams - lot.grams == packed.batch.exact_total()
    }
  }

  db.orders.put(number, Order { ..order, status: :packed(packing) })
}

fn check_fits(db: State, supply: Supply, number: Int, order: Order) {
  claim succeeds == supply.serves_all(number, order)

  for variety_id, portion in order.portions {
    if supply.of_lot(portion.lot_id).fits(number) { continue }
    (code, name) = (db.lot(portion.lot_id).details.code, db.variety(variety_id).name)
    fail calls.invalid("Lot {code} no longer has enough {name}, so the order wasn't packed.")
  }
}

fn freeze(db: State, order: Order) -> Map<Text, PackedBatch> {
  claim every variety_id, portion in order.portions {
    db.lots.row(portion.lot_id) is some(lot)
      and result.get(variety_id) is some(packed)
      and portion.batch(lot) == packed.batch
  }

  claim every variety_id, packed in result {
    order.portions.has(variety_id)
      and db.lots.row(packed.batch.lot_id) is some(lot)
      and packed.quality == lot.quality()
  }

  var batches = Map<Text, PackedBatch>()
  for variety_id, portion in order.portions {
    lot = db.lot(portion.lot_id)
    batch = portion.batch(lot) else panic("an order that fits has live seed")
    batches[variety_id] = PackedBatch { batch, quality: lot.quality() }
  }

  batches
}

// What these batches take from a lot, if each is from a lot of its own variety.
spec fn taken_from(lot_id: Str, lot: Lot, batches: Map<Text, PackedBatch>) -> Int {
  packed = batches.get(lot.variety_id) else return 0
  if packed.batch.lot_id == lot_id { packed.batch.exact_total() } else { 0 }
}

fn take_from_lots(edit db: State, edit tx: Tx, number: Int, batches: Map<Text, PackedBatch>) {
  spec are_own_lots = every variety_id, packed in batches {
    (old db).lots.row(packed.batch.lot_id)?.variety_id == variety_id
  }

  claim if (old db).goes_by_latest_tests() { db.goes_by_latest_tests() }
  claim every lot_id: Text {
    if are_own_lots and (old db).lots.row(lot_id) is some(was) {
      db.lots.row(lot_id) is some(lot)
        and lot.quality() == was.quality()
        and lot.variety_id == was.variety_id
        and lot.grams == was.grams - taken_from(lot_id, was, batches)
    }
  }

  for _, packed in batches {
    invariant if (old db).goes_by_latest_tests() { db.goes_by_latest_tests() }
    invariant every lot_id: Text {
      if are_own_lots and (old db).lots.row(lot_id) is some(was) {
        taken = if _rest.has(was.variety_id) { 0 } else { taken_from(lot_id, was, batches) }
        db.lots.row(lot_id) is some(lot)
          and lot.quality() == was.quality()
          and lot.variety_id == was.variety_id
          and lot.grams == was.grams - taken
      }
    }

    take_from_lot(edit db, edit tx, number, packed.batch)
  }
}

fn take_from_lot(edit db: State, edit tx: Tx, number: Int, batch: Batch) {
  claim if (old db).goes_by_latest_tests() { db.goes_by_latest_tests() }

  (lot, taken) = (db.lot(batch.lot_id), batch.total())
  grams = Grams.of(lot.grams - taken) else panic("an order that fits has its seed")
  db.lots.put(batch.lot_id, Lot { ..lot, grams })
  stock.record(edit db, edit tx, batch.lot_id, :packed(number), change: -taken)
}
