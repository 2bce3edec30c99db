// What a tick forbids, what packing asks of it, and how a change to its lot outdates it. A tick is
// a technician's mark that a variety's packets have been weighed. It's saved in its `Portion`, and
// packing.stet makes and clears it.
import calls
import ./order { Order, Portion }
import ./plan { Kind }
import ./seed { Lot }
import ./state { State }

// ## What a tick forbids

// A tick is the only record that packets have been filled, and with a plan they're labeled too. So
// even an outdated one stops each of these. Its refusal follows the variety's name.
table Forbidden   | refusal: Str {
  canceling       | "has been weighed out. A technician must empty its packets and clear its tick first."
  removing        | "has been weighed out. To remove it, ask a technician to clear its tick."
  replanning      | "has been weighed out and labeled. To draw or remove a plan, ask a technician to clear its tick."
  changing_counts | "has been weighed out and labeled. To change its counts, ask a technician to clear its tick."
  swapping        | "has been weighed out and labeled. To swap its plots, ask a technician to clear its tick."
}

// Refuses in the name of the first ticked variety whose id `is_affected`.
fn check_unticked(
  db: State,
  portions: Map<Text, Portion>,
  forbidden: Forbidden,
  is_affected: fn(Str) -> Bool,
) {
  for variety_id, portion in portions {
    if portion.weighed is none or not is_affected(variety_id) { continue }
    fail calls.invalid("{db.variety(variety_id).name} {forbidden.refusal}")
  }
}

pub fn check_may_cancel(db: State, order: Order) {
  claim succeeds == (every _, portion in order.portions { portion.weighed is none })

  check_unticked(db, order.portions, :canceling, _ => true)
}

// This is for the varieties that a change from `earlier` to `portions` takes out.
pub fn check_may_remove(db: State, earlier: Map<Text, Portion>, portions: Map<Text, Portion>) {
  check_unticked(db, earlier, :removing, id => not portions.has(id))
}

// This is for both drawing and removing a plan.
pub fn check_may_replan(db: State, order: Order) {
  check_unticked(db, order.portions, :replanning, _ => true)
}

// This only applies with a plan, where new counts would mean new plot numbers.
pub fn check_may_change_counts(
  db: State,
  earlier: Map<Text, Portion>,
  portions: Map<Text, Portion>,
) {
  claim succeeds == every variety_id, portion in earlier {
    portion.weighed is none or plan.keeps_counts(earlier, portions, variety_id)
  }

  check_unticked(db, earlier, :changing_counts, id => not plan.keeps_counts(earlier, portions, id))
}

// `plot` is none if it's empty.
pub fn check_may_swap(db: State, order: Order, plot: Kind?) {
  kind = plot else return
  check_unticked(db, order.portions, :swapping, id => id == kind.variety_id)
}

// A new tick would replace the only record that the packets hold another lot's seed.
pub fn check_may_tick(db: State, variety_id: Str, portion: Portion) {
  weighed = portion.weighed else return
  if portion.is_ticked_from_its_lot() { return }
  (name, code) = (db.variety(variety_id).name, db.lot(weighed.lot_id).details.code)
  fail calls.invalid("Empty the packets of {name} back into lot {code}, and clear that tick first.")
}

// ## What packing needs

// Whether every variety is ticked off at today's weights, and has had no others since. It doesn't
// call `Portion.has_good_tick`, so that the claim below would see a slip there.
pub spec fn is_ticked_off(db: State, order: Order) -> Bool {
  every _, portion in order.portions {
    db.lots.row(portion.lot_id) is some(lot)
      and portion.weighed is not none
      and portion.weighed == portion.batch(lot)
      and not portion.has_changed_since_tick
  }
}

pub fn check_may_pack(db: State, order: Order) {
  claim succeeds == is_ticked_off(db, order)

  for variety_id, portion in order.portions {
    lot = db.lot(portion.lot_id)
    if portion.has_good_tick(lot) { continue }
    fail calls.invalid("{db.variety(variety_id).name} {why_not_ready(portion, lot)}")
  }
}

// This is for a portion that has no good tick, and follows its variety's name.
fn why_not_ready(portion: Portion, lot: Lot) -> Str {
  weighed = portion.weighed else return "hasn't been ticked off. Weigh it and tick it off first."
  if portion.batch(lot) == weighed {
    "has changed since it was weighed. Check its packets and tick it off again."
  } else {
    "was weighed before its weights changed. Weigh it again first."
  }
}

// ## What outdates a tick

// Outdates each tick whose packets are altered by a lot's change from `was` to `lot`. New plots or
// a move outdate just their own portion's, with `Portion.with_tick_outdated`.
pub fn outdate_on_lot(edit db: State, lot_id: Str, was: Lot, lot: Lot) {
  if lot.quality() == was.quality() { return }

  numbers = db.orders.all_with_key(it => it.is_open, true).keys()
  for done, number in numbers {
    invariant db.orders.size() == (old db).orders.size()
    invariant every n: Int {
      if (old db).orders.row(n) is some(earlier)
          and numbers[..done].has(n)
          and earlier.portions.get(lot.variety_id) is some(kept)
          and is_outdated_by(kept, lot_id, was, lot) {
        identical(db.orders.row(n), some(outdate_in(earlier, lot.variety_id)))
      } else {
        identical(db.orders.row(n), (old db).orders.row(n))
      }
    }

    order = db.orders.get(number) else panic("an index only has rows that exist")
    portion = order.portions.get(lot.variety_id) else continue
    if is_outdated_by(portion, lot_id, was, lot) {
      db.orders.put(number, outdate_in(order, lot.variety_id))
    }
  }
}

fn is_outdated_by(portion: Portion, lot_id: Str, was: Lot, lot: Lot) -> Bool {
  portion.lot_id == lot_id
    and portion.weighed is not none
    and portion.batch(lot) != portion.batch(was)
}

fn outdate_in(take order: Order, variety_id: Str) -> Order {
  if edit order.portions.get(variety_id) is some(portion) { portion = portion.with_tick_outdated() }
  order
}
