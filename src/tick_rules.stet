// What `State.rules` asks of the ticks. ticks.stet is proved against this, so don't have either one
// call the other's helpers. order_rules.stet has what packing needs of a tick, and plan_rules.stet
// keeps a ticked variety's plot numbers. Throughout, `was` is none for an order that's being
// placed, and `changed` is none for one that's being removed.
import ./order { Order, Portion }
import ./seed { Lot }
import ./seed_rules
import ./state { State }

// ## Making and losing a tick

pub fn none_is_made_or_cleared(before: State, after: State) -> Bool {
  after.orders.all_changes(before.orders, (_, was, changed) => {
    order = changed else return true
    order.portions.all((id, portion) => portion.weighed == was?.portions.get(id)?.weighed)
  })
}

// A tick is the only record that packets have been filled, and it would go with its variety.
pub fn stay_in_their_orders(before: State, after: State) -> Bool {
  after.orders.all_changes(before.orders, (_, was, changed) => {
    (some(earlier), some(order)) = (was, changed) else return true
    earlier.portions.all((id, portion) => portion.weighed is none or order.portions.has(id))
  })
}

// A tick is also the only record of whose seed is in the packets.
pub fn keep_their_lots(before: State, after: State) -> Bool {
  after.orders.all_changes(before.orders, (_, was, changed) => {
    (some(earlier), some(order)) = (was, changed) else return true
    order.portions.all((id, portion) => {
      (some(old_tick), some(tick)) =
        (earlier.portions.get(id)?.weighed, portion.weighed) else return true
      tick.lot_id == old_tick.lot_id
    })
  })
}

// This goes by the ticks that were saved too, so a change can't clear one as it cancels.
pub fn none_is_canceled(before: State, after: State) -> Bool {
  after.orders.all_changes(before.orders, (_, was, changed) => {
    changed?.status is not some(:canceled(_, _)) or not (has_tick(was) or has_tick(changed))
  })
}

fn has_tick(saved: Order?) -> Bool {
  saved is some(order) and order.portions.any((_, portion) => portion.weighed is not none)
}

// ## Outdated ticks

// A tick can also be outdated, or made good, by a change to its lot that touches no order.
pub fn follow_their_packets(before: State, after: State, is_technician: Bool) -> Bool {
  // A rule can't see which button was pressed, but ticking touches no lot and no trial.
  may_be_ticking = is_technician
    and seed_rules.is_seed_untouched(before, after)
    and after.trials.all_changes(before.trials, (_, _, _) => false)
  is_seed_as_good = after.lots.all_changes(before.lots, (_, was, lot) => {
    was is none or was?.quality() == lot?.quality()
  })

  after.orders.all_changes(before.orders, (number, _, _) => {
    has_true_ticks(before, after, number, may_be_ticking)
  })
    and (is_seed_as_good
      or before.orders
        .all_with_key(it => it.is_open, true)
        .keys()
        .all(number => has_true_ticks(before, after, number, may_be_ticking)))
}

pub fn has_true_ticks(before: State, after: State, number: Int, may_be_ticking: Bool) -> Bool {
  (some(earlier), some(order)) =
    (before.orders.get(number), after.orders.get(number)) else return true
  order.portions.all((id, portion) => {
    if portion.weighed is none { return true }
    kept = earlier.portions.get(id) else return false
    (some(old_lot), some(lot)) =
      (before.lots.get(kept.lot_id), after.lots.get(portion.lot_id)) else return true
    is_true_tick(kept, old_lot, portion, lot, may_be_ticking)
  })
}

fn is_true_tick(
  kept: Portion,
  old_lot: Lot,
  portion: Portion,
  lot: Lot,
  may_be_ticking: Bool,
) -> Bool {
  is_good = portion.has_good_tick(lot)
  if portion.batch(lot) != kept.batch(old_lot) { return not is_good }
  if kept.has_good_tick(old_lot) { is_good } else { may_be_ticking or not is_good }
}
