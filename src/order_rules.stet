// What `State.rules` asks of a change to the orders. Throughout, `was` is none for an order that's
// being placed, and `changed` is none for one that's being removed.
import ./order { Order, Portion }
import ./seed { Lot }
import ./seed_rules
import ./state { State }
import ./supply { Supply }

// ## Who changes what

pub fn keep_their_owners(before: State, after: State, user_id: Str) -> Bool {
  after.orders.all_changes(before.orders, (_, was, changed) => {
    changed?.owner_id == (was?.owner_id else user_id)
  })
}

pub fn have_numbers_and_trials(before: State, after: State) -> Bool {
  after.orders.all_changes(before.orders, (number, _, changed) => {
    order = changed else return true
    number <= after.orders.size() and after.trials.get(number)?.owner == order.owner_id
  })
}

pub fn only_own_trials_change(before: State, after: State, user_id: Str) -> Bool {
  after.trials.all_changes(before.trials, (number, _, trial) => {
    trial?.owner == user_id
      and after.orders.get(number) is some(order)
      and order.owner_id == user_id
      and order.is_open()
  })
}

// A technician may move, tick, pack or cancel someone else's order, but not change its plots.
pub fn only_own_plots_change(
  before: State,
  after: State,
  user_id: Str,
  is_technician: Bool,
) -> Bool {
  after.orders.all_changes(before.orders, (_, was, changed) => {
    (some(earlier), some(order)) = (was, changed) else return true
    earlier.owner_id == user_id or (is_technician and order.requested() == earlier.requested())
  })
}

pub fn only_open_ones_change(before: State, after: State) -> Bool {
  after.orders.all_old_rows(before.orders, order => order.is_open())
}

pub fn none_is_packed(before: State, after: State) -> Bool {
  after.orders.all_changes(before.orders, (_, _, changed) => changed?.packing() is none)
}

pub fn none_is_ticked(before: State, after: State) -> Bool {
  after.orders.all_changes(before.orders, (_, was, changed) => {
    order = changed else return true
    order.portions.all((id, portion) => portion.weighed == was?.portions.get(id)?.weighed)
  })
}

// A tick is the only record that packets have been filled, and it would go with its variety.
pub fn keep_ticked_varieties(before: State, after: State) -> Bool {
  after.orders.all_changes(before.orders, (_, was, changed) => {
    (some(earlier), some(order)) = (was, changed) else return true
    earlier.portions.all((id, portion) => portion.weighed is none or order.portions.has(id))
  })
}

// A tick is also the only record of whose seed is in the packets.
pub fn ticks_keep_their_lots(before: State, after: State) -> Bool {
  after.orders.all_changes(before.orders, (_, was, changed) => {
    (some(earlier), some(order)) = (was, changed) else return true
    order.portions.all((id, portion) => {
      (some(old_tick), some(tick)) =
        (earlier.portions.get(id)?.weighed, portion.weighed) else return true
      tick.lot_id == old_tick.lot_id
    })
  })
}

// A tick can also be outdated, or made good, by a change to its lot that touches no order.
pub fn ticks_follow_their_packets(before: State, after: State, is_technician: Bool) -> Bool {
  // A rule can't see which button was pressed, but ticking touches no lot and no trial.
  may_be_ticking = is_technician
    and seed_rules.is_seed_untouched(before, after)
    and after.trials.all_changes(before.trials, (_, _, _) => false)
  is_seed_as_good = after.lots.all_changes(before.lots, (_, was, lot) => {
    was is none or was?.quality() == lot?.quality()
  })

  after.orders.all_changes(before.orders, (number, _, _) => {
    has_true_ticks(before, after, number, may_be_ticking)
  })
    and (is_seed_as_good
      or before.orders
        .all_with_key(it => it.is_open, true)
        .keys()
        .all(number => has_true_ticks(before, after, number, may_be_ticking)))
}

pub fn has_true_ticks(before: State, after: State, number: Int, may_be_ticking: Bool) -> Bool {
  (some(earlier), some(order)) =
    (before.orders.get(number), after.orders.get(number)) else return true
  order.portions.all((id, portion) => {
    if portion.weighed is none { return true }
    kept = earlier.portions.get(id) else return false
    (some(old_lot), some(lot)) =
      (before.lots.get(kept.lot_id), after.lots.get(portion.lot_id)) else return true
    is_true_tick(kept, old_lot, portion, lot, may_be_ticking)
  })
}

fn is_true_tick(
  kept: Portion,
  old_lot: Lot,
  portion: Portion,
  lot: Lot,
  may_be_ticking: Bool,
) -> Bool {
  is_good = portion.has_good_tick(lot)
  if portion.batch(lot) != kept.batch(old_lot) { return not is_good }
  if kept.has_good_tick(old_lot) { is_good } else { may_be_ticking or not is_good }
}

// This goes by the ticks that were saved too, so a change can't clear one as it cancels.
pub fn are_canceled_without_ticks(before: State, after: State) -> Bool {
  after.orders.all_changes(before.orders, (_, was, changed) => {
    changed?.status is not some(:canceled(_, _)) or not (has_tick(was) or has_tick(changed))
  })
}

fn has_tick(saved: Order?) -> Bool {
  saved is some(order) and order.portions.any((_, portion) => portion.weighed is not none)
}

// ## Seed

pub fn use_lots_of_their_varieties(before: State, after: State) -> Bool {
  after.orders.all_changes(before.orders, (_, _, changed) => {
    order = changed else return true
    has_lots(after, order)
  })
}

fn has_lots(db: State, order: Order) -> Bool {
  claim result == db.has_lots_for(order.portions)

  order.portions.all((id, portion) => db.lots.get(portion.lot_id)?.variety_id == id)
}

// A rule can't see which button was pressed, so it knows a move by its changing nothing else.
pub fn keep_their_lots(before: State, after: State) -> Bool {
  are_trials_untouched = after.trials.all_changes(before.trials, (_, _, _) => false)
  after.orders.all_changes(before.orders, (_, was, changed) => {
    (some(earlier), some(order)) = (was, changed) else return true
    order.portions.all((id, portion) => {
      kept = earlier.portions.get(id) else return true
      kept.lot_id == portion.lot_id
        or kept.plots != portion.plots
        or (are_trials_untouched and differs_only_in(earlier, order, id))
    })
  })
}

fn differs_only_in(earlier: Order, order: Order, variety_id: Str) -> Bool {
  order.is_open()
    and order.portions.size == earlier.portions.size
    and order.portions.all((id, portion) => id == variety_id or earlier.portions.get(id) == portion)
}

pub fn are_packed_at_latest_weights(before: State, after: State) -> Bool {
  after.orders.all_changes(before.orders, (_, _, changed) => {
    order = changed else return true
    packing = order.packing() else return true
    packing.batches.all((id, _) => order.portions.has(id)) and order.portions.all((id, portion) => {
      before.lots.get(portion.lot_id) is some(lot)
        and packing.batches.get(id) is some(packed)
        and portion.batch(lot) == packed.batch
    })
  })
}

pub fn record_their_lots_quality(before: State, after: State) -> Bool {
  after.orders.all_changes(before.orders, (_, _, changed) => {
    packing = changed?.packing() else return true
    packing.batches.all((_, packed) => {
      before.lots.get(packed.batch.lot_id) is some(lot)
        and packed.quality.germination == lot.latest_test.germination
        and packed.quality.seeds_per_gram == lot.details.seeds_per_gram
    })
  })
}

// This goes by the ticks that were saved, so a change can't get round it by making or clearing one
// as it packs.
pub fn are_packed_as_ticked(before: State, after: State) -> Bool {
  after.orders.all_changes(before.orders, (_, was, changed) => {
    packing = changed?.packing() else return true
    earlier = was else return false
    earlier.portions.all((id, _) => packing.batches.has(id))
      and packing.batches.all((id, packed) => earlier.portions.get(id)?.weighed == packed.batch)
      and earlier.portions.all((_, portion) => not portion.has_changed_since_tick)
  })
}

pub fn take_just_their_own_seed(before: State, after: State) -> Bool {
  after.orders.all_changes(before.orders, (number, _, changed) => {
    order = changed else return true
    packing = order.packing() else return true
    Supply(before).can_fill(number, order) and packing.batches.all((_, packed) => {
      lot_id = packed.batch.lot_id
      before.lot(lot_id).grams - after.lot(lot_id).grams == packed.batch.total()
    })
  })
}
