// What `State.rules` asks of a change to the orders. Throughout, `was` is none for an order that's
// being placed, and `changed` is none for one that's being removed.
import ./order { Order }
import ./state { State }
import ./supply { Supply }

// ## Who changes what

pub fn keep_their_owners(before: State, after: State, user_id: Str) -> Bool {
  after.orders.all_changes(before.orders, (_, was, changed) => {
    changed?.owner_id == (was?.owner_id else user_id)
  })
}

pub fn have_numbers_and_trials(before: State, after: State) -> Bool {
  after.orders.all_changes(before.orders, (number, _, changed) => {
    order = changed else return true
    number <= after.orders.size() and after.trials.get(number)?.owner == order.owner_id
  })
}

pub fn only_own_trials_change(before: State, after: State, user_id: Str) -> Bool {
  after.trials.all_changes(before.trials, (number, _, trial) => {
    trial?.owner == user_id
      and after.orders.get(number) is some(order)
      and order.owner_id == user_id
      and order.is_open()
  })
}

// A technician may move, tick, pack or cancel someone else's order, but not change its plots.
pub fn only_own_plots_change(
  before: State,
  after: State,
  user_id: Str,
  is_technician: Bool,
) -> Bool {
  after.orders.all_changes(before.orders, (_, was, changed) => {
    (some(earlier), some(order)) = (was, changed) else return true
    earlier.owner_id == user_id or (is_technician and order.requested() == earlier.requested())
  })
}

pub fn only_open_ones_change(before: State, after: State) -> Bool {
  after.orders.all_old_rows(before.orders, order => order.is_open())
}

// ## Lots

pub fn use_lots_of_their_varieties(before: State, after: State) -> Bool {
  after.orders.all_changes(before.orders, (_, _, changed) => {
    order = changed else return true
    has_lots(after, order)
  })
}

fn has_lots(db: State, order: Order) -> Bool {
  claim result == db.has_lots_for(order.portions)

  order.portions.all((id, portion) => db.lots.get(portion.lot_id)?.variety_id == id)
}

// A rule can't see which button was pressed, so it knows a move by its changing nothing else.
pub fn keep_their_lots(before: State, after: State) -> Bool {
  are_trials_untouched = after.trials.all_changes(before.trials, (_, _, _) => false)
  after.orders.all_changes(before.orders, (_, was, changed) => {
    (some(earlier), some(order)) = (was, changed) else return true
    order.portions.all((id, portion) => {
      kept = earlier.portions.get(id) else return true
      kept.lot_id == portion.lot_id
        or kept.plots != portion.plots
        or (are_trials_untouched and differs_only_in(earlier, order, id))
    })
  })
}

fn differs_only_in(earlier: Order, order: Order, variety_id: Str) -> Bool {
  order.is_open()
    and order.portions.size == earlier.portions.size
    and order.portions.all((id, portion) => id == variety_id or earlier.portions.get(id) == portion)
}

// ## Packing

pub fn none_is_packed(before: State, after: State) -> Bool {
  after.orders.all_changes(before.orders, (_, _, changed) => changed?.packing() is none)
}

pub fn are_packed_at_latest_weights(before: State, after: State) -> Bool {
  after.orders.all_changes(before.orders, (_, _, changed) => {
    order = changed else return true
    packing = order.packing() else return true
    packing.batches.all((id, _) => order.portions.has(id)) and order.portions.all((id, portion) => {
      before.lots.get(portion.lot_id) is some(lot)
        and packing.batches.get(id) is some(packed)
        and portion.batch(lot) == packed.batch
    })
  })
}

pub fn record_their_lots_quality(before: State, after: State) -> Bool {
  after.orders.all_changes(before.orders, (_, _, changed) => {
    packing = changed?.packing() else return true
    packing.batches.all((_, packed) => {
      before.lots.get(packed.batch.lot_id) is some(lot)
        and packed.quality.germination == lot.latest_test.germination
        and packed.quality.seeds_per_gram == lot.details.seeds_per_gram
    })
  })
}

// This goes by the ticks that were saved, so a change can't get round it by making or clearing one
// as it packs.
pub fn are_packed_as_ticked(before: State, after: State) -> Bool {
  after.orders.all_changes(before.orders, (_, was, changed) => {
    packing = changed?.packing() else return true
    earlier = was else return false
    earlier.portions.all((id, _) => packing.batches.has(id))
      and packing.batches.all((id, packed) => earlier.portions.get(id)?.weighed == packed.batch)
      and earlier.portions.all((_, portion) => not portion.has_changed_since_tick)
  })
}

pub fn take_just_their_own_seed(before: State, after: State) -> Bool {
  after.orders.all_changes(before.orders, (number, _, changed) => {
    order = changed else return true
    packing = order.packing() else return true
    Supply(before).can_fill(number, order) and packing.batches.all((_, packed) => {
      lot_id = packed.batch.lot_id
      before.lot(lot_id).grams - after.lot(lot_id).grams == packed.batch.total()
    })
  })
}
