// What `State.rules` asks of a change to the varieties and the lots.
import ./state { State }

pub fn is_seed_untouched(before: State, after: State) -> Bool {
  after.varieties.all_changes(before.varieties, (_, _, _) => false)
    and after.lots.all_changes(before.lots, (_, _, _) => false)
    and after.history.all_changes(before.history, (_, _, _) => false)
}

pub fn is_history_fixed(before: State, after: State) -> Bool {
  after.history.all_old_rows(before.history, _ => false)
}

pub fn lots_keep_their_varieties(before: State, after: State) -> Bool {
  after.varieties.all_changes(before.varieties, (_, _, variety) => variety is not none)
    and after.lots.all_changes(before.lots, (_, was, lot) => {
      was is none or lot?.variety_id == was?.variety_id
    })
}

pub fn lots_have_varieties(before: State, after: State) -> Bool {
  after.lots.all_changes(before.lots, (_, _, changed) => {
    lot = changed else return true
    after.varieties.get(lot.variety_id) is not none
  })
}

pub fn tests_only_get_newer(before: State, after: State) -> Bool {
  after.lots.all_changes(before.lots, (_, was, changed) => {
    (some(earlier), some(lot)) = (was, changed) else return true
    lot.latest_test.tested_on >= earlier.latest_test.tested_on
  })
}

pub fn weights_add_up(before: State, after: State) -> Bool {
  after.history.totals_match(
    before.history,
    key: entry => entry.lot_id,
    amount: entry => entry.change,
    totals: after.lots,
    totals_before: before.lots,
    total: lot => lot.grams,
  )
}
