// What `State.rules` asks of a change to the varieties and the lots.
import ./seed { Test }
import ./state { State }

pub fn is_seed_untouched(before: State, after: State) -> Bool {
  after.varieties.all_changes(before.varieties, (_, _, _) => false)
    and after.lots.all_changes(before.lots, (_, _, _) => false)
    and after.history.all_changes(before.history, (_, _, _) => false)
}

pub fn is_history_fixed(before: State, after: State) -> Bool {
  after.history.all_old_rows(before.history, _ => false)
}

pub fn lots_keep_their_varieties(before: State, after: State) -> Bool {
  after.varieties.all_changes(before.varieties, (_, _, variety) => variety is not none)
    and after.lots.all_changes(before.lots, (_, was, lot) => {
      was is none or lot?.variety_id == was?.variety_id
    })
}

pub fn lots_have_varieties(before: State, after: State) -> Bool {
  after.lots.all_changes(before.lots, (_, _, changed) => {
    lot = changed else return true
    after.varieties.get(lot.variety_id) is not none
  })
}

pub fn tests_only_get_newer(before: State, after: State) -> Bool {
  after.lots.all_changes(before.lots, (_, was, changed) => {
    (some(earlier), some(lot)) = (was, changed) else return true
    lot.latest_test.tested_on >= earlier.latest_test.tested_on
  })
}

// This can be broken by editing a lot, or by adding to its history.
pub fn lots_have_latest_tests(before: State, after: State) -> Bool {
  // At a start every row is new, and a plain walk goes through each lot's history just once.
  if before.lots.size() == 0 { return all_have_latest_tests(after) }

  after.lots.all_changes(before.lots, (id, was, lot) => {
    was?.latest_test == lot?.latest_test or has_latest_test(after, id)
  })
    and after.history.all_changes(before.history, (_, _, added) => {
      entry = added else return true
      entry.event is not :tested(_) or has_latest_test(after, entry.lot_id)
    })
}

fn all_have_latest_tests(db: State) -> Bool {
  claim if result { db.goes_by_latest_tests() }

  db.lots.all().keys().all(id => has_latest_test(db, id))
    and db.history.all().values().all(entry => db.lots.has(entry.lot_id))
}

// Entries sort in the order that they were made, so of two on one date, this takes the later.
fn has_latest_test(db: State, lot_id: Str) -> Bool {
  claim if result { db.has_recorded_test(lot_id) }
  claim every id: Text {
    if result and db.history.row(id)?.lot_id == lot_id { db.is_no_newer(id) }
  }

  var latest: Test? = none
  for row in db.history.all_with_key(it => it.lot, lot_id) {
    invariant if latest is some(found) { db.has_in_history(lot_id, found) }
    invariant every id: Text {
      if db.history.row(id) is some(entry)
          and entry.lot_id == lot_id
          and entry.event is :tested(done)
          and not _rest.rows_left().has(id) {
        latest is some(found) and done.tested_on <= found.tested_on
      }
    }

    :tested(entered) = row.value().event else continue
    if latest is some(found) and entered.tested_on < found.tested_on { continue }
    latest = entered
  }

  db.lots.get(lot_id) is some(lot) and latest == lot.latest_test
}

pub fn weights_add_up(before: State, after: State) -> Bool {
  after.history.totals_match(
    before.history,
    key: entry => entry.lot_id,
    amount: entry => entry.change,
    totals: after.lots,
    totals_before: before.lots,
    total: lot => lot.grams,
  )
}
