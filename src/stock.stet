// What a technician does to the lots. Whatever affects a packet goes in the lot's history.
import calls { Edit, Seen }
import time
import unicode
import server/backend { Staff, Tx }
import ../share/packets { Percent }
import ../share/reweighing
import ./access
import ./dates
import ./order { Order, Portion }
import ./plan_rules
import ./seed { Entry, Event, Grams, Lot, LotDetails, Remark, Test }
import ./state { State }
import ./tick_rules
import ./ticks

export mutation receive(
  _staff: Staff,
  edit db: State,
  edit tx: Tx,
  variety_id: Text,
  details: LotDetails,
  grams: Grams,
  germination: Percent,
  tested_on: time.Date,
) -> Text {
  _ = access.variety(db, variety_id)
  id = tx.new_id()
  check_details(db, id, details, tx.now)
  check_test_date(tested_on, tx.now)

  first_test = Test { tested_on, germination }
  db.lots.insert(id, Lot { variety_id, details, grams, latest_test: first_test })
  record(edit db, edit tx, id, :received, change: grams)
  record(edit db, edit tx, id, :tested(first_test))
  id
}

// An open order saves no weights, and gets them from its lot whenever it's read. So a test changes
// every open order at once, and only touches the rows of those whose ticks it outdates.
export mutation record_test(
  _staff: Staff,
  edit db: State,
  edit tx: Tx,
  id: Text,
  germination: Percent,
  tested_on: time.Date,
) {
  // Of two tests with the same date, the one that's entered last counts.
  claim if succeeds and (old db).lots.row(id) is some(was) {
    counts = tested_on >= was.latest_test.tested_on
    db.lots.row(id)?.latest_test
      == if counts { Test { tested_on, germination } } else { was.latest_test }
  }

  lot = access.lot(db, id)
  check_test_date(tested_on, tx.now)

  new_test = Test { tested_on, germination }
  save_lot(edit db, id, lot, lot.after_test(new_test))
  record(edit db, edit tx, id, :tested(new_test))
  prove keeps_ticks_true(old db, db)
}

// If seed has been taken out since `seen`, the scale's reading would put it back on the books.
export mutation reweigh(
  _staff: Staff,
  edit db: State,
  edit tx: Tx,
  id: Text,
  seen: Seen<Int>,
  grams: Grams,
  reason: Remark,
  // allow(unchecked-edit): A page from an earlier release leaves this out, and only knows `seen`.
  seen_change_count: Seen<Int?> = Seen.of(none),
) {
  claim if succeeds {
    (old db).lots.row(id)?.grams == seen.value
      and db.lots.row(id)?.grams == grams
      and (seen_change_count.value is none
        or seen_change_count.value == (old db).weight_change_count(id))
  }

  lot = access.lot(db, id)
  message = reweighing.describe_stop(seen.value, lot.grams)
  seen.check_unchanged(lot.grams, message)
  if seen_change_count.value is not none {
    seen_change_count.check_unchanged(db.weight_change_count(id), message)
  }

  db.lots.put(id, Lot { ..lot, grams })
  record(edit db, edit tx, id, :reweighed(reason), change: grams - lot.grams)
}

export mutation update(
  _staff: Staff,
  edit db: State,
  edit tx: Tx,
  id: Text,
  change: Edit<LotDetails>,
) -> LotDetails {
  lot = access.lot(db, id)
  details = change.over(lot.details)
  check_details(db, id, details, tx.now)

  save_lot(edit db, id, lot, Lot { ..lot, details })
  if details.seeds_per_gram != lot.details.seeds_per_gram {
    record(edit db, edit tx, id, :recounted(details.seeds_per_gram))
  }

  details
}

spec fn keeps_ticks_true(before: State, after: State) -> Bool {
  not before.is_valid() or every n: Int {
    if before.orders.row(n)?.status is some(:open) {
      tick_rules.has_true_ticks(before, after, n, false)
    }
  }
}

// Saves a lot whose quality may have changed, and outdates the ticks whose packets that alters.
fn save_lot(edit db: State, id: Str, was: Lot, lot: Lot) {
  proved require identical(db.lots.row(id), some(was)) and lot.variety_id == was.variety_id
  claim if plan_rules.are_all_right(old db) { plan_rules.are_all_right(db) }
  claim keeps_ticks_true(old db, db)

  db.lots.put(id, lot)
  ticks.outdate_on_lot(edit db, id, was, lot)
}

fn check_details(db: State, id: Str, details: LotDetails, now: Moment) {
  namesake = db.lots.find(it => it.code, unicode.name_key(details.code))
  if namesake is some((other_id, other)) and other_id != id {
    fail calls.invalid("There's already a lot {other.details.code}.", field: "code")
  }

  if time.Date.of(details.harvest_year, 1, 1) is some(new_year) and dates.is_future(new_year, now) {
    fail calls.invalid("That year hasn't come yet.", field: "harvest_year")
  }
}

fn check_test_date(tested_on: time.Date, now: Moment) {
  if dates.is_future(tested_on, now) {
    fail calls.invalid("A test can't be dated in the future.", field: "tested_on")
  }
}

// `change` is how many grams the lot has gained, which is negative if it has lost some.
pub fn record(edit db: State, edit tx: Tx, lot_id: Str, event: Event, change: Int = 0) {
  db.history.insert(tx.new_id(), Entry { lot_id, event, change, at: tx.now, by: tx.user_id })
}
