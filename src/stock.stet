// What a technician does to the lots. Whatever affects a packet goes in the lot's history.
import calls { Edit, Seen }
import time
import unicode
import server/backend { Staff, Tx }
import ../share/packets { Percent }
import ./access
import ./dates
import ./seed { Entry, Event, Grams, Lot, LotDetails, Remark, Test }
import ./state { State }

export mutation receive(
  _staff: Staff,
  edit db: State,
  edit tx: Tx,
  variety_id: Text,
  details: LotDetails,
  grams: Grams,
  germination: Percent,
  tested_on: time.Date,
) -> Text {
  _ = access.variety(db, variety_id)
  id = tx.new_id()
  check_details(db, id, details, tx.now)
  check_test_date(tested_on, tx.now)

  first_test = Test { tested_on, germination }
  db.lots.insert(id, Lot { variety_id, details, grams, latest_test: first_test })
  record(edit db, edit tx, id, :received, change: grams)
  record(edit db, edit tx, id, :tested(first_test))
  id
}

// An open order saves no weights, and gets them from its lot whenever it's read. So a test changes
// every open order at once, without touching any order's row.
export mutation record_test(
  _staff: Staff,
  edit db: State,
  edit tx: Tx,
  id: Text,
  germination: Percent,
  tested_on: time.Date,
) {
  // Of two tests with the same date, the one that's entered last counts.
  claim if succeeds and (old db).lots.row(id) is some(was) {
    counts = tested_on >= was.latest_test.tested_on
    db.lots.row(id)?.latest_test
      == if counts { Test { tested_on, germination } } else { was.latest_test }
  }

  lot = access.lot(db, id)
  check_test_date(tested_on, tx.now)

  new_test = Test { tested_on, germination }
  db.lots.put(id, lot.after_test(new_test))
  record(edit db, edit tx, id, :tested(new_test))
}

// If seed has been taken out since `seen`, the scale's reading would put it back on the books.
export mutation reweigh(
  _staff: Staff,
  edit db: State,
  edit tx: Tx,
  id: Text,
  seen: Seen<Int>,
  grams: Grams,
  reason: Remark,
) {
  lot = access.lot(db, id)
  seen.check_unchanged(lot.grams, "This lot's weight has changed since you saw it. Weigh it again.")

  db.lots.put(id, Lot { ..lot, grams })
  record(edit db, edit tx, id, :reweighed(reason), change: grams - lot.grams)
}

export mutation update(
  _staff: Staff,
  edit db: State,
  edit tx: Tx,
  id: Text,
  change: Edit<LotDetails>,
) -> LotDetails {
  lot = access.lot(db, id)
  details = change.over(lot.details)
  check_details(db, id, details, tx.now)

  db.lots.put(id, Lot { ..lot, details })
  if details.seeds_per_gram != lot.details.seeds_per_gram {
    record(edit db, edit tx, id, :recounted(details.seeds_per_gram))
  }

  details
}

fn check_details(db: State, id: Str, details: LotDetails, now: Moment) {
  namesake = db.lots.find(it => it.code, unicode.name_key(details.code))
  if namesake is some((other_id, other)) and other_id != id {
    fail calls.invalid("There's already a lot {other.details.code}.", field: "code")
  }

  if time.Date.of(details.harvest_year, 1, 1) is some(new_year) and dates.is_future(new_year, now) {
    fail calls.invalid("That year hasn't come yet.", field: "harvest_year")
  }
}

fn check_test_date(tested_on: time.Date, now: Moment) {
  if dates.is_future(tested_on, now) {
    fail calls.invalid("A test can't be dated in the future.", field: "tested_on")
  }
}

// `change` is how many grams the lot has gained, which is negative if it has lost some.
pub fn record(edit db: State, edit tx: Tx, lot_id: Str, event: Event, change: Int = 0) {
  db.history.insert(tx.new_id(), Entry { lot_id, event, change, at: tx.now, by: tx.user_id })
}
