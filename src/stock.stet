// What a technician does to the lots. Whatever affects a packet goes in the lot's history.
import calls
import time
import unicode
import server/backend { Staff, Tx }
import ../share/packets { Percent }
import ./access
import ./dates
import ./seed { Entry, Event, Grams, Lot, LotDetails, Test }
import ./state { State }

export mutation receive(
  _staff: Staff,
  edit db: State,
  edit tx: Tx,
  variety_id: Text,
  details: LotDetails,
  grams: Grams,
  germination: Percent,
  tested_on: time.Date,
) -> Text {
  _ = access.variety(db, variety_id)
  id = tx.new_id()
  check_details(db, id, details, tx.now)
  check_test_date(tested_on, tx.now)

  first_test = Test { tested_on, germination }
  db.lots.insert(id, Lot { variety_id, details, grams, latest_test: first_test })
  record(edit db, edit tx, id, :received, change: grams)
  record(edit db, edit tx, id, :tested(first_test))
  id
}

fn check_details(db: State, id: Str, details: LotDetails, now: Moment) {
  namesake = db.lots.find(it => it.code, unicode.name_key(details.code))
  if namesake is some((other_id, other)) and other_id != id {
    fail calls.invalid("There's already a lot {other.details.code}.", field: "code")
  }

  if time.Date.of(details.harvest_year, 1, 1) is some(new_year) and dates.is_future(new_year, now) {
    fail calls.invalid("That year hasn't come yet.", field: "harvest_year")
  }
}

fn check_test_date(tested_on: time.Date, now: Moment) {
  if dates.is_future(tested_on, now) {
    fail calls.invalid("A test can't be dated in the future.", field: "tested_on")
  }
}

// `change` is how many grams the lot has gained, which is negative if it has lost some.
fn record(edit db: State, edit tx: Tx, lot_id: Str, event: Event, change: Int = 0) {
  db.history.insert(tx.new_id(), Entry { lot_id, event, change, at: tx.now, by: tx.user_id })
}
