// The seed lots, as everyone at the station sees them.
import fields
import time
import server/backend { Staff, User }
import ../share/packets { Percent, Quality }
import ./access
import ./account
import ./queue { Queue }
import ./seed { Event, Lot, LotDetails, Test }
import ./state { State }
import ./supply { Supply, queue_at }

pub data ListedLot {
  key id: Text,
  code: Text,
  variety: Text,
  species: Text,
  harvest_year: Int,
  seeds_per_gram: Int,
  germination: Percent,
  tested_on: time.Date,
  grams: Int,
  free: Int,
  is_closed: Bool,
  is_short: Bool,
}

pub ListedLot is fields.Fields

export query list(_user: User, db: State) -> List<ListedLot> {
  supply = Supply(db)
  db.lots.all_by(it => it.code).to_list().map(((id, lot)) => listed(db, supply, id, lot))
}

fn listed(db: State, supply: Supply, id: Str, lot: Lot) -> ListedLot {
  variety = db.variety(lot.variety_id)
  ListedLot {
    id,
    code: lot.details.code,
    variety: variety.name,
    species: variety.species,
    harvest_year: lot.details.harvest_year,
    seeds_per_gram: lot.details.seeds_per_gram,
    germination: lot.latest_test.germination,
    tested_on: lot.latest_test.tested_on,
    grams: lot.grams,
    free: supply.free(id, lot),
    is_closed: lot.details.is_closed,
    is_short: supply.of_lot(id).is_short(),
  }
}

pub data ShownEntry { key id: Text, event: Event, change: Int, at: Moment, by: Text }

pub data OrderName { number: Int, trial: Text }

// An open order in a lot's queue. `name` is none for someone who may not see the order.
pub data Waiting { name: OrderName?, grams: Int?, fits: Bool }

// The history has its newest entry first. `ticked_grams` is none for someone who may not see it.
pub data LotPage {
  id: Text,
  details: LotDetails,
  variety: Text,
  species: Text,
  grams: Int,
  weight_change_count: Int,
  free: Int,
  ticked_grams: Int?,
  latest_test: Test,
  waiting: List<Waiting>,
  history: List<ShownEntry>,
}

export query one(user: User, db: State, id: Text) -> LotPage {
  lot = access.lot(db, id)
  (variety, supply) = (db.variety(lot.variety_id), Supply(db))
  LotPage {
    id,
    details: lot.details,
    variety: variety.name,
    species: variety.species,
    grams: lot.grams,
    weight_change_count: db.weight_change_count(id),
    free: supply.free(id, lot),
    ticked_grams: if access.may_see_ticked_grams(user) { ticked_grams(db, id, lot) } else { none },
    latest_test: lot.latest_test,
    waiting: waiting_in(db, user, supply.of_lot(id)),
    history: history_of(db, user, id),
  }
}

// The lot's seed in open orders' packets, as they were weighed, wherever their variety is now.
fn ticked_grams(db: State, id: Str, lot: Lot) -> Int {
  var grams = 0
  for row in db.orders.all_with_key(it => it.is_open, true) {
    batch = row.value().portions.get(lot.variety_id)?.weighed else continue
    if batch.lot_id == id { grams += batch.total() }
  }

  grams
}

// What the lot's queue would be after a test with this result.
export query waiting_at(staff: Staff, db: State, id: Text, germination: Percent) -> List<Waiting> {
  quality = Quality { ..access.lot(db, id).quality(), germination }
  waiting_in(db, User.of_staff(staff), queue_at(db, id, quality))
}

fn waiting_in(db: State, user: User, queue: Queue) -> List<Waiting> {
  queue.places.map(place => {
    number = place.need.order
    name = access.find_trial(db, user, number).map(trial => OrderName { number, trial: trial.name })
    Waiting { name, grams: place.need.grams, fits: place.fits }
  })
}

fn history_of(db: State, user: User, lot_id: Str) -> List<ShownEntry> {
  // Only a technician is told which order took seed from a lot.
  claim every shown in result { user.role >= 1 or shown.event is not :packed(some(_)) }

  db.history.all_with_key(it => it.lot, lot_id).reversed().map(row => {
    entry = row.value()
    (event, by) = (access.shown_event(user, entry.event), account.name_of(db, entry.by))
    ShownEntry { id: row.key(), event, change: entry.change, at: entry.at, by }
  })
}
