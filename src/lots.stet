// The seed lots, as everyone at the station sees them.
import fields
import time
import server/backend { User }
import ../share/packets { Percent }
import ./access
import ./account
import ./seed { Event, Lot, LotDetails, Test }
import ./state { State }
import ./supply { Supply }

pub data ListedLot {
  key id: Text,
  code: Text,
  variety: Text,
  species: Text,
  harvest_year: Int,
  seeds_per_gram: Int,
  germination: Percent,
  tested_on: time.Date,
  grams: Int,
  free: Int,
  is_closed: Bool,
}

pub ListedLot is fields.Fields

export query list(_user: User, db: State) -> List<ListedLot> {
  supply = Supply(db)
  db.lots.all_by(it => it.code).map(row => listed(db, supply, row.key(), row.value()))
}

fn listed(db: State, supply: Supply, id: Str, lot: Lot) -> ListedLot {
  variety = db.variety(lot.variety_id)
  ListedLot {
    id,
    code: lot.details.code,
    variety: variety.name,
    species: variety.species,
    harvest_year: lot.details.harvest_year,
    seeds_per_gram: lot.details.seeds_per_gram,
    germination: lot.latest_test.germination,
    tested_on: lot.latest_test.tested_on,
    grams: lot.grams,
    free: supply.free(id, lot),
    is_closed: lot.details.is_closed,
  }
}

pub data HistoryLine { key id: Text, event: Event, change: Int, at: Moment, by: Text }

// The history has its newest line first.
pub data LotPage {
  id: Text,
  details: LotDetails,
  variety: Text,
  species: Text,
  grams: Int,
  latest_test: Test,
  history: List<HistoryLine>,
}

export query one(user: User, db: State, id: Text) -> LotPage {
  lot = access.lot(db, id)
  variety = db.variety(lot.variety_id)
  LotPage {
    id,
    details: lot.details,
    variety: variety.name,
    species: variety.species,
    grams: lot.grams,
    latest_test: lot.latest_test,
    history: history_of(db, user, id),
  }
}

fn history_of(db: State, user: User, lot_id: Str) -> List<HistoryLine> {
  db.history.all_with_key(it => it.lot, lot_id).reversed().map(row => {
    entry = row.value()
    (event, by) = (access.shown_event(user, entry.event), account.name_of(db, entry.by))
    HistoryLine { id: row.key(), event, change: entry.change, at: entry.at, by }
  })
}
