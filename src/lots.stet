// The seed lots, as everyone at the station sees them.
import fields
import time
import server/backend { User }
import ../share/packets { Percent }
import ./seed { Lot }
import ./state { State }

pub data ListedLot {
  key id: Text,
  code: Text,
  variety: Text,
  species: Text,
  harvest_year: Int,
  seeds_per_gram: Int,
  germination: Percent,
  tested_on: time.Date,
  grams: Int,
}

pub ListedLot is fields.Fields

export query list(_user: User, db: State) -> List<ListedLot> {
  db.lots.all_by(it => it.code).map(row => listed(db, row.key(), row.value()))
}

fn listed(db: State, id: Str, lot: Lot) -> ListedLot {
  variety = db.variety(lot.variety_id)
  ListedLot {
    id,
    code: lot.details.code,
    variety: variety.name,
    species: variety.species,
    harvest_year: lot.details.harvest_year,
    seeds_per_gram: lot.details.seeds_per_gram,
    germination: lot.latest_test.germination,
    tested_on: lot.latest_test.tested_on,
    grams: lot.grams,
  }
}
