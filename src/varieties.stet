// The varieties that the station keeps seed of.
import calls { Edit }
import fields
import unicode
import server/backend { Staff, Tx, User }
import ./access
import ./seed { Name, Variety }
import ./state { State }
import ./supply { Supply }

pub data VarietyDetails { name: Name, species: Name }

// `free` is the grams that new orders could use, over all of its lots.
pub data ListedVariety { key id: Text, details: VarietyDetails, lot_count: Int, free: Int }

pub VarietyDetails is fields.Fields
pub ListedVariety is fields.Fields

fn details_of(variety: Variety) -> VarietyDetails {
  VarietyDetails { name: variety.name, species: variety.species }
}

// They're in the order of their names.
export query list(_user: User, db: State) -> List<ListedVariety> {
  supply = Supply(db)
  db.varieties.all_by(it => it.name).map(row => {
    lots = db.lots.all_with_key(it => it.variety, row.key())
    free = lots.map(lot => supply.free(lot.key(), lot.value()))
    ListedVariety {
      id: row.key(),
      details: details_of(row.value()),
      lot_count: free.size,
      free: free.sum(),
    }
  })
}

export mutation add(_staff: Staff, edit db: State, edit tx: Tx, details: VarietyDetails) -> Text {
  id = tx.new_id()
  save(edit db, id, details)
  id
}

export mutation update(
  _staff: Staff,
  edit db: State,
  id: Text,
  change: Edit<VarietyDetails>,
) -> VarietyDetails {
  details = change.over(details_of(access.variety(db, id)))
  save(edit db, id, details)
  details
}

fn save(edit db: State, id: Str, details: VarietyDetails) {
  namesake = db.varieties.find(it => it.name, unicode.name_key(details.name))
  if namesake is some((other_id, other)) and other_id != id {
    fail calls.invalid("There's already a variety called {other.name}.", field: "name")
  }

  db.varieties.put(id, Variety { name: details.name, species: details.species })
}
