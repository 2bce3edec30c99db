// The varieties that the station keeps seed of.
import calls { Edit }
import fields
import unicode
import server/backend { Staff, Tx, User }
import ./access
import ./seed { Name, Variety }
import ./state { State }

pub data VarietyDetails { name: Name, species: Name }

pub data ListedVariety { key id: Text, details: VarietyDetails }

pub VarietyDetails is fields.Fields
pub ListedVariety is fields.Fields

fn details_of(variety: Variety) -> VarietyDetails {
  VarietyDetails { name: variety.name, species: variety.species }
}

// They're in the order of their names.
export query list(_user: User, db: State) -> List<ListedVariety> {
  db.varieties
    .all_by(it => it.name)
    .map(row => ListedVariety { id: row.key(), details: details_of(row.value()) })
}

export mutation add(_staff: Staff, edit db: State, edit tx: Tx, details: VarietyDetails) -> Text {
  id = tx.new_id()
  save(edit db, id, details)
  id
}

export mutation update(
  _staff: Staff,
  edit db: State,
  id: Text,
  change: Edit<VarietyDetails>,
) -> VarietyDetails {
  details = change.over(details_of(access.variety(db, id)))
  save(edit db, id, details)
  details
}

fn save(edit db: State, id: Str, details: VarietyDetails) {
  namesake = db.varieties.find(it => it.name, unicode.name_key(details.name))
  if namesake is some((other_id, other)) and other_id != id {
    fail calls.invalid("There's already a variety called {other.name}.", field: "name")
  }

  db.varieties.put(id, Variety { name: details.name, species: details.species })
}
