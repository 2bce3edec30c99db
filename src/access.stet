// Who may do what. Queries and mutations get their rows from these functions, and don't test the
// user themselves. An export that takes `Staff` is only for technicians and managers.
import calls
import ./seed { Lot, Variety }
import ./state { State }

// Everyone who is signed in may see every variety and every lot.
pub fn variety(db: State, id: Str) -> Variety {
  db.varieties.get(id) else fail calls.not_found("There's no such variety.")
}

pub fn lot(db: State, id: Str) -> Lot {
  db.lots.get(id) else fail calls.not_found("There's no such lot.")
}
