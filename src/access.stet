// Who may do what. Queries and mutations get their rows from these functions, and don't test the
// user themselves. An export that takes `Staff` is only for technicians and managers.
import calls
import server/backend { User }
import server/private_rows { Private }
import ./order { Order, Trial }
import ./roles
import ./seed { Lot, Variety }
import ./state { State }

// Everyone who is signed in may see every variety and every lot.
pub fn variety(db: State, id: Str) -> Variety {
  db.varieties.get(id) else fail calls.not_found("There's no such variety.")
}

pub fn lot(db: State, id: Str) -> Lot {
  db.lots.get(id) else fail calls.not_found("There's no such lot.")
}

pub type OrderAction = read

// The first row that matches wins.
table may(action: OrderAction, is_owner: Bool, is_technician: Bool) -> Bool {
  :read | true | _    => true
  :read | _    | true => true
  _     | _    | _    => false
}

pub fn allows(user: User, order: Order, action: OrderAction) -> Bool {
  claim if result { order.owner_id == user.id or user.role >= 1 }

  may(action, order.owner_id == user.id, roles.is_technician(user.role))
}

// Someone who may not see an order is told the same as if there were none.
pub fn order(db: State, user: User, number: Int, action: OrderAction) -> Order {
  if db.orders.get(number) is some(saved) and allows(user, saved, action) { return saved }
  fail no_such_order()
}

fn no_such_order() -> calls.CallError { calls.not_found("You have no order with that number.") }

// The orders that a user may see.
pub fn order_numbers(db: State, user: User) -> List<Int> {
  if roles.is_technician(user.role) { return db.orders.all().keys() }
  db.orders.all_with_key(it => it.owner, user.id).keys()
}

pub fn trial(db: State, user: User, number: Int) -> Trial {
  stored = db.trials.get(number) else fail no_such_order()
  read_trial(user, stored) else fail no_such_order()
}

// Nothing else can look inside a saved trial, as main.stet claims.
pub fn read_trial(user: User, stored: Private<Trial>) -> Trial? {
  claim if result is not none { stored.owner == user.id or user.role >= 1 }

  reader_id = if roles.is_technician(user.role) { stored.owner } else { user.id }
  stored.read(private_rows.read_as(reader_id))
}
