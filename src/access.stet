// Who may do what. Queries and mutations get their rows from these functions, and don't test the
// user themselves. An export that takes `Staff` is only for technicians and managers.
import calls
import server/backend { User }
import server/private_rows { Private }
import ./order { Order, Portion, Trial }
import ./roles
import ./seed { Event, Lot, Variety }
import ./state { State }

// Everyone who is signed in may see every variety and every lot.
pub fn variety(db: State, id: Str) -> Variety {
  db.varieties.get(id) else fail calls.not_found("There's no such variety.")
}

pub fn lot(db: State, id: Str) -> Lot {
  db.lots.get(id) else fail calls.not_found("There's no such lot.")
}

// Only a technician is told which order took seed from a lot.
pub fn shown_event(user: User, event: Event) -> Event {
  if event is :packed(_) and not roles.is_technician(user.role) { :packed(none) } else { event }
}

// What's in ticked packets would tell a researcher about the weights of other people's orders.
pub fn may_see_ticked_grams(user: User) -> Bool { roles.is_technician(user.role) }

pub type OrderAction = read | change | plan | move | cancel | pack

// Returns why `user` may not do `action` to this order, or none if they may. The order's screen
// asks this too, so it offers only what the server would allow.
pub fn order_refusal(user: User, saved: Order, action: OrderAction) -> Str? {
  spec is_owner = saved.owner_id == user.id
  claim if action is :read { (result is none) == (is_owner or user.role >= 1) }
  claim if action is not :read and result is none {
    saved.is_open() and (is_owner or user.role >= 1)
  }

  claim if action is :change | :plan and result is none { is_owner }

  match saved.status {
    :packed(_) if action is not :read => "This order has already been packed."
    :canceled(_, _) if action is not :read => "This order has been canceled."
    else => order_rules(action, saved.owner_id == user.id, roles.is_technician(user.role))
  }
}

// The first row that matches wins.
table order_rules(action: OrderAction, is_owner: Bool, is_technician: Bool) -> Str? {
  _       | false | false => "That isn't your order."
  :change | false | _     => "Only the researcher who placed an order can change it."
  :plan   | false | _     => "Only the researcher who placed an order can draw or change its plan."
  :pack   | _     | false => "Only a technician can pack an order."
  _       | _     | _     => none
}

// Someone who may not see an order is told the same as if there were none.
pub fn order(db: State, user: User, number: Int, action: OrderAction) -> Order {
  saved = db.orders.get(number) else fail no_such_order()
  if order_refusal(user, saved, :read) is not none { fail no_such_order() }
  if order_refusal(user, saved, action) is some(reason) { fail calls.forbidden(reason) }
  saved
}

pub fn portion(saved: Order, variety_id: Str) -> Portion {
  saved.portions.get(variety_id) else fail calls.invalid("That variety is no longer in this order.")
}

fn no_such_order() -> calls.CallError { calls.not_found("You have no order with that number.") }

// The orders that a user may see.
pub fn order_numbers(db: State, user: User) -> List<Int> {
  claim every number: Int {
    result.has(number)
      == (db.orders.row(number) is some(saved) and (saved.owner_id == user.id or user.role >= 1))
  }

  claim result.strictly_sorted((a, b) => a < b)

  if roles.is_technician(user.role) { return db.orders.all().keys() }
  db.orders.all_with_key(it => it.owner, user.id).keys()
}

pub fn trial(db: State, user: User, number: Int) -> Trial {
  find_trial(db, user, number) else fail no_such_order()
}

pub fn find_trial(db: State, user: User, number: Int) -> Trial? {
  read_trial(user, try db.trials.get(number))
}

// Nothing else can look inside a saved trial, as main.stet claims.
pub fn read_trial(user: User, stored: Private<Trial>) -> Trial? {
  claim if result is not none { stored.owner == user.id or user.role >= 1 }

  reader_id = if roles.is_technician(user.role) { stored.owner } else { user.id }
  stored.read(private_rows.read_as(reader_id))
}
