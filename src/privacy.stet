// Proves that what a researcher is sent doesn't depend on anyone else's order, apart from how much
// seed that takes from each lot, and whether it's ticked off from that lot. Nothing calls this
// code. Add a function for each new export that a researcher can call.
import calls { Edit, Seen }
import server/backend { Tx, User }
import server/private_rows { Private }
import ../share/blocks { BlockCount }
import ./access
import ./account
import ./lots
import ./order { Order, Trial }
import ./ordering
import ./ordering { Request }
import ./orders
import ./orders { PlanOutline, Summary }
import ./plan { Plan }
import ./planning
import ./seed { Remark }
import ./shortage
import ./state { State }
import ./supply
import ./supply { Supply }
import ./varieties
import ./waiting

// What the order `number` might have been instead.
pub data Secret { number: Int, order: Order, trial: Private<Trial>, plan: Plan }

// The rule. It doesn't call access.stet, or a slip there would change it along with the code.
spec fn should_look_alike(a: State, b: State, user: User, number: Int) -> Bool {
  is_strangers = a.orders.row(number) is some(in_a)
    and in_a.owner_id != user.id
    and b.orders.row(number) is some(in_b)
    and in_b.owner_id != user.id
  takes_same_seed = every lot_id: Text { waiting.is_same_demand(a, b, lot_id) }
  user.role < 1 and is_strangers and takes_same_seed and a.is_valid() and b.is_valid()
}

type Outcome<T, E> = replied(T) | refused(E)

fn outcome<T, E>(call: fn() -> T fails E) -> Outcome<T, E> {
  :replied(call() catch refusal { return :refused(refusal) })
}

fn with_secret(db: State, secret: Secret) -> State {
  var other = copy db
  other.orders.put(secret.number, secret.order)
  other.trials.put(secret.number, secret.trial)
  other.plans.put(secret.number, secret.plan)
  other
}

// The two things that walk the orders find the same in both.
fn compare_walks(a: State, b: State, user: User, number: Int) {
  spec is_hidden = should_look_alike(a, b, user, number)
    and identical(a.lots, b.lots)
    and b.orders.differs_only_at(a.orders, number)
  claim if is_hidden { identical(Supply(a), Supply(b)) }
  claim if is_hidden {
    identical(access.order_numbers(a, user), access.order_numbers(b, user))
  }

  (supply_a, supply_b) = (Supply(a), Supply(b))
  prove if is_hidden { identical(supply_a, supply_b) } by {
    supply.demand_decides_the_supply(a, b, supply_a, supply_b)
  }

  (own_a, own_b) = (access.order_numbers(a, user), access.order_numbers(b, user))
  prove if is_hidden {
    every n in own_a { own_b.has(n) }
  }

  prove if is_hidden {
    every n in own_b { own_a.has(n) }
  }

  prove if is_hidden { identical(own_a, own_b) } by {
    same_members_sorted(own_a, own_b, (x, y) => x < y)
  }
}

// Whether a call gives the same reply, or the same refusal, with the secret as without it.
inline fn is_blind<T, E>(
  db: State,
  user: User,
  secret: Secret,
  call: fn(State) -> T fails E,
) -> ProofOnly<Bool> {
  other = with_secret(db, secret)
  compare_walks(db, other, user, secret.number)
  (a, b) = (outcome(() => call(db)), outcome(() => call(other)))
  proof_only(not should_look_alike(db, other, user, secret.number) or identical(a, b))
}

// ## Queries

pub fn own_account(db: State, user: User, secret: Secret) -> ProofOnly<Bool> {
  claim succeeds and result

  is_blind(db, user, secret, rows => account.me(user, rows))
}

pub fn lot_list(db: State, user: User, secret: Secret) -> ProofOnly<Bool> {
  claim succeeds and result

  is_blind(db, user, secret, rows => lots.list(user, rows))
}

pub fn lot_screen(db: State, user: User, secret: Secret, id: Text) -> ProofOnly<Bool> {
  claim succeeds and result

  is_blind(db, user, secret, rows => lots.one(user, rows, id))
}

pub fn variety_list(db: State, user: User, secret: Secret) -> ProofOnly<Bool> {
  claim succeeds and result

  is_blind(db, user, secret, rows => varieties.list(user, rows))
}

pub fn catalog(db: State, user: User, secret: Secret, changing: Int?) -> ProofOnly<Bool> {
  claim succeeds and result

  is_blind(db, user, secret, rows => ordering.catalog(user, rows, changing))
}

pub fn order_form(db: State, user: User, secret: Secret, number: Int) -> ProofOnly<Bool> {
  claim succeeds and result

  is_blind(db, user, secret, rows => ordering.editable(user, rows, number))
}

pub fn order_screen(db: State, user: User, secret: Secret, number: Int) -> ProofOnly<Bool> {
  claim succeeds and result

  is_blind(db, user, secret, rows => orders.one(user, rows, number))
}

pub fn order_list(db: State, user: User, secret: Secret) -> ProofOnly<Bool> {
  claim succeeds and result

  is_blind(db, user, secret, rows => orders.list(user, rows))
}

pub fn plan_in_form(db: State, user: User, secret: Secret, number: Int) -> ProofOnly<Bool> {
  claim succeeds and result

  is_blind(db, user, secret, rows => planning.block_count_of(user, rows, number))
}

// ## Mutations

// Makes a change to a copy of the rows. It returns the reply, and what was saved in the order
// `number` and its plan, since the user may be able to read those afterward.
inline fn dry_run<T, E>(
  db: State,
  tx: Tx,
  number: Int,
  change: fn(edit State, edit Tx) -> T fails E,
) -> (T, Order?, Plan) {
  var changed = copy db, own_tx = copy tx

  // allow(lost-edit): Only a proof looks at the outcome.
  reply = change(edit changed, edit own_tx)
  (reply, changed.orders.get(number), changed.plan(number))
}

pub fn placing(db: State, tx: Tx, user: User, secret: Secret, request: Request) -> ProofOnly<Bool> {
  claim succeeds and result

  is_blind(
    db,
    user,
    secret,
    rows => dry_run(rows, tx, rows.next_order_number(), (draft, own_tx) => {
      ordering.place(user, edit draft, edit own_tx, request)
    }),
  )
}

pub fn changing(
  db: State,
  tx: Tx,
  user: User,
  secret: Secret,
  number: Int,
  edited: Edit<Request>,
) -> ProofOnly<Bool> {
  claim succeeds and result

  is_blind(db, user, secret, rows => dry_run(rows, tx, number, (draft, own_tx) => {
    ordering.change(user, edit draft, edit own_tx, number, edited)
  }))
}

pub fn canceling(
  db: State,
  tx: Tx,
  user: User,
  secret: Secret,
  seen: Seen<Summary>,
  reason: Remark,
) -> ProofOnly<Bool> {
  claim succeeds and result

  is_blind(db, user, secret, rows => dry_run(rows, tx, seen.value.number, (draft, own_tx) => {
    ordering.cancel(user, edit draft, edit own_tx, seen, reason)
  }))
}

pub fn moving(
  db: State,
  tx: Tx,
  user: User,
  secret: Secret,
  number: Int,
  variety_id: Text,
  lot_id: Text,
) -> ProofOnly<Bool> {
  claim succeeds and result

  is_blind(db, user, secret, rows => dry_run(rows, tx, number, (draft, own_tx) => {
    shortage.move(user, edit draft, edit own_tx, number, variety_id, lot_id)
  }))
}

pub fn drawing(
  db: State,
  tx: Tx,
  user: User,
  secret: Secret,
  number: Int,
  seen: Seen<Int?>,
  block_count: BlockCount,
) -> ProofOnly<Bool> {
  claim succeeds and result

  is_blind(db, user, secret, rows => dry_run(rows, tx, number, (draft, own_tx) => {
    planning.draw(user, edit draft, edit own_tx, number, seen, block_count)
  }))
}

pub fn removing_plan(
  db: State,
  tx: Tx,
  user: User,
  secret: Secret,
  number: Int,
  seen: Seen<Int>,
) -> ProofOnly<Bool> {
  claim succeeds and result

  is_blind(db, user, secret, rows => dry_run(rows, tx, number, (draft, _) => {
    planning.remove(user, edit draft, number, seen)
  }))
}

pub fn swapping(
  db: State,
  tx: Tx,
  user: User,
  secret: Secret,
  number: Int,
  seen: Seen<PlanOutline>,
  first: Int,
  second: Int,
) -> ProofOnly<Bool> {
  claim succeeds and result

  is_blind(db, user, secret, rows => dry_run(rows, tx, number, (draft, _) => {
    planning.swap(user, edit draft, number, seen, first, second)
  }))
}
