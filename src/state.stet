// What the server saves, and the rules that every change has to follow. Rows are held in memory,
// and each change is synced to a log on disk before the reply is sent.
import server/members
import server/private_rows { Private }
import server/saved_state
import server/store
import ./order { Order, OrderIndexes, Trial }
import ./order_rules
import ./roles
import ./roles { Role }
import ./seed { Entry, EntryIndexes, Lot, LotIndexes, Variety, VarietyIndexes }

// A form shows the message that follows each `where`.
pub type UserName = Text
  where not it.is_blank() and it.char_count() <= 100, "Enter a name of up to 100 characters."

pub type State {
  // By user id. Show these to others, and not email addresses.
  pub names: store.Table<Text, UserName> = store.Table(),
  pub varieties: store.Table<Text, Variety, store.InMemory, VarietyIndexes> = store.Table(),
  pub lots: store.Table<Text, Lot, store.InMemory, LotIndexes> = store.Table(),
  pub history: store.Table<Text, Entry, store.InMemory, EntryIndexes> = store.Table(),

  // Both of these are by the order's number.
  pub orders: store.Table<Int, Order, store.InMemory, OrderIndexes> = store.Table(),
  pub trials: store.Table<Int, Private<Trial>> = store.Table(),
}

pub State is store.Tables

// These follow an id that another row holds. For an id that a caller sent, ask access.stet.
pub fn State.variety(self, id: Str) -> Variety {
  @varieties.get(id) else panic("a variety is never removed")
}

pub fn State.lot(self, id: Str) -> Lot { @lots.get(id) else panic("a lot is never removed") }

// No order is ever removed, so no number is used twice.
pub fn State.next_order_number(self) -> Int { @orders.size() + 1 }

pub const database = saved_state.Database<State>.new()

// Users sign in with an email address that they've shown is theirs. Their session is in a cookie.
pub const store_options: saved_state.Options = saved_state.Options {
  members: members.Options {
    token_transport: :cookie,
    names: :confirmed_emails,
    top_role: Role.manager.rank(),  // so that a manager who leaves can be removed by another
  },
}

pub State is saved_state.Stored {
  keeps_members = true
  keeps_jobs = true
  staff_role = Role.technician.rank()  // The lowest rank for an export that takes `Staff`.

  // This runs after every change, whichever mutation, job or sign-up made it. If a rule is broken,
  // nothing is saved. Each `proved require` also has `stet prove` show that no mutation breaks one.
  fn rules(before: State, after: State, edit tx: saved_state.Tx) {
    State { names, varieties, lots, history, orders, trials } = after
    is_technician = roles.is_technician(tx.role)

    only_own_name = names.all_changes(before.names, (member_id, _, _) => member_id == tx.user_id)
    tx.guard_rule("only staff can set someone else's name", only_own_name or is_technician)

    is_seed_untouched = varieties.all_changes(before.varieties, (_, _, _) => false)
      and lots.all_changes(before.lots, (_, _, _) => false)
      and history.all_changes(before.history, (_, _, _) => false)
    kept_seed = tx.keeps_rule(
      "only a technician can change a variety or a lot",
      is_technician or is_seed_untouched,
    )
    proved require kept_seed

    is_history_fixed = history.all_old_rows(before.history, _ => false)
    kept_history = tx.keeps_rule("a lot's history is never rewritten", is_history_fixed)
    proved require kept_history

    is_same_seed = lots.all_changes(before.lots, (_, old_lot, new_lot) => {
      old_lot is none or new_lot?.variety_id == old_lot?.variety_id
    })

    kept_lots = tx.keeps_rule("a lot is never removed, or given to another variety", is_same_seed)
    proved require kept_lots

    is_newest = lots.all_changes(before.lots, (_, old_lot, new_lot) => {
      (some(was), some(now)) = (old_lot, new_lot) else return true
      now.latest_test.tested_on >= was.latest_test.tested_on
    })

    kept_tests = tx.keeps_rule("an older test never replaces a newer one", is_newest)
    proved require kept_tests

    is_owners = orders.all_changes(before.orders, (_, was, order) => {
      order?.owner_id == (was?.owner_id else tx.user_id)
    })

    kept_owners = tx.keeps_rule("an order stays in the name of whoever placed it", is_owners)
    proved require kept_owners

    is_own_trial = trials.all_changes(before.trials, (number, _, trial) => {
      trial?.owner == tx.user_id
        and orders.get(number) is some(order)
        and order.owner_id == tx.user_id
        and order.is_open()
    })

    kept_trials = tx.keeps_rule("only an open order's owner can describe its trial", is_own_trial)
    proved require kept_trials

    is_own_request = orders.all_changes(before.orders, (_, was, changed) => {
      (some(earlier), some(order)) = (was, changed) else return true
      earlier.owner_id == tx.user_id or (is_technician and order.requested() == earlier.requested())
    })

    tx.guard_rule("only its owner can change what an order asks for", is_own_request)

    only_open_change = orders.all_old_rows(before.orders, order => order.is_open())
    kept_closed = tx.keeps_rule("a packed or canceled order never changes", only_open_change)
    proved require kept_closed

    is_none_packed = orders.all_changes(before.orders, (_, _, order) => order?.packing() is none)
    kept_packers = tx.keeps_rule("only a technician can pack", is_technician or is_none_packed)
    proved require kept_packers

    is_none_ticked = orders.all_changes(before.orders, (_, was, changed) => {
      changed is some(order) and order_rules.has_same_ticks(was, order)
    })

    tx.guard_rule("only a technician can tick off a variety", is_technician or is_none_ticked)

    has_latest_weights = orders.all_changes(before.orders, (_, _, changed) => {
      changed is some(order) and order_rules.is_packed_at_latest_weights(order, before)
    })

    kept_latest = tx.keeps_rule("an order is packed at the latest weights", has_latest_weights)
    proved require kept_latest

    takes_its_seed = orders.all_changes(before.orders, (number, _, changed) => {
      changed is some(order) and order_rules.takes_just_its_own_seed(number, order, before, after)
    })

    tx.guard_rule("packing takes just the seed that the order holds", takes_its_seed)

    has_room = orders.all_changes(before.orders, (number, was, changed) => {
      changed is some(order) and order_rules.only_takes_what_fits(number, was, order, after)
    })

    tx.guard_rule("an order only goes on a lot that has room for it", has_room)
  }

  // These run after every change too, and a new release tests them on all the rows that it finds.
  fn invariants(before: State, after: State, edit checks: saved_state.Checks) {
    adds_up = after.history.totals_match(
      before.history,
      key: entry => entry.lot_id,
      amount: entry => entry.change,
      totals: after.lots,
      totals_before: before.lots,
      total: lot => lot.grams,
    )
    kept_weights = checks.keeps_rule("a lot's weight is what its history adds up to", adds_up)
    proved require kept_weights

    is_right_seed = after.orders.all_changes(before.orders, (_, _, changed) => {
      changed is some(order) and order_rules.has_lots_of_its_varieties(order, after)
    })

    checks.guard_rule("a variety's packets come from a lot of that variety", is_right_seed)
  }
}
