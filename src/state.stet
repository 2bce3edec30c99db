// What the server saves, and the rules that every change has to follow. Rows are held in memory,
// and each change is synced to a log on disk before the reply is sent.
import server/members
import server/saved_state
import server/store
import ./roles
import ./roles { Role }
import ./seed { Entry, EntryIndexes, Lot, LotIndexes, Variety, VarietyIndexes }

// A form shows the message that follows each `where`.
pub type UserName = Text
  where not it.is_blank() and it.char_count() <= 100, "Enter a name of up to 100 characters."

pub type State {
  // By user id. Show these to others, and not email addresses.
  pub names: store.Table<Text, UserName> = store.Table(),
  pub varieties: store.Table<Text, Variety, store.InMemory, VarietyIndexes> = store.Table(),
  pub lots: store.Table<Text, Lot, store.InMemory, LotIndexes> = store.Table(),
  pub history: store.Table<Text, Entry, store.InMemory, EntryIndexes> = store.Table(),
}

pub State is store.Tables

// These follow an id that another row holds. For an id that a caller sent, ask access.stet.
pub fn State.variety(self, id: Str) -> Variety {
  @varieties.get(id) else panic("a variety is never removed")
}

pub fn State.lot(self, id: Str) -> Lot { @lots.get(id) else panic("a lot is never removed") }

pub const database = saved_state.Database<State>.new()

// Users sign in with an email address that they've shown is theirs. Their session is in a cookie.
pub const store_options: saved_state.Options = saved_state.Options {
  members: members.Options {
    token_transport: :cookie,
    names: :confirmed_emails,
    top_role: Role.manager.rank(),  // so that a manager who leaves can be removed by another
  },
}

pub State is saved_state.Stored {
  keeps_members = true
  keeps_jobs = true
  staff_role = Role.technician.rank()  // The lowest rank for an export that takes `Staff`.

  // This runs after every change, whichever mutation, job or sign-up made it. If a rule is broken,
  // nothing is saved. Each `proved require` also has `stet prove` show that no mutation breaks one.
  fn rules(before: State, after: State, edit tx: saved_state.Tx) {
    State { names, varieties, lots, history } = after
    is_technician = roles.is_technician(tx.role)

    only_own_name = names.all_changes(before.names, (member_id, _, _) => member_id == tx.user_id)
    tx.guard_rule("only staff can set someone else's name", only_own_name or is_technician)

    is_seed_untouched = varieties.all_changes(before.varieties, (_, _, _) => false)
      and lots.all_changes(before.lots, (_, _, _) => false)
      and history.all_changes(before.history, (_, _, _) => false)
    kept_seed = tx.keeps_rule(
      "only a technician can change a variety or a lot",
      is_technician or is_seed_untouched,
    )
    proved require kept_seed

    is_history_fixed = history.all_old_rows(before.history, _ => false)
    kept_history = tx.keeps_rule("a lot's history is never rewritten", is_history_fixed)
    proved require kept_history

    is_same_seed = lots.all_changes(before.lots, (_, old_lot, new_lot) => {
      old_lot is none or new_lot?.variety_id == old_lot?.variety_id
    })

    kept_lots = tx.keeps_rule("a lot is never removed, or given to another variety", is_same_seed)
    proved require kept_lots

    is_newest = lots.all_changes(before.lots, (_, old_lot, new_lot) => {
      (some(was), some(now)) = (old_lot, new_lot) else return true
      now.latest_test.tested_on >= was.latest_test.tested_on
    })

    kept_tests = tx.keeps_rule("an older test never replaces a newer one", is_newest)
    proved require kept_tests
  }

  // These run after every change too, and a new release tests them on all the rows that it finds.
  fn invariants(before: State, after: State, edit checks: saved_state.Checks) {
    adds_up = after.history.totals_match(
      before.history,
      key: entry => entry.lot_id,
      amount: entry => entry.change,
      totals: after.lots,
      totals_before: before.lots,
      total: lot => lot.grams,
    )
    kept_weights = checks.keeps_rule("a lot's weight is what its history adds up to", adds_up)
    proved require kept_weights
  }
}
