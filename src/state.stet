// What the server saves, and the rules that every change has to follow. Rows are held in memory,
// and each change is synced to a log on disk before the reply is sent.
import server/members
import server/private_rows { Private }
import server/saved_state
import server/store
import ../share/reweighing
import ./order { Order, OrderIndexes, Portion, Trial }
import ./order_rules
import ./plan { Plan }
import ./plan_rules
import ./queue_rules
import ./roles
import ./roles { Role }
import ./seed { Entry, EntryIndexes, Lot, LotIndexes, Test, Variety, VarietyIndexes }
import ./seed_rules
import ./supply { Supply }
import ./tick_rules

// A form shows the message that follows each `where`.
pub type UserName = Text
  where not it.is_blank() and it.char_count() <= 100, "Enter a name of up to 100 characters."

pub type State {
  // By user id. Show these to others, and not email addresses.
  pub names: store.Table<Text, UserName> = store.Table(),
  pub varieties: store.Table<Text, Variety, store.InMemory, VarietyIndexes> = store.Table(),
  pub lots: store.Table<Text, Lot, store.InMemory, LotIndexes> = store.Table(),
  pub history: store.Table<Text, Entry, store.InMemory, EntryIndexes> = store.Table(),

  // These three are by the order's number. Plans are kept apart, since every call reads the open
  // orders.
  pub orders: store.Table<Int, Order, store.InMemory, OrderIndexes> = store.Table(),
  pub trials: store.Table<Int, Private<Trial>> = store.Table(),
  pub plans: store.Table<Int, Plan> = store.Table(),
}

pub State is store.Tables

// These follow an id that another row holds. For an id that a caller sent, ask access.stet.
pub fn State.variety(self, id: Str) -> Variety {
  @varieties.get(id) else panic("a variety is never removed")
}

pub fn State.lot(self, id: Str) -> Lot { @lots.get(id) else panic("a lot is never removed") }

// This tells a weight that has changed and changed back from one that hasn't. The page's
// `Weight.reweighed` has to count in the same way.
pub fn State.weight_change_count(self, lot_id: Str) -> Int {
  @history
    .all_with_key(it => it.lot, lot_id)
    .values()
    .count(entry => reweighing.counts_as_change(entry.change))
}

// It has no blocks if the order has no plan.
pub fn State.plan(self, number: Int) -> Plan { @plans.get(number) else Plan {} }

// What the proofs may assume of the saved rows. `invariants` shows that it's always true.
pub spec fn State.is_valid(self) -> Bool {
  (every id: Text {
    if @lots.row(id) is some(lot) { @varieties.row(lot.variety_id) is not none }
  })
    and every number: Int {
      if @orders.row(number) is some(order) {
        @has_lots_for(order.portions)
          and @trials.row(number)?.owner == order.owner_id
          and number <= @orders.size()
      }
    }
}

// Whether each of these portions is on a lot of its own variety.
pub spec fn State.has_lots_for(self, portions: Map<Text, Portion>) -> Bool {
  every variety_id, portion in portions { @lots.row(portion.lot_id)?.variety_id == variety_id }
}

// Whether each lot goes by a test that's in its history, and no test there has a later date.
pub spec fn State.goes_by_latest_tests(self) -> Bool {
  (every lot_id: Text { @lots.row(lot_id) is none or @has_recorded_test(lot_id) })
    and every entry_id: Text { @is_no_newer(entry_id) }
}

pub spec fn State.has_recorded_test(self, lot_id: Str) -> Bool {
  @lots.row(lot_id) is some(lot) and @has_in_history(lot_id, lot.latest_test)
}

pub spec fn State.has_in_history(self, lot_id: Str, result_of_test: Test) -> Bool {
  any id: Text {
    @history.row(id) is some(entry)
      and entry.lot_id == lot_id
      and entry.event == :tested(result_of_test)
  }
}

// If this entry is a test, whether the one that its lot goes by is at least as recent.
pub spec fn State.is_no_newer(self, entry_id: Str) -> Bool {
  entry = @history.row(entry_id) else return true
  :tested(entered) = entry.event else return true
  @lots.row(entry.lot_id) is some(lot) and entered.tested_on <= lot.latest_test.tested_on
}

pub proof fn new_state_is_valid() {
  claim State {}.is_valid() and State {}.goes_by_latest_tests()
  claim plan_rules.are_all_right(State {})
}

// No order is ever removed, so no number is used twice.
pub fn State.next_order_number(self) -> Int { @orders.size() + 1 }

pub const database = saved_state.Database<State>.new()

// Users sign in with an email address that they've shown is theirs. Their session is in a cookie.
pub const store_options: saved_state.Options = saved_state.Options {
  members: members.Options {
    token_transport: :cookie,
    names: :confirmed_emails,
    top_role: Role.manager.rank(),  // so that a manager who leaves can be removed by another
  },
}

pub State is saved_state.Stored {
  keeps_members = true
  keeps_jobs = true
  staff_role = Role.technician.rank()  // The lowest rank for an export that takes `Staff`.

  // This runs after every change, whichever mutation, job or sign-up made it. If a rule is broken,
  // nothing is saved, and the log names the first.
  fn rules(before: State, after: State, edit tx: saved_state.Tx) {
    // A new table won't compile until it's listed here, which is a reminder to give it rules.
    State { names: _, varieties: _, lots: _, history: _, orders: _, trials: _, plans: _ } = after

    guard_names(before, after, edit tx)
    guard_seed(before, after, edit tx)
    guard_orders(before, after, edit tx)
    guard_packing(before, after, edit tx)
    guard_ticks(before, after, edit tx)
    guard_plans(before, after, edit tx)
    guard_queues(before, after, edit tx)

    // `invariants` would refuse a change that left the rows invalid. This shows that none tries.
    if not tx.skips_proof {
      proved require if before.is_valid() { after.is_valid() }
      proved require if before.goes_by_latest_tests() { after.goes_by_latest_tests() }
      proved require if plan_rules.are_all_right(before) { plan_rules.are_all_right(after) }
    }
  }

  // These run after every change too, and a new release tests them on all the rows that it finds.
  fn invariants(before: State, after: State, edit checks: saved_state.Checks) {
    weights_add_up = checks.keeps_rule(
      "a lot's weight is what its history adds up to",
      seed_rules.weights_add_up(before, after),
    )
    proved require weights_add_up

    are_tests_latest = seed_rules.lots_have_latest_tests(before, after)
    checks.guard_rule("a lot goes by the latest test in its history", are_tests_latest)
    proved require if before.goes_by_latest_tests() and checks.have_passed() {
      if are_tests_latest { after.goes_by_latest_tests() }
    }

    are_plans_right = plan_rules.match_their_orders(before, after)
    checks.guard_rule(
      "a plan has a plot for each packet, shared equally among its blocks",
      are_plans_right,
    )
    proved require if plan_rules.are_all_right(before) and checks.have_passed() {
      if are_plans_right { plan_rules.are_all_right(after) }
    }

    are_varieties_known = seed_rules.lots_have_varieties(before, after)
    checks.guard_rule("a lot is of a known variety", are_varieties_known)

    are_lots_right = order_rules.use_lots_of_their_varieties(before, after)
    checks.guard_rule("a variety's packets come from a lot of that variety", are_lots_right)

    are_orders_filed = order_rules.have_numbers_and_trials(before, after)
    checks.guard_rule(
      "an order has the next number, and a trial in its owner's name",
      are_orders_filed,
    )

    // Those three guards are enough to show that the rows which a start finds are valid. They're
    // named here because the prover doesn't learn them from `have_passed`.
    proved require if before.is_valid() and checks.have_passed() {
      if are_varieties_known and are_lots_right and are_orders_filed { after.is_valid() }
    }
  }
}

// Every rule below is checked as each change is made. How it's written says what's proved as well:
// - `keeps_rule`, with its `proved require`, proves that no mutation breaks it, whatever rows it
//   starts from. Use this wherever it works.
// - `guard_rule`, with `proved require if before.is_valid()`, proves that of valid rows. It's for a
//   rule whose proof needs a fact about rows that the change didn't make, such as that each portion
//   is on a lot of its own variety. `skips_proof` lets off the tests that break rules on purpose.
// - `guard_rule` by itself proves nothing, and a comment says why.

// ## People's names

fn guard_names(before: State, after: State, edit tx: saved_state.Tx) {
  // This came with the starter, as did the mutations that it guards, and isn't proved.
  is_own_name = after.names.all_changes(before.names, (id, _, _) => id == tx.user_id)
  tx.guard_rule(
    "only staff can set someone else's name",
    is_own_name or roles.is_technician(tx.role),
  )
}

// ## Varieties and lots

fn guard_seed(before: State, after: State, edit tx: saved_state.Tx) {
  only_technicians_edit = tx.keeps_rule(
    "only a technician can change a variety or a lot",
    roles.is_technician(tx.role) or seed_rules.is_seed_untouched(before, after),
  )
  proved require only_technicians_edit

  is_history_fixed =
    tx.keeps_rule("a lot's history is never rewritten", seed_rules.is_history_fixed(before, after))
  proved require is_history_fixed

  lots_keep_their_varieties = tx.keeps_rule(
    "no lot or variety is removed, and no lot goes to another variety",
    seed_rules.lots_keep_their_varieties(before, after),
  )
  proved require lots_keep_their_varieties

  tests_only_get_newer = tx.keeps_rule(
    "an older test never replaces a newer one",
    seed_rules.tests_only_get_newer(before, after),
  )
  proved require tests_only_get_newer
}

// ## Orders

fn guard_orders(before: State, after: State, edit tx: saved_state.Tx) {
  orders_keep_their_owners = tx.keeps_rule(
    "an order stays in the name of whoever placed it",
    order_rules.keep_their_owners(before, after, tx.user_id),
  )
  proved require orders_keep_their_owners

  only_own_trials_change = tx.keeps_rule(
    "only an open order's owner can describe its trial",
    order_rules.only_own_trials_change(before, after, tx.user_id),
  )
  proved require only_own_trials_change

  only_open_orders_change = tx.keeps_rule(
    "a packed or canceled order never changes",
    order_rules.only_open_ones_change(before, after),
  )
  proved require only_open_orders_change

  only_own_plots_change = tx.keeps_rule(
    "only its owner can change what an order asks for",
    order_rules.only_own_plots_change(before, after, tx.user_id, roles.is_technician(tx.role)),
  )
  proved require only_own_plots_change

  varieties_keep_their_lots = tx.keeps_rule(
    "a variety changes lot only with its plots, or by a move",
    order_rules.keep_their_lots(before, after),
  )
  proved require varieties_keep_their_lots
}

// ## Packing

fn guard_packing(before: State, after: State, edit tx: saved_state.Tx) {
  only_technicians_pack = tx.keeps_rule(
    "only a technician can pack",
    roles.is_technician(tx.role) or order_rules.none_is_packed(before, after),
  )
  proved require only_technicians_pack

  are_weights_latest = tx.keeps_rule(
    "an order is packed at the latest weights",
    order_rules.are_packed_at_latest_weights(before, after),
  )
  proved require are_weights_latest

  is_quality_recorded = tx.keeps_rule(
    "a packed order records its lots' germination and seeds per gram",
    order_rules.record_their_lots_quality(before, after),
  )
  proved require is_quality_recorded

  is_packed_as_ticked = tx.keeps_rule(
    "an order is packed only if each variety is ticked off at those weights",
    order_rules.are_packed_as_ticked(before, after),
  )
  proved require is_packed_as_ticked

  takes_own_seed = order_rules.take_just_their_own_seed(before, after)
  tx.guard_rule("packing takes just the seed that the order holds", takes_own_seed)
  if not tx.skips_proof {
    proved require if before.is_valid() { takes_own_seed }
  }
}

// ## Ticks

fn guard_ticks(before: State, after: State, edit tx: saved_state.Tx) {
  is_technician = roles.is_technician(tx.role)

  only_technicians_tick = tx.keeps_rule(
    "only a technician can tick off a variety",
    is_technician or tick_rules.none_is_made_or_cleared(before, after),
  )
  proved require only_technicians_tick

  ticked_varieties_stay = tx.keeps_rule(
    "a variety that's ticked off stays in its order",
    tick_rules.stay_in_their_orders(before, after),
  )
  proved require ticked_varieties_stay

  ticks_keep_their_lots = tx.keeps_rule(
    "a tick isn't replaced by one from another lot",
    tick_rules.keep_their_lots(before, after),
  )
  proved require ticks_keep_their_lots

  no_tick_is_canceled =
    tx.keeps_rule("an order with a tick isn't canceled", tick_rules.none_is_canceled(before, after))
  proved require no_tick_is_canceled

  ticks_follow_their_packets = tick_rules.follow_their_packets(before, after, is_technician)
  tx.guard_rule(
    "a tick is outdated just when its packets change, and only ticking makes it good again",
    ticks_follow_their_packets,
  )
  if not tx.skips_proof {
    proved require if before.is_valid() { ticks_follow_their_packets }
  }
}

// ## Field plans

fn guard_plans(before: State, after: State, edit tx: saved_state.Tx) {
  only_own_plans_change = tx.keeps_rule(
    "only an open order's owner can change its plan",
    plan_rules.only_own_open_ones_change(before, after, tx.user_id),
  )
  proved require only_own_plans_change

  ticked_plots_stay = tx.keeps_rule(
    "a variety that's ticked off keeps its plot numbers",
    plan_rules.ticked_varieties_keep_their_plots(before, after),
  )
  proved require ticked_plots_stay

  plots_move_only_as_allowed = tx.keeps_rule(
    "a field is only reshuffled by the next draw, and a swap changes just its two plots",
    plan_rules.move_plots_only_by_draws_swaps_or_counts(before, after),
  )
  proved require plots_move_only_as_allowed

  draws_change_nothing_else = tx.keeps_rule(
    "drawing or removing a plan changes no order or lot",
    plan_rules.draws_change_nothing_else(before, after),
  )
  proved require draws_change_nothing_else

  revisions_count_changes = tx.keeps_rule(
    "a plan's revision counts the changes to its map since its draw",
    plan_rules.revisions_count_changes(before, after),
  )
  proved require revisions_count_changes

  // This is only proved, and is what `plan_rules.paper_can_be_trusted` needs of each change.
  if not tx.skips_proof {
    proved require if plan_rules.are_all_right(before) {
      every number: Int { plan_rules.map_follows(before, after, number) }
    }
  }
}

// ## Each lot's queue

fn guard_queues(before: State, after: State, edit tx: saved_state.Tx) {
  keeps_turns = queue_rules.keep_their_turns(before, after)
  tx.guard_rule("an order keeps its turn for as long as it stays on a lot", keeps_turns)
  if not tx.skips_proof {
    proved require if before.is_valid() { keeps_turns }
  }

  if not queue_rules.asks_for_seed(before, after) { return }
  (was, now) = (Supply(before), Supply(after))

  // These three aren't proved. The first and the last are about the queues after the change, which
  // queue.stet only proves of one queue by itself. The second rests on new ids sorting last.
  tx.guard_rule(
    "an order only goes on a lot that has room for it",
    queue_rules.only_ask_for_what_fits(before, after, now),
  )
  tx.guard_rule(
    "an order that's new to a lot goes to the back of its line",
    queue_rules.join_at_the_back(before, after),
  )
  tx.guard_rule(
    "an order that joins a lot, or grows there, leaves no other short on it",
    queue_rules.leave_nobody_short(before, after, was, now),
  )

  is_unheld = queue_rules.only_take_unheld_seed(before, after, was)
  tx.guard_rule("an order only takes seed that's free for it", is_unheld)
  if not tx.skips_proof {
    proved require if before.is_valid() { is_unheld }
  }
}
