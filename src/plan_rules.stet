// What `State.rules` asks of the field plans. plan.stet is proved against this, so don't have
// either one lay out or count plots with the other's helpers.
import ./order { Order, Portion }
import ./plan { Kind, Plan, is_same_map, keeps_counts }
import ./seed_rules
import ./state { State }

// Whether `rule` is true of each plan that changes. It's given the order's number, the plan as it
// was, and the plan as it is.
fn all_plan_changes(before: State, after: State, rule: fn(Int, Plan, Plan) -> Bool) -> Bool {
  after.plans.all_changes(before.plans, (number, was, changed) => {
    rule(number, was else Plan {}, changed else Plan {})
  })
}

// ## When a plan may change

pub fn only_own_open_ones_change(before: State, after: State, user_id: Str) -> Bool {
  all_plan_changes(before, after, (number, _, _) => {
    before.orders.get(number) is some(order) and order.is_open() and order.owner_id == user_id
  })
}

pub fn ticked_varieties_keep_their_plots(before: State, after: State) -> Bool {
  all_plan_changes(before, after, (number, was, now) => {
    order = before.orders.get(number) else return true
    order.portions.all((id, portion) => portion.weighed is none or has_same_plots(was, now, id))
  })
}

// Short of a draw, a variety only gets other plots along with other counts, or by a swap that
// changes nothing else.
pub fn move_plots_only_by_draws_swaps_or_counts(before: State, after: State) -> Bool {
  all_plan_changes(before, after, (number, was, now) => {
    if now.blocks.is_empty() { return now.draw == was.draw }
    if now.draw == was.draw + 1 { return true }
    if now.draw != was.draw or now.blocks.size != was.blocks.size { return false }
    if are_orders_and_seed_untouched(before, after) and is_swap(was, now) { return true }
    (some(earlier), some(order)) =
      (before.orders.get(number), after.orders.get(number)) else return false
    order.portions.all((id, _) => {
      not keeps_counts(earlier.portions, order.portions, id) or has_same_plots(was, now, id)
    })
  })
}

pub fn draws_change_nothing_else(before: State, after: State) -> Bool {
  all_plan_changes(before, after, (_, was, now) => {
    (now.draw == was.draw and now.blocks.size == was.blocks.size)
      or are_orders_and_seed_untouched(before, after)
  })
}

// Lots, turns and weights all follow from the orders' rows and the lots'.
fn are_orders_and_seed_untouched(before: State, after: State) -> Bool {
  after.orders.all_changes(before.orders, (_, _, _) => false)
    and seed_rules.is_seed_untouched(before, after)
}

// Whether two plots of one block have each taken what the other had, and no other has changed.
fn is_swap(was: Plan, now: Plan) -> Bool {
  for index, block in was.blocks {
    changed = now.blocks.get(index) else return false
    if changed == block { continue }
    for a, plot in block {
      if changed.get(a) == some(plot) { continue }
      for b in a + 1..block.size {
        if changed.get(b) == some(block[b]) { continue }
        var expected = copy was.blocks
        expected[index].swap(a, b)
        return now.blocks == expected
      }
    }
  }

  now.blocks == was.blocks
}

// Whether each plot that a variety has in either is for the same kind in both.
pub spec fn are_same_plots(was: Plan, now: Plan, variety_id: Str) -> Bool {
  every block: Int {
    every position: Int {
      (a, b) = (was.at(block, position), now.at(block, position))
      if a?.variety_id == variety_id or b?.variety_id == variety_id { a == b }
    }
  }
}

fn has_same_plots(was: Plan, now: Plan, variety_id: Str) -> Bool {
  claim result == are_same_plots(was, now, variety_id)

  has_plots_of(now, was, variety_id) and has_plots_of(was, now, variety_id)
}

// Whether each plot that a variety has in `other` is for the same kind in `plan`.
fn has_plots_of(plan: Plan, other: Plan, variety_id: Str) -> Bool {
  claim result == every index, block in other.blocks {
    every position, plot in block {
      plot?.variety_id != variety_id or plan.at(index, position) == plot
    }
  }

  for index, block in other.blocks {
    for position, plot in block {
      if plot?.variety_id == variety_id and plan.at(index, position) != plot { return false }
    }
  }

  true
}

// ## Plots by their numbers

pub spec fn is_on_map(plan: Plan, number: Int) -> Bool {
  plan.blocks.get(number / 1_000 - 1) is some(block) and 1 <= number % 1_000 <= block.size
}

pub spec fn numbered(plan: Plan, number: Int) -> Kind? {
  plan.at(number / 1_000 - 1, number % 1_000 - 1)
}

// Whether each of two plots has what the other had, and every other plot is as it was.
pub spec fn are_exchanged(was: Plan, now: Plan, first: Int, second: Int) -> Bool {
  every number: Int {
    source = if number == first { second } else if number == second { first } else { number }
    numbered(now, number) == numbered(was, source)
      and is_on_map(now, number) == is_on_map(was, number)
  }
}

// ## Revisions

// A new size or rate alters a map without editing its plan, so this looks at each order too.
pub fn revisions_count_changes(before: State, after: State) -> Bool {
  after.plans.all_changes(before.plans, (number, _, _) => is_revised_rightly(before, after, number))
    and after.orders.all_changes(before.orders, (number, was, changed) => {
      was?.requested() == changed?.requested() or is_revised_rightly(before, after, number)
    })
}

fn is_revised_rightly(before: State, after: State, number: Int) -> Bool {
  (was, now) = (before.plan(number), after.plan(number))
  if now.blocks.is_empty() { return true }
  if now.draw != was.draw { return now.revision == 0 }
  earlier = before.orders.get(number) else return true
  order = after.orders.get(number) else return false
  is_same = is_same_map(was, earlier.portions, now, order.portions)
  now.revision == was.revision + if is_same { 0 } else { 1 }
}

// Whether an order's map is as it was, or is gone, or has a later draw or revision. It doesn't come
// back without a later draw.
pub spec fn map_follows(before: State, after: State, number: Int) -> Bool {
  (was, now) = (before.plan(number), after.plan(number))
  if now.draw != was.draw { return now.draw > was.draw }
  if now.blocks.is_empty() { return true }
  not was.blocks.is_empty()
    and (now.revision > was.revision
      or (now.revision == was.revision and have_same_map(before, after, number)))
}

spec fn have_same_map(a: State, b: State, number: Int) -> Bool {
  a.orders.row(number) is some(in_a)
    and b.orders.row(number) is some(in_b)
    and have_same_packets(a.plan(number), in_a.portions, b.plan(number), in_b.portions)
}

// `State.rules` asks `map_follows` of each change. So it's true of any run of them, and two maps
// with the same draw and revision are alike, however long apart they were printed.
pub proof fn paper_can_be_trusted(first: State, between: State, last: State, number: Int) {
  require map_follows(first, between, number) and map_follows(between, last, number)

  spec was = first.plan(number)
  spec now = last.plan(number)
  claim map_follows(first, last, number)
  claim if not now.blocks.is_empty() and now.draw == was.draw and now.revision == was.revision {
    have_same_map(first, last, number)
  }
}

// A plot's variety, length, width and rate, or none if it's empty or isn't on the map.
pub spec fn packet_in(plot: Kind?, portions: Map<Text, Portion>) -> (Text, Int, Int, Int)? {
  kind = try plot
  portion = try portions.get(kind.variety_id)
  plots = try portion.plots.get(kind.row)
  (kind.variety_id, plots.length.units, plots.width.units, plots.rate)
}

pub spec fn have_same_packets(
  was: Plan,
  earlier: Map<Text, Portion>,
  now: Plan,
  portions: Map<Text, Portion>,
) -> Bool {
  every block: Int {
    every position: Int {
      packet_in(was.at(block, position), earlier) == packet_in(now.at(block, position), portions)
    }
  }
}

// ## What a plan has to be

pub spec fn do_divide(portions: Map<Text, Portion>, block_count: Int) -> Bool {
  block_count >= 1 and every _, portion in portions {
    every plots in portion.plots { plots.count % block_count == 0 }
  }
}

// Whether a block has an equal share of the packets for each kind of plot, and no others.
pub spec fn is_share_of(block: [Kind?], portions: Map<Text, Portion>, block_count: Int) -> Bool {
  every kind: Kind {
    block.count_of(some(kind)) * block_count == packets_of(portions, kind)
  }
}

pub spec fn is_plan_for(plan: Plan, portions: Map<Text, Portion>) -> Bool {
  every block in plan.blocks { is_share_of(block, portions, plan.blocks.size) }
}

pub spec fn is_right_at(db: State, number: Int) -> Bool {
  plan = db.plans.row(number) else return true
  db.orders.row(number) is some(order) and is_plan_for(plan, order.portions)
}

pub spec fn are_all_right(db: State) -> Bool {
  every number: Int { is_right_at(db, number) }
}

// This can be broken by editing a plan, or by editing its order.
pub fn match_their_orders(before: State, after: State) -> Bool {
  // At a start every row is new, and a plain walk checks each plan just once.
  if before.orders.size() == 0 { return all_match_their_orders(after) }

  after.plans.all_changes(before.plans, (number, _, _) => matches_its_order(after, number))
    and after.orders.all_changes(before.orders, (number, _, _) => matches_its_order(after, number))
}

fn all_match_their_orders(db: State) -> Bool {
  claim if result { are_all_right(db) }

  db.plans.all().keys().all(number => matches_its_order(db, number))
}

fn matches_its_order(db: State, number: Int) -> Bool {
  claim result == is_right_at(db, number)

  plan = db.plans.get(number) else return true
  order = db.orders.get(number) else return false
  plan.blocks.all(block => has_equal_share(block, order.portions, plan.blocks.size))
}

fn has_equal_share(block: [Kind?], portions: Map<Text, Portion>, block_count: Int) -> Bool {
  claim if block_count >= 1 { result == is_share_of(block, portions, block_count) }

  var tally = Map<Kind, Int>()
  for done, plot in block {
    invariant every kind: Kind {
      (tally.get(kind) else 0) == block[..done].count_of(some(kind))
    }

    invariant every _, count in tally { count >= 1 }

    if plot is some(kind) { tally.get_or_insert(kind, 0) += 1 }
  }

  for variety_id, portion in portions {
    invariant every kind: Kind {
      _rest.has(kind.variety_id) or packets_of(portions, kind) == 0 or tally.has(kind)
    }

    for row in 0..portion.plots.size {
      invariant every kind: Kind {
        if kind.variety_id == variety_id and 0 <= kind.row < row { tally.has(kind) }
      }

      if not tally.has(Kind { variety_id, row }) { return false }
    }
  }

  tally.all((kind, count) => count * block_count == packets_of(portions, kind))
}

// How many packets an order has for a kind of plot.
pub fn packets_of(portions: Map<Text, Portion>, kind: Kind) -> Int {
  portion = portions.get(kind.variety_id) else return 0
  portion.plots.get(kind.row)?.count else 0
}
