// Drawing and removing an order's field plan, swapping its plots, and keeping it in step with the
// order.
import calls { Seen }
import codec
import random { Rng }
import server/backend { Tx, User }
import ../share/blocks
import ../share/blocks { BlockCount, NamedPlots }
import ./access
import ./order { Order, Portion }
import ./orders
import ./orders { PlanOutline }
import ./plan { Kind, Plan }
import ./plan_rules
import ./state { State }
import ./ticks

// `seen` is the draw that the screen showed, if any, so that a late press can't undo a newer one.
export mutation draw(
  user: User,
  edit db: State,
  edit tx: Tx,
  number: Int,
  seen: Seen<Int?>,
  block_count: BlockCount,
) {
  claim if succeeds {
    db.plan(number).draw == (old db).plan(number).draw + 1
      and db.plan(number).blocks.size == block_count
  }

  order = access.order(db, user, number, :plan)
  ticks.check_may_replan(db, order)
  saved = db.plan(number)
  seen.check_unchanged(
    saved.shown_draw(),
    "The plan has changed since you saw it, so none was drawn.",
  )
  check_blocks(db, order.portions, block_count)

  var rng = shuffler(edit tx)
  db.plans.put(number, saved.redrawn(order.portions, block_count, edit rng))
}

export mutation remove(user: User, edit db: State, number: Int, seen: Seen<Int>) {
  claim if succeeds { db.plan(number).blocks.is_empty() }

  order = access.order(db, user, number, :plan)
  saved = db.plan(number)
  shown = saved.shown_draw() else return
  ticks.check_may_replan(db, order)
  seen.check_unchanged(shown, "The plan has changed since you saw it, so it wasn't removed.")
  db.plans.put(number, Plan { ..saved, blocks: [] })
}

// `first` and `second` are plot numbers. Returns false if they hold the same thing.
export mutation swap(
  user: User,
  edit db: State,
  number: Int,
  seen: Seen<PlanOutline>,
  first: Int,
  second: Int,
) -> Bool {
  spec was = (old db).plan(number)
  claim if succeeds {
    seen.value.draw == was.draw and seen.value.revision == was.revision
  }

  claim if succeeds {
    plan_rules.is_on_map(was, first) and plan_rules.is_on_map(was, second)
  }

  // It only does nothing if the two hold the same thing.
  claim if succeeds and db.orders.row(number) is some(own) {
    result
      == (plan_rules.packet_in(plan_rules.numbered(was, first), own.portions)
        != plan_rules.packet_in(plan_rules.numbered(was, second), own.portions))
  }

  claim if succeeds and result {
    plan_rules.are_exchanged(was, db.plan(number), first, second)
      and db.plan(number).draw == was.draw
      and db.plan(number).revision == was.revision + 1
      and db.plans.differs_only_at((old db).plans, number)
      and identical(db, State { ..old db, plans: db.plans })
  } else {
    identical(db, old db)
  }

  order = access.order(db, user, number, :plan)
  saved = db.plan(number)
  shown = orders.outline_of(saved) else fail calls.invalid("This order has no field plan.")
  seen.check_unchanged(shown, "The map has changed since you saw it, so nothing was swapped.")
  (a, b) = (find_plot(saved, first), find_plot(saved, second))
  if plan.sowing_of(a, order.portions) == plan.sowing_of(b, order.portions) { return false }

  if blocks.block_number(first) != blocks.block_number(second) {
    fail calls.invalid(
      "Plots {first} and {second} are in different blocks, and each block has to keep its equal share."
    )
  }

  ticks.check_may_swap(db, order, a)
  ticks.check_may_swap(db, order, b)
  db.plans.put(number, saved.swapped(first, second))
  true
}

fn find_plot(saved: Plan, plot: Int) -> Kind? {
  if not saved.has_plot(plot) { fail calls.invalid("There's no plot {plot} on the map.") }
  saved.plot(plot)
}

// The form for changing an order asks this. It's none if there's no plan.
export query block_count_of(user: User, db: State, number: Int) -> BlockCount? {
  _ = access.order(db, user, number, :change)
  db.plan(number).block_count()
}

// Brings an order's plan, if it has one, in step with a change from `earlier` to `portions`.
pub fn follow_change(
  edit db: State,
  edit tx: Tx,
  number: Int,
  earlier: Map<Text, Portion>,
  portions: Map<Text, Portion>,
) {
  claim if succeeds and plan_rules.is_plan_for((old db).plan(number), earlier) {
    plan_rules.is_plan_for(db.plan(number), portions)
  }

  claim every variety_id, portion in earlier {
    if succeeds and portion.weighed is not none {
      plan_rules.are_same_plots((old db).plan(number), db.plan(number), variety_id)
    }
  }

  claim every variety_id: Text {
    if succeeds and plan.keeps_counts(earlier, portions, variety_id) {
      plan_rules.are_same_plots((old db).plan(number), db.plan(number), variety_id)
    }
  }

  saved = db.plan(number)
  block_count = saved.block_count() else return
  ticks.check_may_change_counts(db, earlier, portions)
  check_blocks(db, portions, block_count)

  var rng = shuffler(edit tx)
  var refitted = saved.refitted(earlier, portions, edit rng)
  if not plan.is_same_map(saved, earlier, refitted, portions) { refitted.revision += 1 }
  db.plans.put(number, refitted)
}

fn check_blocks(db: State, portions: Map<Text, Portion>, block_count: BlockCount) {
  claim if succeeds { plan_rules.do_divide(portions, block_count) }

  varieties =
    portions.map((id, portion) => NamedPlots { name: db.variety(id).name, plots: portion.plots })
  if blocks.misfit(varieties, block_count) is some(reason) { fail calls.invalid(reason) }
}

// The last 16 digits of an id are random. With those for a seed, and not the Random port,
// privacy.stet can play the same draw twice.
fn shuffler(edit tx: Tx) -> Rng {
  digits = codec.from_hex(tx.new_id()) else panic("an id is 32 hex digits")
  random.new(digits.load_le64(8))
}
