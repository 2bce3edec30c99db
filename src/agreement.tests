// Takes random steps on the real server and on the model, and compares them after each. The proofs
// don't cover a panic, or a guard that stops a fair change, and this would see either.
import calls { Edit, Seen }
import random
import server/scenarios { TestClient, kill, start }
import ../share/packets { Tenths }
import ./lots
import ./main { play }
import ./model { Model, ModelLot, ModelTest, Weighing, Wish }
import ./order
import ./ordering { Item, Request }
import ./orders { PlanOutline, Stage }
import ./packing { Weights }
import ./planning
import ./seed { LotDetails }
import ./sheet { Line }
import ./shortage
import ./station {
  add_lot, add_variety, draw, edit_lot, order_of, place, plots, record_test, remove_plan,
  researcher, reweigh, swap, technician, tick, weigh_and_pack,
}

type Step =
  | place(owner: Int, wish: Wish)
  | enter_test(lot: Int, outcome: ModelTest)
  | reweigh(lot: Int, grams: Int)
  | edit_lot(lot: Int, seeds_per_gram: Int, is_closed: Bool)
  | crash
  | weigh_and_pack(number: Int)
  | on_order(number: Int, step: OrderStep)

// `at` is an index into the order's varieties.
type OrderStep =
  | change(Wish)
  | cancel
  | move(at: Int, lot: Int)
  | draw(blocks: Int)
  | remove_plan
  | swap(first: Int, second: Int, revisions_ago: Int)
  | tick(at: Int)
  | tick_unnumbered(at: Int)
  | clear_tick(at: Int)
  | clear_from_first_screen(at: Int)
  | pack
  | pack_from_first_screen

// `first_screens` has each order's weights as they were when it was placed.
type World {
  model: Model,
  tom: TestClient,
  researchers: List<TestClient>,
  variety_ids: Map<Text, Text>,
  lot_ids: List<Text>,
  first_screens: List<(Weights, List<Weighing>)> = [],
}

// A3 is entered before A2, and ties with it.
fn World.new() -> World {
  tom = technician()
  variety_ids = Map.of(["Apex", "Blaze"], name => (Text(name), add_variety(tom, name)))
  tests: List<ModelTest> = [ModelTest { day: 0, germination: 80 }]
  model = Model {
    lots: [
      ModelLot { code: "A3", variety: "Apex", harvest_year: 2025, grams: 1_200, tests },
      ModelLot { code: "A2", variety: "Apex", harvest_year: 2025, grams: 1_200, tests },
      ModelLot { code: "A1", variety: "Apex", harvest_year: 2024, grams: 1_050, tests },
      ModelLot { code: "B1", variety: "Blaze", harvest_year: 2025, grams: 1_500, tests },
    ],
  }

  lot_ids = model.lots.map(lot => {
    add_lot(tom, variety_ids[lot.variety], lot.code, lot.grams, harvest_year: lot.harvest_year)
  })

  World { model, tom, researchers: [researcher(), researcher("bo")], variety_ids, lot_ids }
}

// ## Choosing a step

fn one_of<T: Copy>(edit rng: random.Rng, choices: [T]) -> T { choices[rng.below(choices.size)] }

fn any_wish(edit rng: random.Rng) -> Wish {
  apex: (Text, Int) = ("Apex", 1 + rng.below(4))
  blaze: (Text, Int) = ("Blaze", 1 + rng.below(2))
  match rng.below(6) {
    0 => [apex, blaze]
    1 => [blaze, apex]
    else => [apex]
  }
}

fn recent_order(edit rng: random.Rng, model: Model) -> Int {
  model.orders.size - rng.below(min(model.orders.size, 6))
}

// Most are of two plots that are on the map.
fn any_swap(edit rng: random.Rng, model: Model, number: Int) -> OrderStep {
  numbers = model.order(number).on_map + [one_of(edit rng, [1001, 1004, 2001])]
  :swap(one_of(edit rng, numbers), one_of(edit rng, numbers), one_of(edit rng, [0, 0, 0, 0, 0, 1]))
}

fn any_step(edit rng: random.Rng, model: Model) -> Step {
  lot = rng.below(model.lots.size)
  match if model.orders.is_empty() { 0 } else { rng.below(49) } {
    0..=7 => :place(rng.below(2), any_wish(edit rng))
    8..=14 => {
      germination = one_of(edit rng, [0, 50, 60, 60, 70, 80, 80, 100])
      :enter_test(lot, ModelTest { day: one_of(edit rng, [1, 2, 2, 2]), germination })
    }
    15..=17 => :reweigh(lot, one_of(edit rng, [0, 450, 600, 900, 1_500, 1_500]))
    18..=19 => :edit_lot(lot, one_of(edit rng, [400, 500]), rng.below(2) == 0)
    20 => :crash
    21..=23 => :weigh_and_pack(recent_order(edit rng, model))
    else => {
      number = recent_order(edit rng, model)
      :on_order(number, any_order_step(edit rng, model, number))
    }
  }
}

fn any_order_step(edit rng: random.Rng, model: Model, number: Int) -> OrderStep {
  portions = model.order(number).portions
  at = rng.below(portions.size)
  offered = model.best_lot(number, portions[at].variety, portions[at].count) else 0
  match rng.below(29) {
    0..=4 => :change(any_wish(edit rng))
    5..=6 => :change(portions.map(it => (it.variety, it.count)))
    7 => :cancel
    8..=11 => :move(at, offered)
    12 => :move(at, rng.below(model.lots.size))
    13..=15 => :tick(at)
    16 => :clear_tick(at)
    17 => :clear_from_first_screen(at)
    18..=19 => :pack
    20..=24 => :draw(one_of(edit rng, [1, 1, 2, portions[at].count]))
    25 => :remove_plan
    26 => :tick_unnumbered(at)
    27 => any_swap(edit rng, model, number)
    else => :pack_from_first_screen
  }
}

// ## Taking it

// A refusal has to be one that the server meant, and not a 500.
fn is_accepted<T>(call: fn() -> T fails calls.CallError) -> Bool {
  _ = call() catch refusal {
    expect refusal.kind is :invalid | :forbidden or refusal.code == "changed_elsewhere"
    return false
  }

  true
}

fn World.request(self, wish: Wish) -> Request {
  order_of(wish.map(((variety, count)) => Item {
    variety_id: @variety_ids[variety],
    plots: [plots(count)],
  }))
}

fn World.take(edit self, step: Step) {
  match step {
    :place(owner, wish) => {
      is_placed = is_accepted(() => @researchers[owner].send(Server.ordering.place(@request(wish))))
      expect is_placed == @model.place(owner, wish)
      if not is_placed { return }
      number = @model.orders.size
      @first_screens.push((@tom.send(Server.orders.one(number)).weights, @model.weighings(number)))
    }
    :enter_test(lot, outcome) => {
      record_test(
        @tom,
        @lot_ids[lot],
        Tenths.units(outcome.germination * 10),
        on: "2027-02-0{outcome.day}",
      )
      @model.lots[lot].tests.push(outcome)
    }
    :reweigh(lot, grams) => {
      reweigh(@tom, @lot_ids[lot], grams, seen: @model.lots[lot].grams)
      @model.lots[lot].grams = grams
    }
    :edit_lot(lot, seeds_per_gram, is_closed) => {
      edit_lot(@tom, @lot_ids[lot], it => { it = LotDetails { ..it, seeds_per_gram, is_closed } })
      @model.lots[lot] = ModelLot { ..@model.lots[lot], seeds_per_gram, is_closed }
    }
    :crash => {
      kill()
      start([])
    }
    :weigh_and_pack(number) => {
      for at in 0..@model.order(number).portions.size { @take_on_order(number, :tick(at)) }
      @take_on_order(number, :pack)
    }
    :on_order(number, order_step) => @take_on_order(number, order_step)
  }
}

fn World.take_on_order(edit self, number: Int, step: OrderStep) {
  is_done = is_accepted(() => @send(number, step))
  expect (number, step, is_done) == (number, step, @apply(number, step))
}

fn batch_of(line: Line) -> order.Batch {
  line.batch() else order.Batch { lot_id: line.lot_id, packets: [] }
}

fn World.send(self, number: Int, step: OrderStep) {
  owner = @researchers[@model.order(number).owner]
  screen = @tom.send(Server.orders.one(number))
  match step {
    :change(wish) => {
      was = @request(@model.order(number).portions.map(it => (it.variety, it.count)))
      _ = owner.send(Server.ordering.change(number, Edit.of(was, @request(wish))))
    }
    :cancel => owner.send(Server.ordering.cancel(Seen.of(screen.summary), ""))
    :move(at, lot) =>
      owner.send(Server.shortage.move(number, screen.lines[at].variety_id, @lot_ids[lot]))
    :draw(blocks) => draw(owner, number, blocks)
    :remove_plan => remove_plan(owner, number)
    :swap(first, second, revisions_ago) => {
      var shown = screen.plan else PlanOutline { draw: 0, revision: 0, block_sizes: [] }
      shown.revision -= revisions_ago
      _ = owner.send(Server.planning.swap(number, Seen.of(shown), first, second))
    }
    :tick(at) | :tick_unnumbered(at) => {
      line = screen.lines[at]
      seen_numbers = Seen.of(if step is :tick(_) { line.numbers } else { List<List<Int>>() })
      @tom.send(
        Server.packing.tick(
          number,
          line.variety_id,
          Seen.of(batch_of(line)),
          seen_numbers: seen_numbers,
        )
      )
    }
    :clear_tick(at) => {
      line = screen.lines[at]
      batch = if line.tick is :outdated(_, weighed) { weighed } else { batch_of(line) }
      @tom.send(Server.packing.clear_tick(number, line.variety_id, Seen.of(batch)))
    }
    :clear_from_first_screen(at) => {
      batch = @first_screens[number - 1].0.batches[0]
      @tom.send(Server.packing.clear_tick(number, screen.lines[at].variety_id, Seen.of(batch)))
    }
    :pack => @tom.send(Server.packing.pack(Seen.of(screen.weights)))
    :pack_from_first_screen => @tom.send(Server.packing.pack(Seen.of(@first_screens[number - 1].0)))
  }
}

fn World.apply(edit self, number: Int, step: OrderStep) -> Bool {
  match step {
    :change(wish) => @model.change(number, wish)
    :cancel => @model.cancel(number)
    :move(at, lot) => @model.move(number, at, lot)
    :draw(blocks) => @model.replan(number, blocks)
    :remove_plan => @model.replan(number, none)
    :swap(first, second, revisions_ago) =>
      @model.swap(number, @model.order(number).revision - revisions_ago, first, second)
    :tick(at) => @model.tick(number, at, @model.order(number).portions[at].numbers)
    :tick_unnumbered(at) => @model.tick(number, at, [])
    :clear_tick(at) => {
      shown = @model.order(number).portions[at].ticked else @model.weighings(number)[at]
      @model.clear_tick(number, at, shown)
    }
    :clear_from_first_screen(at) => @model.clear_tick(number, at, @first_screens[number - 1].1[0])
    :pack => @model.pack(number, @model.weighings(number))
    :pack_from_first_screen => @model.pack(number, @first_screens[number - 1].1)
  }
}

// ## Comparing

fn World.compare_lot(self, index: Int) {
  (lot, screen) = (@model.lots[index], @tom.send(Server.lots.one(@lot_ids[index])))
  expect (screen.grams, screen.free) == (lot.grams, @model.free(index))
  expect screen.ticked_grams == @model.ticked_grams(index)
  expect screen.latest_test.germination.units == lot.germination() * 10
  expect screen.waiting.map(it => (it.name?.number, it.grams, it.fits))
    == @model.serving_order(index)
      .map(number => (some(number), @model.need(index, number), @model.fits(index, number)))
}

fn World.weighing_in(self, line: Line) -> Weighing {
  lot = @lot_ids.find(line.lot_id) else panic("no such lot")
  Weighing { lot, count: line.plots[0].count, grams: line.packets?.first()?.grams }
}

fn World.compare_order(edit self, number: Int) {
  order = @model.order(number)
  screen = @researchers[order.owner].send(Server.orders.one(number))
  (stage, weighings): (Stage, List<Weighing>) = match order.status {
    :open if order.portions.all(it => @model.fits(it.lot, number)) =>
      (:ready, @model.weighings(number))
    :open => (:short, @model.weighings(number))
    :packed(saved) => (:packed, saved)
    :canceled => (:canceled, @model.weighings(number).map(it => Weighing { ..it, grams: none }))
  }

  expect (screen.summary.stage, screen.lines.map(line => @weighing_in(line))) == (stage, weighings)
  expect screen.plan?.block_sizes.size == order.blocks
  expect screen.plan?.draw == order.blocks.map(_ => order.draws)
  expect screen.plan?.revision == order.blocks.map(_ => order.revision)
  expect @model.accept_numbers(number, screen.lines.map(line => line.numbers.flat_map(row => row)))
  if order.status is not :open { return }
  for at, portion in order.portions {
    line = screen.lines[at]
    expect (line.tick is :unweighed) == (portion.ticked is none)
    expect (line.tick is :weighed) == (portion.ticked is not none and not portion.is_outdated)

    offered = if @model.fits(portion.lot, number) {
      none
    } else {
      @model.best_lot(number, portion.variety, portion.count)
    }

    expect line.shortage?.other_lot?.lot_id == offered.map(lot => @lot_ids[lot])
  }
}

test "the server agrees with a plain model of the station" (seed: u32) with scenarios {
  set_time_limit(5m)
  play(() => {
    var world = World(), rng = random.new(seed)
    for _ in 0..70 {
      step = any_step(edit rng, world.model)
      world.take(step)
      world.model.outdate_ticks()
      for lot in 0..world.lot_ids.size { world.compare_lot(lot) }
      for number in 1..=world.model.orders.size { world.compare_order(number) }

      // Few orders have a plan, so a swap is tried after each step on one that has.
      :on_order(number, _) = step else continue
      if world.model.order(number).blocks is none { continue }
      world.take_on_order(number, any_swap(edit rng, world.model, number))
      world.compare_order(number)
    }
  })
}
