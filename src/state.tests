// These tests break each rule on purpose. The mutations never do, so nothing else would notice if a
// rule were weakened or removed.
import ../share/packets { Packets, Percent, Quality }
import ./order { Batch, PackedBatch, Packing, Portion, Stamp }
import ./plan { Kind }
import ./seed { LotDetails, Test }
import ./station { day, plan_of, plots }

// Lot A1 has 1,000 g, of which Ann's order 1 holds 600 g.
fn sample_state() -> State {
  var sample = State {}
  sample.varieties.insert("apex", Variety { name: "Apex", species: "Tall fescue" })
  sample.lots.insert("a1", Lot {
    variety_id: "apex",
    details: LotDetails { code: "A1", harvest_year: 2025, seeds_per_gram: 500 },
    grams: 1_000,
    latest_test: Test { tested_on: day("2027-01-15"), germination: 80 },
  })

  sample.history.insert("first", entry(1_000))
  sample.history.insert("first test", tested(sample.lot("a1").latest_test))
  add_order(edit sample, 1, "ann", 4)
  sample
}

fn order_for(owner_id: Str, count: Int, variety_id: Str = "apex") -> Order {
  var portions = Map<Text, Portion>()
  portions[variety_id] = Portion { plots: [plots(count)], lot_id: "a1", turn: owner_id }
  Order { owner_id, placed_at: Moment.epoch(), portions }
}

fn add_order(edit db: State, number: Int, owner_id: Str, count: Int, variety_id: Str = "apex") {
  db.orders.put(number, order_for(owner_id, count, variety_id: variety_id))
  db.trials.put(number, Private(owner_id, Trial { name: "Shade trial", sow_on: day("2027-04-12") }))
}

fn entry(change: Int) -> Entry {
  Entry { lot_id: "a1", event: :received, change, at: Moment.epoch(), by: "tom" }
}

fn tested(outcome: Test) -> Entry { Entry { ..entry(0), event: :tested(outcome) } }

fn edit_a1(edit db: State, make_edit: fn(edit Lot)) { _ = db.lots.update("a1", make_edit) }

// Returns the name of the rule that this edit breaks, or "" if it's allowed. Tom is a technician,
// and everyone else is a researcher.
fn broken_rule(user_id: Str, make_edit: fn(edit State)) -> Text {
  broken_rule_from(sample_state(), user_id, make_edit)
}

fn broken_rule_from(before: State, user_id: Str, make_edit: fn(edit State)) -> Text {
  role: Role = if user_id == "tom" { :technician } else { :researcher }
  var after = copy before, tx = saved_state.fake_tx(user_id, Moment.epoch(), role.rank())
  make_edit(edit after)
  saved_state.run_rules(before, after, edit tx)
  if tx.broken_rule is some(broken) { "{broken.text()}" } else { "" }
}

// Ticks off order 1 as if its packets had been weighed at `grams` each, from that lot.
fn ticked_at(grams: Int, lot_id: Str = "a1") -> State {
  var state = sample_state()
  weighed = Batch { lot_id, packets: [Packets { plots: plots(4), grams }] }
  _ = state.orders.update(1, order => { order.portions["apex"].weighed = weighed })
  state
}

// ## People's names

test "only staff can set someone else's name" {
  expect broken_rule(each("ann", "tom"), db => db.names.put("ann", "Ann")) == ""
  expect broken_rule("bo", db => db.names.put("ann", "Ann")).contains("someone else's name")
}

// ## Varieties and lots

test "only a technician can change a variety" {
  renamed = Variety { name: "Zenith", species: "Tall fescue" }
  id = each("apex", "another")
  expect broken_rule("tom", db => db.varieties.put(id, renamed)) == ""
  expect broken_rule("ann", db => db.varieties.put(id, renamed)).contains("only a technician")
}

test "only a technician can change a lot or add to its history" {
  expect broken_rule("tom", db => edit_a1(edit db, lot => { lot.details.shelf = "B" })) == ""
  expect broken_rule("ann", db => edit_a1(edit db, lot => { lot.details.shelf = "B" }))
    .contains("only a technician")
  expect broken_rule("ann", db => db.history.put("next", entry(0))).contains("only a technician")
}

test "a lot's history is never rewritten" {
  forged = Entry { ..entry(1_000), by: "ann" }
  expect broken_rule("tom", db => db.history.put("first", forged)).contains("never rewritten")
}

test "a lot keeps its variety" {
  expect broken_rule("tom", db => edit_a1(edit db, lot => { lot.variety_id = "other" }))
    .contains("another variety")
  expect broken_rule("tom", db => db.varieties.remove("apex")).contains("is removed")
}

test "a lot is of a known variety" {
  empty = Lot { ..sample_state().lot("a1"), grams: 0 }
  stray = Lot { ..empty, variety_id: "blaze", details: LotDetails { ..empty.details, code: "B1" } }
  expect broken_rule("tom", db => {
    db.lots.put("b1", stray)
    db.history.put("next", Entry { ..tested(stray.latest_test), lot_id: "b1" })
  }).contains("known variety")
}

test "a lot's weight is what its history adds up to" {
  expect broken_rule("tom", db => edit_a1(edit db, lot => { lot.grams = 900 })).contains("adds up")
  expect broken_rule("tom", db => db.history.put("next", entry(-100))).contains("adds up")
}

test "an older test never replaces a newer one" {
  older = Test { tested_on: day("2027-01-14"), germination: 90 }
  expect broken_rule("tom", db => edit_a1(edit db, lot => { lot.latest_test = older }))
    .contains("older test")
}

test "a lot goes by the latest test in its history, and on one date by the last that was entered" {
  newer = Test { tested_on: day(each("2027-01-15", "2027-02-01")), germination: 70 }
  (is_recorded, is_used) = each((true, true), (true, false), (false, true))
  broken = broken_rule("tom", db => {
    if is_recorded { db.history.put("next", tested(newer)) }
    if is_used {
      edit_a1(edit db, lot => { lot.latest_test = newer })
    }
  })

  expect if is_recorded and is_used { broken == "" } else { broken.contains("the latest test") }
}

test "a lot begins with a test in its history" {
  lot = Lot { ..sample_state().lot("a1"), grams: 0 }
  is_recorded = each(true, false)
  broken = broken_rule_from(State {}, "tom", db => {
    db.varieties.put("apex", Variety { name: "Apex", species: "Tall fescue" })
    db.lots.put("a1", lot)
    if is_recorded { db.history.put("first", tested(lot.latest_test)) }
  })

  expect if is_recorded { broken == "" } else { broken.contains("the latest test") }
}

test "an older test only goes in the history" {
  older = Test { tested_on: day("2027-01-14"), germination: 90 }
  expect broken_rule("tom", db => db.history.put("next", tested(older))) == ""
}

// ## Orders

test "an order stays in the name of whoever placed it" {
  expect broken_rule("bo", db => add_order(edit db, 2, "bo", 1)) == ""
  expect broken_rule("tom", db => db.orders.put(each(1, 2), order_for("bo", 1)))
    .contains("in the name of")
  expect broken_rule("ann", db => db.orders.remove(1)).contains("in the name of")
}

test "an order has the next number, and a trial in its owner's name" {
  expect broken_rule("bo", db => add_order(edit db, 3, "bo", 1)).contains("the next number")
  expect broken_rule("bo", db => db.orders.put(2, order_for("bo", 1))).contains("a trial")
}

test "only its owner can change what an order asks for" {
  expect broken_rule("ann", db => db.orders.put(1, order_for("ann", 3))) == ""
  expect broken_rule(each("bo", "tom"), db => db.orders.put(1, order_for("ann", 3)))
    .contains("what an order asks for")
}

test "only an order's owner can describe its trial" {
  trial = Trial { name: "Wear trial", sow_on: day("2027-04-12") }
  expect broken_rule("ann", db => db.trials.put(1, Private("ann", trial))) == ""
  expect broken_rule("tom", db => db.trials.put(1, Private(each("ann", "tom"), trial)))
    .contains("its trial")
}

test "a variety changes lot only with its plots, or by a move that changes nothing else" {
  var state = sample_state()
  a1 = state.lot("a1")
  state.lots.put("a2", Lot { ..a1, details: LotDetails { ..a1.details, code: "A2" } })
  (count, note) = (each(4, 5), each("", "No hurry"))
  var moved = order_for("ann", count)
  moved.portions["apex"].lot_id = "a2"
  broken = broken_rule_from(state, "ann", db => {
    db.orders.put(1, moved)
    if note != "" {
      db.trials.put(1, Private("ann", Trial {
        name: "Shade trial",
        sow_on: day("2027-04-12"),
        note,
      }))
    }
  })

  expect if count == 4 and note != "" { broken.contains("changes lot") } else { broken == "" }
}

test "a variety's packets come from a lot of that variety" {
  expect broken_rule("bo", db => add_order(edit db, 2, "bo", 1, variety_id: "blaze"))
    .contains("of that variety")
}

test "a packed order never changes" {
  var packed = sample_state()
  force_pack(edit packed, 1, 150, 600)
  expect broken_rule_from(packed, each("ann", "tom"), db => db.orders.put(1, order_for("ann", 4)))
    .contains("never changes")
}

// ## Packing

// Marks an order's packets as weighing `grams` each, and takes `taken` grams from the lot.
fn force_pack(edit db: State, number: Int, grams: Int, taken: Int) {
  order = db.orders.get(number) else panic("no such order")
  packets = order.portions.values()[0].plots.map(plots => Packets { plots, grams })
  var batches = Map<Text, PackedBatch>()
  batches["apex"] = PackedBatch {
    batch: Batch { lot_id: "a1", packets },
    quality: db.lot("a1").quality(),
  }

  stamp = Stamp { by: "tom", at: Moment.epoch() }
  db.orders.put(number, Order { ..order, status: :packed(Packing { stamp, batches }) })
  if taken == 0 { return }
  edit_a1(edit db, lot => { lot.grams -= taken })
  db.history.put("packed", entry(-taken))
}

test "only a technician can pack" {
  expect broken_rule_from(ticked_at(150), "tom", db => force_pack(edit db, 1, 150, 600)) == ""
  expect broken_rule("ann", db => force_pack(edit db, 1, 150, 0)).contains("technician can pack")
}

test "an order is packed at the latest weights" {
  grams = each(149, 151)
  expect broken_rule("tom", db => force_pack(edit db, 1, grams, 4 * grams))
    .contains("latest weights")
}

// Packs order 1 properly, and then edits what was saved about its packets.
fn pack_and_forge(edit db: State, forge: fn(edit Packing)) {
  force_pack(edit db, 1, 150, 600)
  _ = db.orders.update(1, order => {
    if edit order.status is :packed(packing) { forge(edit packing) }
  })
}

test "a packed order has no packets that weren't ordered" {
  expect broken_rule("tom", db => pack_and_forge(edit db, packing => {
    packing.batches["blaze"] = copy packing.batches["apex"]
  })).contains("latest weights")
}

test "a packed order records its lots' germination and seeds per gram" {
  quality = each(
    Quality { seeds_per_gram: 500, germination: 80.1 },
    Quality { seeds_per_gram: 501, germination: 80 },
  )
  expect broken_rule("tom", db => pack_and_forge(edit db, packing => {
    packing.batches["apex"].quality = quality
  })).contains("germination and seeds per gram")
}

test "an order is packed only if each variety is ticked off at those weights" {
  expect broken_rule_from(ticked_at(150), "tom", db => force_pack(edit db, 1, 150, 600)) == ""

  // It doesn't help to clear the tick, or to make the right one, in the same change.
  unready = each(sample_state(), ticked_at(149), ticked_at(150, lot_id: "a2"))
  packed_from = each(copy unready, sample_state(), ticked_at(150))
  expect broken_rule_from(unready, "tom", db => {
    db.orders.put(1, packed_from.orders.get(1) else panic("no such order"))
    force_pack(edit db, 1, 150, 600)
  }).contains("ticked off at those weights")
}

test "packing takes just the seed that the order holds" {
  expect broken_rule_from(
    ticked_at(150),
    "tom",
    db => force_pack(edit db, 1, 150, each(0, 599, 601)),
  ).contains("just the seed")

  var overbooked = ticked_at(150), second = order_for("bo", 3)
  second.portions["apex"].weighed = Batch {
    lot_id: "a1",
    packets: [Packets { plots: plots(3), grams: 150 }],
  }

  overbooked.orders.put(2, second)
  expect broken_rule_from(overbooked, "tom", db => force_pack(edit db, 2, 150, 450))
    .contains("just the seed")
}

// ## Ticks

test "only a technician can tick off a variety" {
  var ticked = order_for("ann", 4)
  for _, edit portion in ticked.portions { portion.weighed = Batch { lot_id: "a1", packets: [] } }
  expect broken_rule("tom", db => db.orders.put(1, ticked)) == ""
  expect broken_rule("ann", db => db.orders.put(1, ticked)).contains("tick off")
}

test "a variety that's ticked off stays in its order" {
  emptied = Order { ..order_for("ann", 4), portions: Map() }
  expect broken_rule("ann", db => db.orders.put(1, emptied)) == ""
  expect broken_rule_from(ticked_at(150), "ann", db => db.orders.put(1, emptied))
    .contains("stays in its order")
}

test "a tick isn't replaced by one from another lot" {
  ticked = ticked_at(150).orders.get(1) else panic("no such order")
  expect broken_rule_from(ticked_at(149), "tom", db => db.orders.put(1, ticked)) == ""
  expect broken_rule_from(ticked_at(150, lot_id: "a2"), "tom", db => db.orders.put(1, ticked))
    .contains("from another lot")
}

test "an order with a tick isn't canceled, even by a change that clears it" {
  status = order.Status.canceled(Stamp { by: "tom", at: Moment.epoch() }, "")
  canceled = Order { ..order_for("ann", 4), status }
  expect broken_rule("tom", db => db.orders.put(1, canceled)) == ""

  ticked = ticked_at(each(150, 149))
  with_tick = Order { ..(ticked.orders.get(1) else panic("no such order")), status }
  expect broken_rule_from(ticked, "tom", db => db.orders.put(1, each(copy with_tick, canceled)))
    .contains("isn't canceled")
  expect broken_rule("tom", db => db.orders.put(1, with_tick)).contains("isn't canceled")
}

fn set_outdated(edit db: State, is_outdated: Bool) {
  _ = db.orders.update(1, order => { order.portions["apex"].has_changed_since_tick = is_outdated })
}

fn retest(edit db: State, germination: Percent) {
  outcome = Test { tested_on: day("2027-02-01"), germination }
  db.history.put("test at {germination}", tested(outcome))
  edit_a1(edit db, lot => { lot.latest_test = outcome })
}

test "a test can't make an outdated tick good, even one that an earlier release left unmarked" {
  var state = ticked_at(150)
  retest(edit state, 60)
  expect broken_rule_from(state, "tom", db => retest(edit db, 80)).contains("only ticking")
  expect broken_rule_from(state, "tom", db => {
    retest(edit db, 80)
    set_outdated(edit db, true)
  }) == ""
}

test "only a technician's ticking makes an outdated tick good, and until then it isn't packed" {
  var state = ticked_at(150)
  set_outdated(edit state, true)
  expect broken_rule_from(state, "tom", db => set_outdated(edit db, false)) == ""
  expect broken_rule_from(state, "ann", db => set_outdated(edit db, false)).contains("only ticking")
  expect broken_rule_from(state, "tom", db => {
    retest(edit db, 80.1)
    set_outdated(edit db, false)
  }).contains("only ticking")

  expect broken_rule_from(state, "tom", db => force_pack(edit db, 1, 150, 600))
    .contains("ticked off at those weights")
}

test "a change that leaves a variety's packets as they were outdates nothing" {
  expect broken_rule_from(ticked_at(150), "tom", db => {
    retest(edit db, 80.1)
    set_outdated(edit db, true)
  }).contains("outdated just when")
}

// ## Field plans

fn add_plan(take state: State) -> State {
  state.plans.put(1, plan_of(1, "a-a aa-"))
  state
}

fn broken_by_plan(before: State, user_id: Str, draw: Int, blocks: Str) -> Text {
  broken_rule_from(before, user_id, db => db.plans.put(1, plan_of(draw, blocks)))
}

test "only an open order's owner can change its plan" {
  expect broken_by_plan(sample_state(), "ann", 1, "aa aa") == ""
  expect broken_by_plan(sample_state(), each("bo", "tom"), 1, "aa aa").contains("change its plan")

  var closed = add_plan(sample_state())
  if each(true, false) {
    force_pack(edit closed, 1, 150, 600)
  } else {
    stamp = Stamp { by: "tom", at: Moment.epoch() }
    _ = closed.orders.update(1, order => { order.status = :canceled(stamp, "") })
  }

  expect broken_by_plan(closed, "ann", 2, "aaaa").contains("change its plan")
  expect broken_by_plan(closed, "ann", 1, "").contains("change its plan")
}

test "a variety that's ticked off keeps its plot numbers" {
  (draw, blocks) = each((1, ""), (2, "aaaa"), (2, "aa- aa-"))
  expect broken_by_plan(add_plan(sample_state()), "ann", draw, blocks) == ""
  expect broken_by_plan(add_plan(ticked_at(149)), "ann", draw, blocks).contains("its plot numbers")
  expect broken_by_plan(ticked_at(150), "ann", 1, "aa aa").contains("its plot numbers")
}

test "a field is only reshuffled by the next draw" {
  planned = add_plan(sample_state())
  (draw, blocks) = each((1, "aa- a-a"), (1, "aaaa"), (3, "aa aa"), (0, ""), (2, ""))
  expect broken_by_plan(planned, "ann", draw, blocks).contains("only reshuffled")
  expect broken_rule_from(planned, "ann", db => db.plans.remove(1)).contains("only reshuffled")

  var removed = sample_state()
  removed.plans.put(1, plan_of(1, ""))
  expect broken_by_plan(removed, "ann", 1, "aa aa").contains("only reshuffled")
}

test "a swap changes just its two plots, and no order" {
  var planned = sample_state()
  planned.plans.put(1, plan_of(1, "aa-- aa--"))
  (blocks, rate) = (each("a-a- aa--", "--aa aa--", "a-a- a-a-", "a-a-- aa--"), each(20_000, 10_000))
  broken = broken_rule_from(planned, "ann", db => {
    db.plans.put(1, Plan { ..plan_of(1, blocks), revision: 1 })
    if rate == 20_000 { return }
    _ = db.orders.update(1, order => { order.portions["apex"].plots[0].rate = rate })
  })

  is_swap = (blocks, rate) == ("a-a- aa--", 20_000)
  expect if is_swap { broken == "" } else { broken.contains("just its two plots") }
}

test "drawing or removing a plan changes no order, but a late entry does" {
  (draw, blocks) = each((1, "a a"), (2, "a a"), (1, ""))
  broken = broken_rule_from(add_plan(sample_state()), "ann", db => {
    db.orders.put(1, order_for("ann", 2))
    db.plans.put(1, Plan { ..plan_of(draw, blocks), revision: 1 })
  })

  expect if (draw, blocks) == (1, "a a") {
    broken == ""
  } else {
    broken.contains("no order or lot")
  }
}

test "a plan has a plot for each packet, shared equally among its blocks" {
  blocks = each("aaa", "aaaaa", "aaa a", "aaaa -", "aa aab", "a a a")
  expect broken_by_plan(sample_state(), "ann", 1, blocks).contains("a plot for each packet")
  expect broken_rule_from(
    add_plan(sample_state()),
    "ann",
    db => db.orders.put(1, order_for("ann", 2)),
  ).contains("a plot for each packet")
}

test "a plan's revision counts the changes to its map since its draw" {
  (count, rate, draw, blocks, right) = each(
    (4, 20_000, 1, "a-a aa-", 0),
    (4, 10_000, 1, "a-a aa-", 1),
    (2, 20_000, 1, "a-- a--", 1),
    (4, 20_000, 2, "aa aa", 0),
  )
  var order = order_for("ann", count)
  order.portions["apex"].plots[0].rate = rate
  revision = each(0, 1, 2)
  broken = broken_rule_from(add_plan(sample_state()), "ann", db => {
    changed = Plan { ..plan_of(draw, blocks), revision }
    if db.orders.get(1) != order { db.orders.put(1, order) }
    if db.plan(1) != changed { db.plans.put(1, changed) }
  })

  expect if revision == right { broken == "" } else { broken.contains("counts the changes") }
}

// ## Each lot's queue

test "an order only goes on a lot that has room for it" {
  expect broken_rule("bo", db => db.orders.put(2, order_for("bo", 3))).contains("has room")
  expect broken_rule("ann", db => db.orders.put(1, order_for("ann", 7))).contains("has room")
}

// Bo's order 2 is behind Ann's, and wants 150 g for each of its plots.
fn with_bo(count: Int) -> State {
  var state = sample_state()
  add_order(edit state, 2, "bo", count)
  state
}

test "an order can't grow into the seed that a later one holds" {
  expect broken_rule_from(with_bo(1), "ann", db => db.orders.put(1, order_for("ann", 5))) == ""
  expect broken_rule_from(with_bo(2), "ann", db => db.orders.put(1, order_for("ann", 5)))
    .contains("no other short")
}

test "an order may shrink, even if that serves a short order at the cost of one behind it" {
  var state = with_bo(4)
  add_order(edit state, 3, "cy", 2)
  expect broken_rule_from(state, "ann", db => db.orders.put(1, order_for("ann", 2))) == ""
}

test "an order can't grow into the seed that a later one needs, even while that one is short" {
  expect broken_rule_from(with_bo(3), "ann", db => db.orders.put(1, order_for("ann", 5)))
    .contains("free for it")
  expect broken_rule_from(with_bo(3), "bo", db => db.orders.put(2, order_for("bo", 2))) == ""
}

test "a lot that's short or closed takes no new order" {
  var closed = sample_state()
  edit_a1(edit closed, lot => { lot.details.is_closed = true })
  expect broken_rule_from(
    each(with_bo(3), copy closed),
    "cy",
    db => db.orders.put(3, order_for("cy", 1)),
  ).contains("free for it")
  expect broken_rule_from(closed, "ann", db => db.orders.put(1, order_for("ann", 5))) == ""
}

// In these tests, an order's turn is its owner's name.
test "an order that's new to a lot goes to the back of its queue" {
  expect broken_rule("al", db => db.orders.put(2, order_for("al", 1))).contains("to the back")
}

test "a new order's turn comes after that of a ticked one too, which is served first anyway" {
  expect broken_rule_from(ticked_at(150), "bo", db => add_order(edit db, 2, "bo", 1)) == ""
  expect broken_rule_from(ticked_at(150), "al", db => add_order(edit db, 2, "al", 1))
    .contains("to the back")
}

test "an order keeps its turn for as long as it stays on a lot" {
  var jumped = order_for("bo", each(1, 2))
  jumped.portions["apex"].turn = each("al", "cy")
  expect broken_rule_from(with_bo(1), "bo", db => db.orders.put(2, jumped)).contains("its turn")
}
