// The people, seed and steps that the tests share. Each step is taken as if from a screen that's up
// to date.
import calls { Edit, Seen }
import csv
import test_tabs { BrowserTab, css }
import time
import server/scenarios { TestClient }
import ../share/packets { Percent, Plots }
import ./lots
import ./ordering { Item, Request }
import ./orders { PlanOutline, Stage }
import ./packing
import ./people { invited }
import ./plan { Kind, Numbers, Plan }
import ./planning
import ./seed { LotDetails }
import ./sheet { Tick }
import ./shortage
import ./stock
import ./varieties { VarietyDetails }

// ## Stations to start from

// Returns Tom, Ann, and the ids of the variety Apex and of its one lot, A1, which tests at 80%.
pub fn with_one_lot(grams: Int) -> (TestClient, TestClient, Text, Text) {
  tom = technician()
  apex = add_variety(tom, "Apex")
  a1 = add_lot(tom, apex, "A1", grams)
  (tom, researcher(), apex, a1)
}

// Returns Tom, Ann, and the ids of Apex, Blaze, Comet and Dart, and of their lots of 5,000 g.
pub fn with_four_lots() -> (TestClient, TestClient, List<Text>, List<Text>) {
  tom = technician()
  variety_ids = ["Apex", "Blaze", "Comet", "Dart"].map(name => add_variety(tom, name))
  lot_ids = List.filled_by(4, i => add_lot(tom, variety_ids[i], "{"ABCD"[i..i + 1]}1", 5_000))
  (tom, researcher(), variety_ids, lot_ids)
}

// Ann's order 1 is for 4 plots of Apex from lot A1, and 4 of Blaze from lot B1, which has 1,000 g.
// Returns Tom, Ann, and the ids of those varieties and of their lots.
pub fn with_apex_and_blaze(a1_grams: Int) -> (TestClient, TestClient, List<Text>, List<Text>) {
  (tom, ann, apex, a1) = with_one_lot(a1_grams)
  blaze = add_variety(tom, "Blaze")
  b1 = add_lot(tom, blaze, "B1", 1_000)
  _ = place_items(ann, items_of([apex, blaze], [4, 4]))
  (tom, ann, [apex, blaze], [a1, b1])
}

// Order 1 was ticked off from A1 at 4 × 150 g, and has moved to A2, where order 2 came first.
// Returns Tom, Ann, and the ids of Apex, A1 and A2.
pub fn with_moved_tick() -> (TestClient, TestClient, Text, Text, Text) {
  (tom, ann, apex, a1) = with_one_lot(700)
  tick(tom, place(ann, apex, 4), apex)
  a2 = add_lot(tom, apex, "A2", 1_200)
  _ = place(ann, apex, 4)
  record_test(tom, a1, 60)
  ann.send(Server.shortage.move(1, apex, a2))
  (tom, ann, apex, a1, a2)
}

// Ann's order 1 is for 3 plots of Apex, 3 of Blaze and 6 of Comet, and is drawn in 3 blocks.
pub fn with_three_blocks() -> (TestClient, TestClient, List<Text>, List<Text>) {
  (tom, ann, variety_ids, lot_ids) = with_four_lots()
  draw(ann, place_items(ann, items_of(variety_ids, [3, 3, 6])), 3)
  (tom, ann, variety_ids, lot_ids)
}

// The same, but for 2 plots of each of those, in 2 blocks.
pub fn with_two_blocks() -> (TestClient, TestClient, List<Text>, List<Text>) {
  (tom, ann, variety_ids, lot_ids) = with_four_lots()
  draw(ann, place_items(ann, items_of(variety_ids, [2, 2, 2])), 2)
  (tom, ann, variety_ids, lot_ids)
}

// ## People and seed

pub fn technician(name: Str = "tom") -> TestClient { invited(name, :technician).0 }
pub fn researcher(name: Str = "ann") -> TestClient { invited(name).0 }

// Every scene starts on March 1, 2027.
pub fn day(text: Str) -> time.Date { time.Date.parse(text) else panic("not a date") }

pub fn add_variety(staff: TestClient, name: Str, species: Str = "Tall fescue") -> Text {
  staff.send(Server.varieties.add(VarietyDetails { name, species }))
}

pub fn rename_apex(staff: TestClient, variety_id: Str, name: Str) {
  was = VarietyDetails { name: "Apex", species: "Tall fescue" }
  _ = staff.send(Server.varieties.update(variety_id, Edit.of(was, VarietyDetails { ..was, name })))
}

// The lot has 500 seeds to the gram.
pub fn add_lot(
  staff: TestClient,
  variety_id: Str,
  code: Str,
  grams: Int,
  germination: Percent = 80,
  harvest_year: Int = 2025,
) -> Text {
  details = LotDetails { code, harvest_year, seeds_per_gram: 500 }
  staff.send(Server.stock.receive(variety_id, details, grams, germination, day("2027-01-15")))
}

pub fn edit_lot(staff: TestClient, lot_id: Str, make_edit: fn(edit LotDetails)) {
  was = staff.send(Server.lots.one(lot_id)).details
  var details = copy was
  make_edit(edit details)
  _ = staff.send(Server.stock.update(lot_id, Edit.of(was, details)))
}

pub fn close_lot(staff: TestClient, lot_id: Str) {
  edit_lot(staff, lot_id, details => { details.is_closed = true })
}

pub fn record_test(staff: TestClient, lot_id: Str, germination: Percent, on: Str = "2027-03-01") {
  staff.send(Server.stock.record_test(lot_id, germination, day(on)))
}

// `seen` is the weight that the screen showed, if that may not be today's.
pub fn reweigh(staff: TestClient, lot_id: Str, grams: Int, seen: Int? = none) {
  shown = seen else staff.send(Server.lots.one(lot_id)).grams
  staff.send(Server.stock.reweigh(lot_id, Seen.of(shown), grams, ""))
}

// The weight of each lot, in the order of their codes.
pub fn on_hand(client: TestClient) -> List<Int> {
  client.send(Server.lots.list()).map(lot => lot.grams)
}

// What each lot has free for new orders, in the same order.
pub fn free_grams(client: TestClient) -> List<Int> {
  client.send(Server.lots.list()).map(lot => lot.free)
}

// The numbers of a lot's open orders, in the order that they're served.
pub fn queue_of(staff: TestClient, lot_id: Str) -> List<Int> {
  staff.send(Server.lots.one(lot_id)).waiting.filter_map(it => it.name?.number)
}

// ## Orders

// Each of these wants 60,000 live seeds, which is 150 g at 80%, 160 g at 75% and 200 g at 60%.
pub fn plots(count: Int) -> Plots { Plots { length: 2, width: 1.5, count, rate: 20_000 } }

// These want half as many, which is 75 g at 80%.
pub fn thin_plots(count: Int) -> Plots { Plots { ..plots(count), rate: 10_000 } }

// An item for each count, of the variety at the same index, unless the count is 0.
pub fn items_of(variety_ids: [Text], counts: [Int]) -> List<Item> {
  var items = List<Item>()
  for i, count in counts {
    if count > 0 {
      items.push(Item { variety_id: variety_ids[i], plots: [plots(count)] })
    }
  }

  items
}

pub fn order_of(items: List<Item>, trial: Str = "Shade trial") -> Request {
  Request { trial_name: trial, sow_on: day("2027-04-12"), items }
}

// Orders one variety, and returns the order's number.
pub fn place(client: TestClient, variety_id: Str, count: Int, trial: Str = "Shade trial") -> Int {
  client.send(Server.ordering.place(order_of([Item { variety_id, plots: [plots(count)] }], trial)))
}

pub fn place_items(client: TestClient, items: List<Item>) -> Int {
  client.send(Server.ordering.place(order_of(items)))
}

// Changes how many plots an order's first variety is for.
pub fn set_count(owner: TestClient, number: Int, count: Int) {
  saved = owner.send(Server.ordering.editable(number))
  var changed = copy saved
  changed.items[0].plots = [plots(count)]
  _ = owner.send(Server.ordering.change(number, Edit.of(saved, changed)))
}

pub fn set_items(owner: TestClient, number: Int, items: List<Item>, note: Str = "") {
  saved = owner.send(Server.ordering.editable(number))
  _ = owner.send(Server.ordering.change(number, Edit.of(saved, Request { ..saved, items, note })))
}

pub fn cancel(client: TestClient, number: Int) {
  client.send(Server.ordering.cancel(Seen.of(client.send(Server.orders.one(number)).summary), ""))
}

pub fn stages(client: TestClient) -> List<Stage> {
  client.send(Server.orders.list()).map(order => order.stage)
}

// ## At the scale

pub fn tick(staff: TestClient, number: Int, variety_id: Str) {
  line = staff.send(Server.orders.one(number)).lines.first_where(it => it.variety_id == variety_id)
    else panic("that variety isn't in the order")
  batch = line.batch() else panic("that variety has no weights")
  staff.send(
    Server.packing.tick(number, variety_id, Seen.of(batch), seen_numbers: Seen.of(line.numbers))
  )
}

pub fn tick_all(staff: TestClient, number: Int) {
  for line in staff.send(Server.orders.one(number)).lines { tick(staff, number, line.variety_id) }
}

// The tick of an order's first variety.
pub fn tick_of(client: TestClient, number: Int) -> Tick {
  client.send(Server.orders.one(number)).lines[0].tick
}

pub fn pack(staff: TestClient, number: Int) {
  staff.send(Server.packing.pack(Seen.of(staff.send(Server.orders.one(number)).weights)))
}

pub fn weigh_and_pack(staff: TestClient, number: Int) {
  tick_all(staff, number)
  pack(staff, number)
}

// ## Field plans

pub fn draw(owner: TestClient, number: Int, block_count: Int) {
  owner.send(Server.planning.draw(number, Seen.of(shown_draw(owner, number)), block_count))
}

pub fn remove_plan(owner: TestClient, number: Int) {
  owner.send(Server.planning.remove(number, Seen.of(shown_draw(owner, number) else 0)))
}

pub fn swap(owner: TestClient, number: Int, first: Int, second: Int) -> Bool {
  owner.send(Server.planning.swap(number, Seen.of(outline(owner, number)), first, second))
}

pub fn outline(client: TestClient, number: Int) -> PlanOutline {
  client.send(Server.orders.one(number)).plan else panic("that order has no plan")
}

pub fn shown_draw(client: TestClient, number: Int) -> Int? {
  client.send(Server.orders.one(number)).plan?.draw
}

pub fn revision(client: TestClient, number: Int) -> Int? {
  client.send(Server.orders.one(number)).plan?.revision
}

// Each variety's plot numbers, by its name.
pub fn plot_numbers(client: TestClient, number: Int) -> Map<Text, Numbers> {
  Map.of(client.send(Server.orders.one(number)).lines, line => (line.variety, line.numbers))
}

// The plots that order 1's varieties have in a block, as its screen lists them.
pub fn plots_in(owner: TestClient, block: Int) -> List<Int> {
  plot_numbers(owner, 1).values().map(rows => rows[0][block - 1])
}

// Those of Apex, Blaze and Comet in block 1.
pub fn first_plots(owner: TestClient) -> (Int, Int, Int) {
  [a, b, c] = plots_in(owner, 1) else panic("the order has three varieties")
  (a, b, c)
}

pub const book_path = "/orders/1/field-book.csv"

// The rows of order 1's field book, after its header.
pub fn book(client: TestClient) -> List<List<Text>> {
  reply = client.get(book_path)
  text = reply.body.strip_prefix("\u{feff}") else panic("Excel needs that mark")
  expect reply.status() == 200
    and text.starts_with(
      "draw,plot,block,variety,length_m,width_m,live_seeds_per_m2,lot,germination,grams\r\n"
    )

  csv.rows(text, ',')[1..]
}

pub fn book_row(client: TestClient, plot: Int) -> Text? {
  book(client).first_where(cells => cells[1] == "{plot}")?.join(",")
}

const lettered_ids: List<Text> = ["apex", "blaze", "comet", "dart"]

// A plan as it's saved. Each block is a word, with the first letter of each plot's variety, and a
// dash for a gap.
pub fn plan_of(draw: Int, blocks: Str) -> Plan {
  Plan {
    draw,
    blocks: blocks.words().list().map(letters => letters.bytes.map(letter => {
      lettered_ids.first_where(id => id[0] == letter).map(variety_id => Kind { variety_id, row: 0 })
    })),
  }
}

// ## In a tab

pub fn pick_variety(tab: BrowserTab, name: Str) {
  tab.type("Add a variety", name)
  tab.press("enter")
}

// Types a row's length, width, count and rate into the order form. Rows are counted from 1.
pub fn type_plots(tab: BrowserTab, variety: Str, texts: [Str], row: Int = 1) {
  fields = "[aria-label='{variety}'] .plot-row:nth-of-type({row})"
  for i, text in texts { tab.type(css("{fields} > :nth-child({i + 1}) input"), text) }
}

pub fn figures(tab: BrowserTab) -> List<Text> { tab.texts(css(".stats dd")) }

pub fn rows(tab: BrowserTab) -> List<Text> { tab.texts(css("tbody tr")) }

pub fn is_warned(tab: BrowserTab) -> Bool { tab.has_text(css("body"), "changed since") }

// What a technician's warning says has changed.
pub fn changes_in(tab: BrowserTab) -> List<Text> { tab.texts(css(".changes li")) }
