// An order's screen follows each change, so the server can't tell that a technician weighed from
// what it showed before. The page has to warn them.
import calls { Edit, Seen }
import random
import test_tabs { BrowserTab, css }
import server/scenarios { TestClient, wait }
import ../share/packets { Percent }
import ./account { sign_in_by_form }
import ./main { play }
import ./order { Batch }
import ./ordering { Item }
import ./orders
import ./plan { Numbers }
import ./planning
import ./shortage
import ./station {
  add_lot, add_variety, on_hand, order_of, plots, place, plot_numbers, record_test, set_count, swap,
  technician, with_one_lot, with_two_blocks,
}

with scenarios

// Ann's order 1 is for four plots of Apex from lot A1, and four of Blaze from lot B1.
fn with_two_varieties() -> (TestClient, TestClient, List<Text>, List<Text>) {
  (tom, ann, apex, a1) = with_one_lot(700)
  blaze = add_variety(tom, "Blaze")
  b1 = add_lot(tom, blaze, "B1", 1_000)
  items = [apex, blaze].map(variety_id => Item { variety_id, plots: [plots(4)] })
  _ = ann.send(Server.ordering.place(order_of(items)))
  (tom, ann, [apex, blaze], [a1, b1])
}

fn is_warned(tab: BrowserTab) -> Bool { tab.has_text(css("body"), "changed since") }

// Presses each button in turn, as someone would who stops only for a warning.
fn press_on(tab: BrowserTab, buttons: [Str]) {
  for button in buttons {
    if not is_warned(tab) { tab.click(button) }
  }
}

test "a technician is warned of a test, however long they weigh and wherever they look meanwhile"
    with test_tabs {
  play(() => {
    (tom, _, _, lot_ids) = with_two_varieties()
    tab = technician("tess").open_tab("/orders/1")
    is_at_labels = each(false, true)
    if is_at_labels { tab.click("Labels") }
    record_test(tom, lot_ids[0], 75)
    wait(if is_at_labels { 10s } else { 11m })
    if is_at_labels { tab.click("Back to the order") }

    press_on(tab, ["Blaze is weighed", "Apex is weighed", "Mark as packed", "Yes, it's packed"])
    expect on_hand(tom) == [700, 1_000] and is_warned(tab)
  })
}

test "the warning says what each variety was, and stays until it's answered" with test_tabs {
  play(() => {
    (tom, ann, variety_ids, lot_ids) = with_two_varieties()
    cedar = add_variety(tom, "Cedar")
    _ = add_lot(tom, cedar, "C1", 1_000)
    (tab, anns) = (tom.open_tab("/orders/1"), ann.open_tab("/orders/1"))
    record_test(tom, lot_ids[0], 75)
    items = [variety_ids[0], cedar].map(variety_id => Item { variety_id, plots: [plots(4)] })
    saved = ann.send(Server.ordering.editable(1))
    _ = ann.send(Server.ordering.change(1, Edit.of(saved, order_of(items))))
    wait(1h)
    tab.press("enter")
    expect tab.texts(css(".changes li"))
      == ["Apex was 4 × 150 g from lot A1.", "Blaze has been taken out.", "Cedar has been added."]
    expect not is_warned(anns)

    tab.click("Use the new weights")
    wait(1s)
    press_on(tab, ["Apex is weighed", "Cedar is weighed", "Mark as packed", "Yes, it's packed"])
    expect on_hand(tom) == [60, 1_000, 400]
  })
}

// ## In other tabs, and after a reload

fn changes_in(tab: BrowserTab) -> List<Text> { tab.texts(css(".changes li")) }

test "numbers that were seen only on the labels or the map count, in any tab" with test_tabs {
  play(() => {
    (tom, ann, _, _) = with_two_blocks()
    paper = tom.open_tab("/orders/1/{each("labels", "map")}")
    numbers = plot_numbers(ann, 1)
    (apex, blaze) = (numbers["Apex"][0], numbers["Blaze"][0])
    is_same_tab = each(true, false)
    if not is_same_tab { paper.close() }
    expect swap(ann, 1, apex[0], blaze[0])
    wait(10s)
    if is_same_tab { paper.click("Back to the order") }

    tab = if is_same_tab { paper } else { tom.open_tab("/orders/1") }
    expect changes_in(tab)
      == ["Apex had plots {apex[0]}, {apex[1]}.", "Blaze had plots {blaze[0]}, {blaze[1]}."]
    tab.click("Use the new plot numbers")
    wait(1s)
    tab.click("Apex is weighed")
    expect tom.send(Server.orders.one(1)).lines[0].tick is :weighed
  })
}

test "a swap that the labels showed is told of, even once it's swapped back" with test_tabs {
  play(() => {
    (tom, ann, _, _) = with_two_blocks()
    numbers = plot_numbers(ann, 1)
    (apex, blaze) = (numbers["Apex"][0], numbers["Blaze"][0])
    tab = tom.open_tab("/orders/1")
    tab.click("Labels")
    for _ in 0..2 {
      expect swap(ann, 1, apex[0], blaze[0])
      wait(10s)
    }

    tab.click("Back to the order")
    expect changes_in(tab)
      == ["Apex had plots {blaze[0]}, {apex[1]}.", "Blaze had plots {apex[0]}, {blaze[1]}."]
  })
}

test "a warning outlasts a reload until it's answered, in one tab for all" with test_tabs {
  play(() => {
    (tom, ann, apex, a1) = with_one_lot(5_000)
    (tess, address) = (technician("tess"), "/orders/{place(ann, apex, 4)}")
    (tab, anns) = (tess.open_tab(address), ann.open_tab(address))
    record_test(tom, a1, 60)
    wait(10s)
    for open in [tab, anns] { open.reload() }
    other = tess.open_tab(address)
    for open in [tab, other] {
      expect changes_in(open) == ["Apex was 4 × 150 g from lot A1."]
    }

    expect not is_warned(anns) and not is_warned(tess.open_tab(address, browser: "phone"))

    tab.click("Use the new weights")
    wait(1s)
    tab.reload()
    expect tab.texts(css(".weight")) == ["4 × 200 g"]
      and not is_warned(tab)
      and not is_warned(other)
  })
}

test "what a technician saw is forgotten when they sign out" with test_tabs {
  play(() => {
    (tom, ann, apex, a1) = with_one_lot(5_000)
    _ = technician("tim")
    tab = technician("tess").open_tab("/orders/{place(ann, apex, 4)}")
    record_test(tom, a1, 60)
    tab.visit("/lots")
    tab.click("Sign out")
    sign_in_by_form(tab, each("tim", "tess"), "a-password")
    tab.visit("/orders/1")
    expect tab.texts(css(".weight")) == ["4 × 200 g"] and not is_warned(tab)
  })
}

test "the labels show no weights, so only a change to their plots is told of" with test_tabs {
  play(() => {
    (tom, ann, apex, a1) = with_one_lot(5_000)
    tab = tom.open_tab("/orders/{place(ann, apex, 4)}/labels")
    record_test(tom, a1, 60)
    is_changed = each(false, true)
    if is_changed { set_count(ann, 1, 5) }
    wait(10s)
    tab.click("Back to the order")
    expect changes_in(tab)
      == if is_changed {
        ["Apex was for 4 plots of 2 × 1.5 m at 20,000 live seeds/m²."]
      } else {
        []
      }
  })
}

// ## Whatever happens while they weigh

const names: List<Text> = ["Apex", "Blaze"]
const germinations: List<Percent> = [60, 75, 80]

// `known` is what Tess weighs from: the weights and numbers that she first saw, or saw after her
// last warning.
type Bench {
  tom: TestClient,
  ann: TestClient,
  variety_ids: List<Text>,
  lot_ids: List<Text>,
  tab: BrowserTab,
  known: Map<Text, (Batch?, Numbers)>,
}

fn packets_today(tom: TestClient) -> Map<Text, (Batch?, Numbers)> {
  Map.of(tom.send(Server.orders.one(1)).lines, line => (line.variety, (line.batch(), line.numbers)))
}

fn Bench.new() -> Bench {
  (tom, ann, variety_ids, lot_ids) = with_two_varieties()
  _ = add_lot(tom, variety_ids[0], "A2", 2_000, germination: 75, harvest_year: 2026)
  tab = technician("tess").open_tab("/orders/1")
  Bench { known: packets_today(tom), tom, ann, variety_ids, lot_ids, tab }
}

// Someone else tests a lot, changes the order, moves it or draws a plan, which may be refused.
fn Bench.disturb(self, edit rng: random.Rng) {
  match rng.below(6) {
    0 => {
      saved = @ann.send(Server.ordering.editable(1))
      items = @variety_ids[..1 + rng.below(2)].map(variety_id => Item {
        variety_id,
        plots: [plots(3 + rng.below(2))],
      })

      _ = @ann.post_call(Server.ordering.change(1, Edit.of(saved, order_of(items))))
    }
    1 => {
      offer = @ann.send(Server.orders.one(1)).lines[0].shortage?.other_lot else return
      @ann.send(Server.shortage.move(1, @variety_ids[0], offer.lot_id))
    }
    2 => {
      _ = @ann.post_call(
        Server.planning.draw(1, Seen.of(station.shown_draw(@ann, 1)), 1 + rng.below(2))
      )
    }
    else => record_test(@tom, @lot_ids[rng.below(2)], germinations[rng.below(3)])
  }

  wait(10s)
}

// Tess reads any warning, which she should only get if something has changed.
fn Bench.heed(edit self) {
  if not is_warned(@tab) { return }
  today = packets_today(@tom)
  expect today != @known
  @known = today
  if @tab.is_visible("Dismiss") {
    @tab.click("Dismiss")
  } else {
    @tab.click(css(".changes + footer button"))
  }

  wait(1s)
}

// Presses a button, if she's offered it.
fn Bench.press(self, button: Str) -> Bool {
  if is_warned(@tab) or not @tab.is_visible(button) or @tab.is_disabled(button) { return false }
  @tab.click(button)
  wait(1s)
  true
}

fn Bench.tick(self, name: Str) {
  if not @press("{name} is weighed") { return }
  line = @tom.send(Server.orders.one(1)).lines.first_where(it => it.variety == name) else return
  if line.tick is :weighed {
    expect @known.get(name) == some((line.batch(), line.numbers))
  }
}

test "a technician ticks and packs only at weights and numbers that they saw first or were warned of" (
  seed: u32,
) with test_tabs {
  set_time_limit(10m)
  play(() => {
    var bench = Bench(), rng = random.new(seed)
    for _ in 0..8 {
      match rng.below(6) {
        0..=1 => bench.disturb(edit rng)
        2 => wait(11m)
        3 => {
          bench.tab.click("Labels")
          bench.disturb(edit rng)
          bench.tab.click("Back to the order")
        }
        else => bench.tick(names[rng.below(2)])
      }

      bench.heed()
    }

    for line in bench.tom.send(Server.orders.one(1)).lines {
      if line.tick is not :weighed { bench.tick(line.variety) }
    }

    is_pressed = bench.press("Mark as packed") and bench.press("Yes, it's packed")
    is_packed = bench.tom.send(Server.orders.one(1)).summary.stage is :packed
    if is_pressed {
      expect is_packed == (packets_today(bench.tom) == bench.known)
    }
  })
}
