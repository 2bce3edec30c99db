// An order's screen follows each change, so the server can't tell that a technician weighed from
// what it showed before. The page has to warn them.
import calls { Edit, Seen }
import random
import test_tabs { BrowserTab, css }
import server/scenarios { TestClient, wait }
import ../share/packets { Percent, Plots }
import ./account { sign_in_by_form }
import ./main { play }
import ./order { Batch }
import ./ordering { Item }
import ./orders
import ./plan { Numbers }
import ./planning
import ./shortage
import ./station {
  add_lot, add_variety, changes_in, draw, is_warned, on_hand, order_of, place, plot_numbers, plots,
  record_test, set_count, shown_draw, swap, technician, tick_of, weigh_and_pack,
  with_apex_and_blaze, with_one_lot, with_two_blocks,
}

with scenarios

// Presses each button in turn, as someone would who stops only for a warning.
fn press_on(tab: BrowserTab, buttons: [Str]) {
  for button in buttons {
    if not is_warned(tab) { tab.click(button) }
  }
}

test "a technician is warned of a test, however long they weigh and wherever they look meanwhile"
    with test_tabs {
  play(() => {
    (tom, _, _, lot_ids) = with_apex_and_blaze(700)
    tab = technician("tess").open_tab("/orders/1")
    is_at_labels = each(false, true)
    if is_at_labels { tab.click("Labels") }
    record_test(tom, lot_ids[0], 75)
    wait(if is_at_labels { 10s } else { 11m })
    if is_at_labels { tab.click("Back to the order") }

    press_on(tab, ["Blaze is weighed", "Apex is weighed", "Mark as packed", "Yes, it's packed"])
    expect on_hand(tom) == [700, 1_000] and is_warned(tab)
  })
}

test "the warning says what each variety was, and stays until it's answered" with test_tabs {
  play(() => {
    (tom, ann, variety_ids, lot_ids) = with_apex_and_blaze(700)
    cedar = add_variety(tom, "Cedar")
    _ = add_lot(tom, cedar, "C1", 1_000)
    (tab, anns) = (tom.open_tab("/orders/1"), ann.open_tab("/orders/1"))
    record_test(tom, lot_ids[0], 75)
    items = [variety_ids[0], cedar].map(variety_id => Item { variety_id, plots: [plots(4)] })
    saved = ann.send(Server.ordering.editable(1))
    _ = ann.send(Server.ordering.change(1, Edit.of(saved, order_of(items))))
    wait(1h)
    tab.press("enter")
    expect changes_in(tab)
      == ["Apex was 4 × 150 g from lot A1.", "Blaze has been taken out.", "Cedar has been added."]
    expect not is_warned(anns)

    tab.click("Use the new weights")
    wait(1s)
    press_on(tab, ["Apex is weighed", "Cedar is weighed", "Mark as packed", "Yes, it's packed"])
    expect on_hand(tom) == [60, 1_000, 400]
  })
}

test "a new count is told of as both new weights and new numbers" with test_tabs {
  play(() => {
    (tom, ann, apex, _) = with_one_lot(5_000)
    draw(ann, place(ann, apex, 1), 1)
    tab = tom.open_tab("/orders/1")
    set_count(ann, 1, 2)
    wait(10s)
    expect changes_in(tab) == ["Apex was 1 × 150 g from lot A1.", "Apex had plot 1001."]
    tab.click("Use the new weights and plot numbers")
    expect tab.texts(css(".plot-numbers")) == ["Plots 1001, 1002"]
  })
}

test "each order has a warning of its own, and one that has been packed has none" with test_tabs {
  play(() => {
    (tom, ann, apex, a1) = with_one_lot(5_000)
    tab = technician("tess").open_tab("/")
    for count in [4, 2, 1] { tab.visit("/orders/{place(ann, apex, count)}") }
    record_test(tom, a1, 60)

    tab.visit("/orders/1")
    tab.click("Use the new weights")
    wait(1s)
    expect not is_warned(tab)
    tab.visit("/orders/2")
    expect changes_in(tab) == ["Apex was 2 × 150 g from lot A1."]

    weigh_and_pack(tom, 3)
    tab.visit("/orders/3")
    expect tab.texts(css(".weight")) == ["1 × 200 g"] and not is_warned(tab)
  })
}

test "a lot that was dead behind an unanswered warning is told of too" with test_tabs {
  play(() => {
    (tom, ann, apex, a1) = with_one_lot(5_000)
    tab = technician("tess").open_tab("/orders/{place(ann, apex, 4)}")
    expect tab.texts(css(".weight")) == ["4 × 150 g"]
    record_test(tom, a1, 0)
    wait(10s)
    expect tab.texts(css(".shortage strong")) == ["None of lot A1 sprouts."]

    record_test(tom, a1, 75)
    wait(10s)
    expect tab.texts(css(".weight")) == ["4 × 160 g"]
    expect changes_in(tab).sorted()
      == ["Apex had no weights, and now has.", "Apex was 4 × 150 g from lot A1."]
  })
}

// ## In other tabs, and after a reload

test "numbers that were seen only on the labels or the map count, in any tab" with test_tabs {
  play(() => {
    (tom, ann, _, _) = with_two_blocks()
    paper = tom.open_tab("/orders/1/{each("labels", "map")}")
    numbers = plot_numbers(ann, 1)
    (apex, blaze) = (numbers["Apex"][0], numbers["Blaze"][0])
    is_same_tab = each(true, false)
    if not is_same_tab { paper.close() }
    expect swap(ann, 1, apex[0], blaze[0])
    wait(10s)
    if is_same_tab { paper.click("Back to the order") }

    tab = if is_same_tab { paper } else { tom.open_tab("/orders/1") }
    expect changes_in(tab)
      == ["Apex had plots {apex[0]}, {apex[1]}.", "Blaze had plots {blaze[0]}, {blaze[1]}."]
    tab.click("Use the new plot numbers")
    wait(1s)
    tab.click("Apex is weighed")
    expect tick_of(tom, 1) is :weighed
  })
}

test "a swap that the labels showed is told of, even once it's swapped back" with test_tabs {
  play(() => {
    (tom, ann, _, _) = with_two_blocks()
    numbers = plot_numbers(ann, 1)
    (apex, blaze) = (numbers["Apex"][0], numbers["Blaze"][0])
    tab = tom.open_tab("/orders/1")
    tab.click("Labels")
    for _ in 0..2 {
      expect swap(ann, 1, apex[0], blaze[0])
      wait(10s)
    }

    tab.click("Back to the order")
    expect changes_in(tab)
      == ["Apex had plots {blaze[0]}, {apex[1]}.", "Blaze had plots {apex[0]}, {blaze[1]}."]
  })
}

test "a warning outlasts a reload until it's answered, in one tab for all" with test_tabs {
  play(() => {
    (tom, ann, apex, a1) = with_one_lot(5_000)
    (tess, address) = (technician("tess"), "/orders/{place(ann, apex, 4)}")
    (tab, anns) = (tess.open_tab(address), ann.open_tab(address))
    record_test(tom, a1, 60)
    wait(10s)
    for open in [tab, anns] { open.reload() }
    other = tess.open_tab(address)
    for open in [tab, other] {
      expect changes_in(open) == ["Apex was 4 × 150 g from lot A1."]
    }

    expect not is_warned(anns) and not is_warned(tess.open_tab(address, browser: "phone"))

    tab.click("Use the new weights")
    wait(1s)
    tab.reload()
    expect tab.texts(css(".weight")) == ["4 × 200 g"]
      and not is_warned(tab)
      and not is_warned(other)
  })
}

test "what a technician saw is forgotten when they sign out" with test_tabs {
  play(() => {
    (tom, ann, apex, a1) = with_one_lot(5_000)
    _ = technician("tim")
    tab = technician("tess").open_tab("/orders/{place(ann, apex, 4)}")
    record_test(tom, a1, 60)
    tab.visit("/lots")
    tab.click("Sign out")
    sign_in_by_form(tab, each("tim", "tess"), "a-password")
    tab.visit("/orders/1")
    expect tab.texts(css(".weight")) == ["4 × 200 g"] and not is_warned(tab)
  })
}

test "a technician is still warned in a browser that can't store what they saw" with test_tabs {
  play(() => {
    (tom, ann, apex, a1) = with_one_lot(5_000)
    _ = place(ann, apex, 4)
    tab = technician("tess").open_tab("/lots")
    tab.set_storage_full(true)
    tab.visit("/orders/1")
    record_test(tom, a1, 60)
    wait(10s)
    expect changes_in(tab) == ["Apex was 4 × 150 g from lot A1."]
    tab.click("Use the new weights")
    expect not is_warned(tab)
  })
}

test "the labels show no weights, so only a change to their plots is told of" with test_tabs {
  play(() => {
    (tom, ann, apex, a1) = with_one_lot(5_000)
    tab = tom.open_tab("/orders/{place(ann, apex, 4)}/labels")
    record_test(tom, a1, 60)
    is_changed = each(false, true)
    if is_changed { set_count(ann, 1, 5) }
    wait(10s)
    tab.click("Back to the order")
    expect changes_in(tab)
      == if is_changed {
        ["Apex was for 4 plots of 2 × 1.5 m at 20,000 live seeds/m²."]
      } else {
        []
      }
  })
}

// ## Whatever happens while they weigh

const names: List<Text> = ["Apex", "Blaze"]
const germinations: List<Percent> = [60, 75, 80]

type Screen = order | labels | map | lots

// Each variety's plots and their numbers, and its packets unless this is from the labels or the
// map.
data Figures { plots: Map<Text, (List<Plots>, Numbers)>, packets: Map<Text, Batch?>? }

// Tess works in `tab`, and may have left another open. `seen` is all that they've shown her since
// she last answered a warning.
type Bench {
  tom: TestClient,
  ann: TestClient,
  tess: TestClient,
  variety_ids: List<Text>,
  lot_ids: List<Text>,
  tab: BrowserTab,
  screen: Screen = :order,
  left_open: (BrowserTab, Screen)? = none,
  seen: List<Figures> = [],
}

fn Bench.new() -> Bench {
  (tom, ann, variety_ids, lot_ids) = with_apex_and_blaze(700)
  _ = add_lot(tom, variety_ids[0], "A2", 2_000, germination: 75, harvest_year: 2026)
  tess = technician("tess")
  var bench = Bench { tab: tess.open_tab("/orders/1"), tom, ann, tess, variety_ids, lot_ids }
  bench.look()
  bench
}

fn Bench.today(self) -> Figures {
  lines = @tom.send(Server.orders.one(1)).lines
  Figures {
    plots: Map.of(lines, line => (line.variety, (line.plots, line.numbers))),
    packets: Map.of(lines, line => (line.variety, line.batch())),
  }
}

fn Bench.look(edit self) {
  today = @today()
  for screen in [@screen, @left_open?.1 else :lots] {
    if screen is :lots or (screen is :map and shown_draw(@ann, 1) is none) { continue }
    @seen.push(if screen is :order { today } else { Figures { ..today, packets: none } })
  }
}

fn Bench.has_seen_others(self) -> Bool {
  today = @today()
  @seen.any(
    it => it.plots != today.plots or (it.packets is not none and it.packets != today.packets)
  )
}

table address_of(screen: Screen) -> Str {
  :order  => "/orders/1"
  :labels => "/orders/1/labels"
  :map    => "/orders/1/map"
  :lots   => "/lots"
}

// She follows a link if she has one, and otherwise loads the page afresh.
fn Bench.go(edit self, screen: Screen) {
  link = css("main a[href='{address_of(screen)}']")
  if @tab.is_visible(link) and not is_warned(@tab) {
    @tab.click(link)
  } else {
    @tab.visit(address_of(screen))
  }

  @screen = screen
  @look()
}

fn Bench.open_tab(edit self, screen: Screen) {
  if @left_open is some((tab, _)) { tab.close() }
  @left_open = (@tab, @screen)
  (@tab, @screen) = (@tess.open_tab(address_of(screen)), screen)
  @look()
}

// Someone else tests a lot, changes the order, moves it, draws a plan or swaps two plots, which
// may be refused.
fn Bench.disturb(edit self, edit rng: random.Rng) {
  match rng.below(7) {
    0 => {
      saved = @ann.send(Server.ordering.editable(1))
      items = @variety_ids[..1 + rng.below(2)].map(variety_id => Item {
        variety_id,
        plots: [plots(3 + rng.below(2))],
      })

      _ = @ann.post_call(Server.ordering.change(1, Edit.of(saved, order_of(items))))
    }
    1 => {
      offer = @ann.send(Server.orders.one(1)).lines[0].shortage?.other_lot else return
      @ann.send(Server.shortage.move(1, @variety_ids[0], offer.lot_id))
    }
    2 => {
      _ = @ann.post_call(Server.planning.draw(1, Seen.of(shown_draw(@ann, 1)), 1 + rng.below(2)))
    }
    3 => {
      plan = @ann.send(Server.orders.one(1)).plan else return
      _ = @ann.post_call(Server.planning.swap(1, Seen.of(plan), 1001, 1002 + rng.below(2)))
    }
    else => record_test(@tom, @lot_ids[rng.below(2)], germinations[rng.below(3)])
  }

  wait(10s)
  @look()
}

// Tess goes to the order and answers any warning, which she gets just if she has seen other
// figures.
fn Bench.heed(edit self) {
  if @screen is not :order { @go(:order) }
  expect is_warned(@tab) == @has_seen_others()
  if not is_warned(@tab) { return }
  @seen = [@today()]
  @tab.click(css(".changes + footer button"))
  wait(1s)
}

// Presses a button, if she's offered it.
fn Bench.press(self, button: Str) -> Bool {
  if is_warned(@tab) or not @tab.is_visible(button) or @tab.is_disabled(button) { return false }
  @tab.click(button)
  wait(1s)
  true
}

fn Bench.tick(edit self, name: Str) {
  @heed()
  if not @press("{name} is weighed") { return }
  line = @tom.send(Server.orders.one(1)).lines.first_where(it => it.variety == name) else return
  if line.tick is :weighed { expect not @has_seen_others() }
}

test "a technician is warned just when they've seen other figures, in whatever tab or screen" (
  seed: u32,
) with test_tabs {
  set_time_limit(10m)
  play(() => {
    var bench = Bench(), rng = random.new(seed)
    for _ in 0..12 {
      match rng.below(11) {
        0..=3 => bench.disturb(edit rng)
        4 => wait(11m)
        5..=6 => bench.go(Screen.all[rng.below(4)])
        7 => bench.open_tab(Screen.all[rng.below(4)])
        8 => bench.tab.reload()
        else => bench.tick(names[rng.below(2)])
      }
    }

    bench.heed()
    for line in bench.tom.send(Server.orders.one(1)).lines {
      if line.tick is not :weighed { bench.tick(line.variety) }
    }

    is_pressed = bench.press("Mark as packed") and bench.press("Yes, it's packed")
    is_packed = bench.tom.send(Server.orders.one(1)).summary.stage is :packed
    if is_pressed { expect is_packed and not bench.has_seen_others() }
  })
}
