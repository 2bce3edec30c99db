// Plot numbers at the scale.
import calls { Seen }
import tasks
import test_tabs { css }
import server/scenarios { wait }
import ./lots
import ./main { play }
import ./ordering { Item }
import ./orders { OrderPage }
import ./packing
import ./planning
import ./shortage
import ./station {
  add_lot, changes_in, draw, items_of, place, place_items, plot_numbers, plots, record_test,
  remove_plan, set_count, set_items, shown_draw, thin_plots, tick, tick_of, with_one_lot,
  with_three_blocks,
}

with scenarios

// Ticks off an order's first variety, from a screen that may be outdated.
fn tick_from(staff: scenarios.TestClient, screen: OrderPage) {
  (line, seen) = (screen.lines[0], Seen.of(screen.weights.batches[0]))
  staff.send(Server.packing.tick(1, line.variety_id, seen, seen_numbers: Seen.of(line.numbers)))
}

const refusal =
  "Those plot numbers have changed since you saw them. Label the packets with the new ones."

test "a tick is refused unless its screen showed the present numbers, and the technician is told"
    with test_tabs {
  play(() => {
    (tom, ann, apex, _) = with_one_lot(5_000)
    tab = tom.open_tab("/orders/{place(ann, apex, 4)}")
    unnumbered = tom.send(Server.orders.one(1))
    draw(ann, 1, 2)
    expect tick_from(tom, unnumbered) fails e and e.message == refusal
    expect tom.send(Server.packing.tick(1, apex, Seen.of(unnumbered.weights.batches[0]))) fails e
      and e.message == refusal
    wait(11m)
    expect tab.is_visible("The plot numbers have changed since you saw them")
    expect changes_in(tab) == ["Apex had no plot numbers, and now has."]
    tab.click("Use the new plot numbers")
    expect tab.texts(css(".plot-numbers")) == ["Plots 1001, 1002, 2001, 2002"]

    in_two_blocks = tom.send(Server.orders.one(1))
    draw(ann, 1, 4)
    expect tick_from(tom, in_two_blocks) fails e and e.message == refusal
    wait(10s)
    expect changes_in(tab) == ["Apex had plots 1001, 1002, 2001, 2002."]
    tab.click("Use the new plot numbers")
    expect tab.texts(css(".plot-numbers")) == ["Plots 1001, 2001, 3001, 4001"]
    wait(1s)
    tab.click("Apex is weighed")
    expect tick_of(tom, 1) is :weighed
  })
}

test "a tick on its way is refused if the plan is removed meanwhile" with test_tabs {
  play(() => {
    (tom, ann, _, _) = with_three_blocks()
    tab = tom.open_tab("/orders/1")
    tab.set_network(:late_request(2s))
    tab.click("Apex is weighed")
    remove_plan(ann, 1)
    wait(10s)
    expect tick_of(tom, 1) is :unweighed
    expect tab.count(css(".changes li")) == 3 and tab.count(css(".plot-numbers")) == 0
  })
}

test "a tick is refused if two kinds of plot have swapped numbers, but not for the draw's alone" {
  play(() => {
    (tom, ann, apex, _) = with_one_lot(5_000)
    _ = place_items(ann, [Item { variety_id: apex, plots: [plots(1), thin_plots(1)] }])
    draw(ann, 1, 1)
    screen = tom.send(Server.orders.one(1))
    while plot_numbers(ann, 1)["Apex"] == screen.lines[0].numbers { draw(ann, 1, 1) }
    expect tick_from(tom, screen) fails e and e.message == refusal
    while plot_numbers(ann, 1)["Apex"] != screen.lines[0].numbers { draw(ann, 1, 1) }
    tick_from(tom, screen)
  })
}

test "another variety's late entry doesn't stop a tick" {
  play(() => {
    (tom, ann, variety_ids, _) = with_three_blocks()
    screen = tom.send(Server.orders.one(1))
    set_items(ann, 1, items_of(variety_ids, [3, 6, 0, 3]))
    tick_from(tom, screen)
  })
}

test "a new count is told of as both new weights and new numbers" with test_tabs {
  play(() => {
    (tom, ann, apex, _) = with_one_lot(5_000)
    draw(ann, place(ann, apex, 1), 1)
    tab = tom.open_tab("/orders/1")
    set_count(ann, 1, 2)
    wait(10s)
    expect changes_in(tab) == ["Apex was 1 × 150 g from lot A1.", "Apex had plot 1001."]
    tab.click("Use the new weights and plot numbers")
    expect tab.texts(css(".plot-numbers")) == ["Plots 1001, 1002"]
  })
}

test "when a tick races with a draw, just one of them is accepted" {
  play(() => {
    (tom, ann, apex, _) = with_one_lot(5_000)
    seen = Seen.of(tom.send(Server.orders.one(place(ann, apex, 4))).weights.batches[0])
    simulate(only: [], () => {
      replies = tasks.map_index(2, i => {
        if i == 0 {
          return ann.post_call(Server.planning.draw(1, Seen.of(none), 2))
        }

        tom.post_call(Server.packing.tick(1, apex, seen))
      })

      expect replies.count(reply => reply.status() == 200) == 1
      expect (shown_draw(ann, 1) is none) == (tick_of(tom, 1) is :weighed)
    })
  })
}

test "a moved variety keeps its numbers, and is ticked off once its old packets are emptied"
    with test_tabs {
  play(() => {
    (tom, ann, apex, a1) = with_one_lot(700)
    draw(ann, place(ann, apex, 4), 4)
    tick(tom, 1, apex)
    a2 = add_lot(tom, apex, "A2", 1_200)
    record_test(tom, a1, 60)
    ann.send(Server.shortage.move(1, apex, a2))

    tab = tom.open_tab("/orders/1")
    expect tab.texts(css(".plot-numbers")) == ["Plots 1001, 2001, 3001, 4001"]
    expect tom.send(Server.lots.one(a1)).free == 700
    expect tab.texts(css(".outdated strong")) == ["Empty these packets back into lot A1."]
    expect tick(tom, 1, apex) fails e and e.message.contains("back into lot A1")

    tab.click("I've emptied them")
    tab.click("Apex is weighed")
    expect tab.texts(css(".pack-bar")) == ["Mark as packed"] and tab.is_visible("Lot A2")
    expect tab.texts(css(".weight")) == ["4 × 150 g"] and shown_draw(ann, 1) == 1
  })
}
