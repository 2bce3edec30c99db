// Changing an order that has a field plan.
import test_tabs { css }
import server/scenarios
import ./main { play }
import ./ordering { Item }
import ./orders
import ./station {
  add_lot, add_variety, draw, items_of, pick_variety, place, plot_numbers, plots, remove_plan,
  set_items, shown_draw, tick, type_plots, with_one_lot, with_three_blocks,
}

with scenarios

test "a late entry takes the numbers that were given up, and the others keep theirs" {
  play(() => {
    (_, ann, variety_ids, _) = with_three_blocks()
    drawn = plot_numbers(ann, 1)
    set_items(ann, 1, items_of(variety_ids, [3, 0, 6]))
    expect plot_numbers(ann, 1).values() == [copy drawn["Apex"], copy drawn["Comet"]]

    var items = items_of(variety_ids, [3, 0, 6, 6])
    set_items(ann, 1, items)
    with_dart = plot_numbers(ann, 1)
    expect with_dart["Apex"] == drawn["Apex"] and with_dart["Comet"] == drawn["Comet"]
    expect with_dart["Dart"] == [(drawn["Blaze"][0] + [1005, 2005, 3005]).sorted()]

    expect set_items(ann, 1, items_of(variety_ids, [3, 4, 6, 6]), note: "Blaze is back") fails e
      and e.message == "4 plots of Blaze can't be shared equally among 3 blocks."
    expect ann.send(Server.orders.one(1)).note == ""

    items[0].plots[0].rate = 10_000
    set_items(ann, 1, items.reversed())
    expect ann.send(Server.orders.one(1)).lines[2].packets?.first()?.grams == 75
    expect plot_numbers(ann, 1) == with_dart and shown_draw(ann, 1) == 1
  })
}

test "a change that would overfill a block is refused, but one may fill a full block's gaps" {
  play(() => {
    (tom, ann, apex, _) = with_one_lot(400_000)
    blaze = add_variety(tom, "Blaze")
    _ = add_lot(tom, blaze, "B1", 5_000)
    draw(ann, place(ann, apex, 999), 1)
    expect set_items(ann, 1, items_of([apex, blaze], [999, 1])) fails e
      and e.message == "That makes 1,000 plots in a block, which holds up to 999."

    set_items(ann, 1, [
      Item { variety_id: apex, plots: [plots(990), plots(8)] },
      Item { variety_id: blaze, plots: [plots(1)] },
    ])
    numbers = plot_numbers(ann, 1)
    expect (numbers["Apex"] + numbers["Blaze"]).flat_map(row => row).sorted()
      == List.filled_by(999, i => 1001 + i)
  })
}

test "once its plan is removed, an order's counts are free again" {
  play(() => {
    (tom, ann, variety_ids, _) = with_three_blocks()
    remove_plan(ann, 1)
    tick(tom, 1, variety_ids[0])
    set_items(ann, 1, items_of(variety_ids, [4, 5, 7]))
    expect shown_draw(ann, 1) is none
  })
}

test "the form warns of counts that don't divide, or overfill a block, before it's sent"
    with test_tabs {
  play(() => {
    (_, ann, _, _) = with_three_blocks()
    tab = ann.open_tab("/orders/1/change")
    expect tab.has_text(css(".plan-notice"), "This order has a field plan of 3 blocks.")
    pick_variety(tab, "Dart")
    type_plots(tab, "Dart", ["2", "1.5", "4"])
    expect tab.texts(css(".plan-notice")) == [
      "This doesn't fit the field plan. 4 plots of Dart can't be shared equally among 3 blocks.",
    ]

    for name in ["Apex", "Blaze", "Dart"] { type_plots(tab, name, ["0.1", "0.1", "999"]) }
    expect tab.has_text(css(".plan-notice"), "That makes 1,001 plots in a block")
    type_plots(tab, "Dart", ["0.1", "0.1", "993"])
    expect tab.count(css(".plan-notice .alert")) == 0
    tab.click("Save the changes")
    expect tab.address() == "/orders/1" and tab.is_visible("Draw 1, revision 1 · 3 blocks")

    remove_plan(ann, 1)
    tab.click("Change")
    expect tab.count(css(".plan-notice")) == 0
  })
}
