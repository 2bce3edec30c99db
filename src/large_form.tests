// A large order's form draws only some of its fields. test/largest_form.py times it.
import test_tabs { BrowserTab, css }
import server/scenarios { TestClient, wait }
import ./main { play }
import ./ordering { Item }
import ./orders
import ./station {
  add_lot, add_variety, items_of, pick_variety, place_items, plots, researcher, reweigh, set_count,
  technician, type_plots,
}

with scenarios

// Returns Tom, Ann, an item with 20 rows of one plot for each of V0 to V10, and their lots' ids.
fn with_eleven_varieties() -> (TestClient, TestClient, List<Item>, List<Text>) {
  (tom, ann) = (technician(), researcher())
  items = List.filled_by(11, i => Item {
    variety_id: add_variety(tom, "V{i}"),
    plots: List.filled(20, plots(1)),
  })

  lot_ids = List.filled_by(11, i => add_lot(tom, items[i].variety_id, "L{i}", 5_000))
  (tom, ann, items, lot_ids)
}

// Ann's order 1 is for V0 to V9, and she has opened its form.
fn with_200_rows() -> (TestClient, BrowserTab) {
  (_, ann, items, _) = with_eleven_varieties()
  _ = place_items(ann, items[..10])
  tab = ann.open_tab("/orders/1/change")
  (ann, tab)
}

fn unfolded(tab: BrowserTab) -> List<Int> {
  List.filled_by(11, i => Int(i)).filter(i => tab.count(css("[aria-label='V{i}'] input")) > 0)
}

fn show_plots(tab: BrowserTab, i: Int) {
  tab.click("Show the plots of V{i}")
  wait(1s)
}

test "past 200 rows the form folds all but five varieties, and saves what's folded away"
    with test_tabs {
  set_time_limit(2m)
  play(() => {
    (ann, tab) = with_200_rows()
    expect unfolded(tab).size == 10
    pick_variety(tab, "V10")
    expect unfolded(tab) == [10]
    expect tab.texts(css("[aria-label='V0'] p"))
      == ["20 plots of 20 kinds", "3,000 g from lot L0 · 80% germination · 5,000 g available"]

    show_plots(tab, 0)
    type_plots(tab, "V0", ["2", "1.5", "1", "10000"], row: 20)
    for i in 1..=5 { show_plots(tab, i) }
    expect unfolded(tab) == [1, 2, 3, 4, 5]
    expect tab.has_text(css("[aria-label='V0']"), "2,925 g from lot L0")

    if each(false, true) { tab.reload() }
    tab.click("Save the changes")
    expect ann.send(Server.orders.one(1)).summary.grams == 11 * 3_000 - 75
  })
}

test "a folded variety says what it's for and that it's short, and at 200 rows all unfold"
    with test_tabs {
  set_time_limit(2m)
  play(() => {
    (tom, ann, items, lot_ids) = with_eleven_varieties()
    _ = place_items(ann, items[..10] + items_of([items[10].variety_id], [4]))
    reweigh(tom, lot_ids[10], 500)
    tab = ann.open_tab("/orders/1/change")
    expect unfolded(tab).is_empty()
    expect tab.texts(css("[aria-label='V10'] p")) == [
      "4 plots of 2 × 1.5 m at 20,000 live seeds/m²",
      "Stays on lot L10, which is short, with 500 g of the 600 g needed.",
    ]

    tab.click("Remove V10")
    expect tab.count(css(".plot-row")) == 200 and tab.count(css(".plot-row input")) == 800
  })
}

test "a mistake isn't folded away, nor is its variety as it's put right" with test_tabs {
  set_time_limit(2m)
  play(() => {
    (ann, tab) = with_200_rows()
    type_plots(tab, "V0", ["2", "1.5", "0"])
    pick_variety(tab, "V10")
    for i in 1..=5 { show_plots(tab, i) }
    tab.click("Save the changes")
    expect tab.has_text(css("[aria-label='V0']"), "Enter from 1 to 1,000 plots.")

    type_plots(tab, "V0", ["2", "1.5", "2", "10000"])
    tab.click("Save the changes")
    expect ann.send(Server.orders.one(1)).lines[0].packets?.first()?.grams == 75
  })
}

test "a folded variety that's changed elsewhere too is asked about on its own card" with test_tabs {
  set_time_limit(2m)
  play(() => {
    (ann, tab) = with_200_rows()
    type_plots(tab, "V0", ["2", "1.5", "2"])
    pick_variety(tab, "V10")
    for i in 1..=5 { show_plots(tab, i) }
    set_count(ann, 1, 3)
    wait(5s)
    tab.click("Save the changes")
    expect tab.has_text(css("[aria-label='V0']"), "This changed while you were editing.")

    tab.click("Keep mine")
    wait(1s)
    tab.click("Save the changes")
    expect ann.send(Server.orders.one(1)).summary.grams == 11 * 3_000 + 150
  })
}
