// An order's screen follows each change, so the server can't tell that a technician weighed from
// what it showed before. The page has to warn them.
import test_tabs { BrowserTab, css }
import server/scenarios { TestClient, wait }
import ./main { play }
import ./ordering { Item }
import ./station {
  add_lot, add_variety, on_hand, order_of, plots, record_test, technician, with_one_lot,
}

with scenarios

// Ann's order 1 is for four plots of Apex from lot A1, and four of Blaze from lot B1.
fn with_two_varieties() -> (TestClient, TestClient, List<Text>, List<Text>) {
  (tom, ann, apex, a1) = with_one_lot(700)
  blaze = add_variety(tom, "Blaze")
  b1 = add_lot(tom, blaze, "B1", 1_000)
  items = [apex, blaze].map(variety_id => Item { variety_id, plots: [plots(4)] })
  _ = ann.send(Server.ordering.place(order_of(items)))
  (tom, ann, [apex, blaze], [a1, b1])
}

fn is_warned(tab: BrowserTab) -> Bool { tab.has_text(css("body"), "changed since") }

// Presses each button in turn, as someone would who stops only for a warning.
fn press_on(tab: BrowserTab, buttons: [Str]) {
  for button in buttons {
    if not is_warned(tab) { tab.click(button) }
  }
}

test "a technician is warned of a test, however long they weigh and wherever they look meanwhile"
    with test_tabs {
  play(() => {
    (tom, _, _, lot_ids) = with_two_varieties()
    tab = technician("tess").open_tab("/orders/1")
    is_at_labels = each(false, true)
    if is_at_labels { tab.click("Labels") }
    record_test(tom, lot_ids[0], 75)
    wait(if is_at_labels { 10s } else { 11m })
    if is_at_labels { tab.click("Back to the order") }

    press_on(tab, ["Blaze is weighed", "Apex is weighed", "Mark as packed", "Yes, it's packed"])
    expect on_hand(tom) == [700, 1_000] and is_warned(tab)
  })
}
