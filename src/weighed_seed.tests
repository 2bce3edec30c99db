// Seed that has been weighed out stays with its order.
import test_tabs { css }
import server/scenarios
import ./main { play }
import ./station { cancel, place, record_test, stages, tick, with_one_lot }

with scenarios

test "an order that's ticked off keeps its seed when an earlier one is canceled" with test_tabs {
  play(() => {
    (tom, ann, apex, a1) = with_one_lot(1_500)
    _ = (place(ann, apex, 2), place(ann, apex, 6), place(ann, apex, 2))
    record_test(tom, a1, 60)
    tick(tom, 3, apex)
    expect stages(ann) == [:ready, :short, :ready]

    cancel(ann, 1)
    expect stages(ann) == [:canceled, :short, :ready]
    expect ann.open_tab("/orders/2")
      .has_text(css(".shortage"), "These packets need 1,200 g, and lot A1 has 1,100 g left")

    tom.open_tab("/orders/3").click("Apex is weighed")
    expect stages(ann) == [:canceled, :ready, :short]
  })
}

test "an order that's ticked off is served first, even once its tick is outdated" with test_tabs {
  play(() => {
    (tom, ann, apex, a1) = with_one_lot(1_500)
    _ = (place(ann, apex, 6, "Shade"), place(ann, apex, 4, "Wear"))
    tick(tom, 2, apex)
    tab = tom.open_tab("/lots/{a1}")
    tab.click("Enter a test")
    tab.type("Germination (%)", "60")
    expect tab.texts(css(".preview li"))
      == ["No. 2, Wear 600 g → 800 g", "No. 1, Shade Won't fit 900 g → 1,200 g"]

    tab.click("Save the test")
    expect tab.texts(css(".waiting li"))
      == ["No. 2, Wear 800 g", "No. 1, Shade No longer fits 1,200 g"]
    tab.visit("/orders/2")
    expect tab.has_text(css(".outdated"), "Weigh these again.")
    tab.visit("/orders/1")
    expect tab.has_text(css(".shortage"), "These packets need 1,200 g, and lot A1 has 700 g left")
  })
}
