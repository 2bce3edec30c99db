import test_tabs { css }
import server/scenarios { wait }
import ./lots
import ./main { play }
import ./station {
  add_lot, add_variety, figures, record_test, researcher, reweigh, rows, technician,
}

with scenarios

test "a technician enters a lot, and a researcher sees it" with test_tabs {
  play(() => {
    tom = technician()
    _ = add_variety(tom, "Apex")
    tab = tom.open_tab("/lots")
    tab.click("Add a lot")
    tab.type("Variety", "Apex")
    tab.type("Lot code", "TF-26-1")
    tab.type("Harvest year", "2026")
    tab.type("Weight (g)", "2500")
    tab.type("Seeds per gram", "480")
    tab.type("Germination (%)", "101")
    tab.click("Add the lot")
    expect tab.is_visible("Enter a percentage from 0 to 100.")

    tab.type("Germination (%)", "87.5")
    tab.type("Tested on", "2027-03-02")
    tab.click("Add the lot")
    expect tab.is_visible("A test can't be dated in the future.")

    tab.type("Tested on", "2027-02-10")
    tab.click("Add the lot")
    anns = researcher().open_tab("/lots")
    expect rows(anns) == ["TF-26-1 Apex Tall fescue 480 87.5% Feb 10, 2027 2,500 g 2,500 g"]
    expect not anns.is_visible("Add a lot")
  })
}

test "a lot needs a technician, a variety, a code of its own and a harvest that has been" {
  play(() => {
    tom = technician()
    apex = add_variety(tom, "Apex")
    _ = add_lot(tom, apex, "A1", 100)
    expect add_lot(researcher(), apex, "A2", 100) fails e and e.kind is :forbidden
    expect add_lot(tom, "unknown", "A2", 100) fails e and e.message == "There's no such variety."
    expect add_lot(tom, apex, "a1", 100) fails e and e.message == "There's already a lot A1."
    expect add_lot(tom, apex, "A2", 100, harvest_year: 2028) fails e
      and e.message == "That year hasn't come yet."
  })
}

test "a test, a reweighing and a recount change the lot, and go in its history" with test_tabs {
  play(() => {
    tom = technician()
    tab = tom.open_tab("/lots/{add_lot(tom, add_variety(tom, "Apex"), "A1", 1_000)}")
    expect figures(tab) == ["80%", "Tested Jan 15, 2027", "500", "1,000 g", "1,000 g"]

    tab.click("Enter a test")
    tab.type("Germination (%)", "72.5")
    tab.click("Save the test")
    tab.click("Reweigh")
    tab.type("Weight (g)", "940")
    tab.type("Reason (optional)", "Spill")
    tab.click("Save the weight")
    tab.click("Edit")
    tab.type("Seeds per gram", "1450")
    tab.click("Closed to new orders")
    tab.click("Save")

    expect figures(tab) == ["72.5%", "Tested Mar 1, 2027", "1,450", "940 g", "0 g"]
    expect tab.is_visible("This lot is closed to new orders.")
    expect tab.texts(css(".history .change")) == ["−60 g", "+1,000 g"]
    expect tab.texts(css(".history .what")) == [
      "Counted 1,450 seeds per gram",
      "Reweighed: Spill",
      "Tested at 72.5% on Mar 1, 2027",
      "Tested at 80% on Jan 15, 2027",
      "Received",
    ]
  })
}

test "the most recently dated test counts, and on one day the last one entered" {
  play(() => {
    tom = technician()
    a1 = add_lot(tom, add_variety(tom, "Apex"), "A1", 1_000)
    record_test(tom, a1, 7, on: "2027-02-20")
    record_test(tom, a1, 70, on: "2027-02-20")
    record_test(tom, a1, 75, on: "2027-02-19")
    expect record_test(tom, a1, 60, on: "2027-03-02") fails e and e.message.contains("future")

    lot = tom.send(Server.lots.one(a1))
    expect lot.latest_test.germination == 70 and lot.history.size == 5
  })
}

test "a researcher isn't offered a lot's buttons, and is refused their calls" with test_tabs {
  play(() => {
    (tom, ann) = (technician(), researcher())
    a1 = add_lot(tom, add_variety(tom, "Apex"), "A1", 1_000)
    tab = ann.open_tab("/lots/{a1}")
    expect tab.is_visible("Lot A1") and tab.count(css("main button")) == 0

    details = ann.send(Server.lots.one(a1)).details
    expect record_test(ann, a1, 99) fails e and e.kind is :forbidden
    expect reweigh(ann, a1, 5_000) fails e and e.kind is :forbidden
    expect ann.send(Server.stock.update(a1, Edit.of(details, details))) fails e
      and e.kind is :forbidden
  })
}
