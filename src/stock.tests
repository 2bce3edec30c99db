import test_tabs
import server/scenarios
import ./main { play }
import ./station { add_lot, add_variety, researcher, rows, technician }

with scenarios

test "a technician enters a lot, and a researcher sees it" with test_tabs {
  play(() => {
    tom = technician()
    _ = add_variety(tom, "Apex")
    tab = tom.open_tab("/lots")
    tab.click("Add a lot")
    tab.type("Variety", "Apex")
    tab.type("Lot code", "TF-26-1")
    tab.type("Harvest year", "2026")
    tab.type("Weight (g)", "2500")
    tab.type("Seeds per gram", "480")
    tab.type("Germination (%)", "101")
    tab.click("Add the lot")
    expect tab.is_visible("Enter a percentage from 0 to 100.")

    tab.type("Germination (%)", "87.5")
    tab.type("Tested on", "2027-03-02")
    tab.click("Add the lot")
    expect tab.is_visible("A test can't be dated in the future.")

    tab.type("Tested on", "2027-02-10")
    tab.click("Add the lot")
    anns = researcher().open_tab("/lots")
    expect rows(anns) == ["TF-26-1 Apex Tall fescue 480 87.5% Feb 10, 2027 2,500 g"]
    expect not anns.is_visible("Add a lot")
  })
}

test "a lot needs a technician, a variety, a code of its own and a harvest that has been" {
  play(() => {
    tom = technician()
    apex = add_variety(tom, "Apex")
    _ = add_lot(tom, apex, "A1", 100)
    expect add_lot(researcher(), apex, "A2", 100) fails e and e.kind is :forbidden
    expect add_lot(tom, "unknown", "A2", 100) fails e and e.message == "There's no such variety."
    expect add_lot(tom, apex, "a1", 100) fails e and e.message == "There's already a lot A1."
    expect add_lot(tom, apex, "A2", 100, harvest_year: 2028) fails e
      and e.message == "That year hasn't come yet."
  })
}
