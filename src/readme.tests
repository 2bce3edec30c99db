// The example in README.md, step by step. Keep the two alike.
import test_tabs { css, open_blank_tab }
import server/scenarios { wait }
import ./account { sign_in_by_form }
import ./main { play }
import ./station { changes_in, figures, pick_variety, type_plots }

with scenarios

test "a first order goes as README.md says" with test_tabs {
  play(() => {
    tab = open_blank_tab()
    tab.visit("/")
    sign_in_by_form(tab, "admin", "a-password")

    tab.click("Varieties")
    tab.click("Add a variety")
    tab.type("Name", "Apex")
    tab.type("Species", "Tall fescue")
    tab.click("Add")

    tab.click("Seed lots")
    tab.click("Add a lot")
    tab.type("Variety", "Apex")
    tab.type("Lot code", "A1")
    tab.type("Harvest year", "2025")
    tab.type("Weight (g)", "1000")
    tab.type("Seeds per gram", "500")
    tab.type("Germination (%)", "80")
    tab.click("Add the lot")

    tab.click("Orders")
    tab.click("Order seed")
    tab.type("Trial", "Shade trial")
    tab.type("Sowing date", "2027-04-12")
    pick_variety(tab, "Apex")
    type_plots(tab, "Apex", ["2", "1.5", "4", "20000"])
    expect tab.texts(css("output, .verdict strong")) == ["150 g", "600 g from lot A1"]
    tab.click("Place the order")

    tab.click("Lot A1")
    tab.click("Enter a test")
    tab.type("Germination (%)", "45")
    expect tab.texts(css(".preview li")) == ["No. 1, Shade trial Won't fit 600 g → 1,068 g"]
    tab.type("Germination (%)", "60")
    expect tab.texts(css(".preview li")) == ["No. 1, Shade trial 600 g → 800 g"]
    tab.click("Save the test")

    tab.click("No. 1, Shade trial")
    expect changes_in(tab) == ["Apex was 4 × 150 g from lot A1."]
    tab.click("Use the new weights")
    wait(1s)
    expect tab.texts(css(".weight")) == ["4 × 200 g"]
    tab.click("Apex is weighed")

    tab.click("Mark as packed")
    tab.click("Yes, it's packed")
    tab.click("Lot A1")
    expect figures(tab)[3] == "200 g"
  })
}
