import test_tabs { BrowserTab, css, open_blank_tab }
import server/scenarios
import ./account { sign_in_by_form }
import ./main { play }
import ./station { figures, place, record_test, researcher, rows, with_one_lot }

with scenarios

test "a technician sees which orders no longer fit, before and after saving a poorer test"
    with test_tabs {
  play(() => {
    (tom, ann, apex, a1) = with_one_lot(1_100)
    _ = (place(ann, apex, 4, "Shade"), place(ann, apex, 2, "Wear"), place(ann, apex, 1, "Salt"))
    tab = tom.open_tab("/lots/{a1}")
    expect figures(tab)[3..] == ["1,100 g", "50 g"] and tab.count(css(".alert.danger")) == 0

    tab.click("Enter a test")
    tab.type("Germination (%)", "78")
    expect tab.is_visible("At 78%, every open order fits.")
    tab.type("Germination (%)", "60")
    expect tab.is_visible("At 60%, 1 open order no longer fits.")
    expect tab.texts(css(".preview li")) == [
      "No. 1, Shade 600 g → 800 g",
      "No. 2, Wear Won't fit 300 g → 400 g",
      "No. 3, Salt 150 g → 200 g",
    ]

    tab.click("Save the test")
    expect tab.texts(css(".alert.danger")) == ["1 open order no longer fits: No. 2, Wear"]
    expect tab.texts(css(".waiting li"))
      == ["No. 1, Shade 800 g", "No. 2, Wear No longer fits 400 g", "No. 3, Salt 200 g"]
    expect figures(tab)[3..] == ["1,100 g", "0 g"]
    expect tab.is_visible("They need 1,400 g, and the lot has 1,100 g.")

    // The bar is 1,400 g long. The short order is drawn last, and the lot ends inside it.
    widths = [":nth-child(1)", ":nth-child(2)", ".short:nth-child(3)", "i"].map(
      part => tab.attribute(css(".bar > {part}"), "style") else ""
    )
    expect widths == ["width: 57.1%;", "width: 14.3%;", "width: 28.6%;", "width: 78.6%;"]

    tab.visit("/lots")
    expect rows(tab) == ["A1 Short Apex Tall fescue 500 60% Mar 1, 2027 1,100 g 0 g"]
  })
}

// Tom's browser is in that language, and Ann's order needs 600 g of the lot's 700 g.
fn open_test_dialog(language: Str) -> BrowserTab {
  (_, ann, apex, a1) = with_one_lot(700)
  _ = place(ann, apex, 4)
  tab = open_blank_tab()
  tab.set_language(language)
  tab.visit("/lots/{a1}")
  sign_in_by_form(tab, "tom", "a-password")
  tab.click("Enter a test")
  tab
}

test "a technician who writes a decimal comma sees what a test will do" with test_tabs {
  play(() => {
    tab = open_test_dialog("de-DE")
    tab.type("Germination (%)", "62,5")
    expect tab.texts(css(".preview li")) == ["No. 1, Shade trial Won't fit 600 g → 768 g"]
  })
}

test "a result is previewed just when it can be saved, however it's written" with test_tabs {
  play(() => {
    tab = open_test_dialog(each("en-US", "de-DE"))
    tab.type("Germination (%)", "50")
    tab.type("Germination (%)", each("62.5", "62,5", "62.50", "62.55", "６２", "62%", "101", ""))
    previewed = tab.texts(css(".preview .number"))
    tab.click("Save the test")
    is_saved = tab.count(css("dialog")) == 0
    saved = tab.texts(css(".waiting .number")).map(grams => "600 g → {grams}")
    expect if is_saved { previewed == saved } else { previewed.is_empty() }
    expect not saved.has("600 g → 960 g")  // That's for the 50% that was typed over.
  })
}

test "a test that's older than the latest promises no change" with test_tabs {
  play(() => {
    (tom, ann, apex, a1) = with_one_lot(700)
    _ = place(ann, apex, 4)
    tab = tom.open_tab("/lots/{a1}")
    tab.click("Enter a test")
    tab.type("Germination (%)", "10")
    tab.type("Tested on", "2027-01-14")
    expect tab.is_visible("There's a later test, so this one will only go in the history.")
    tab.click("Save the test")
    expect tab.texts(css(".waiting li")) == ["No. 1, Shade trial 600 g"]
  })
}

test "a researcher sees their place in a lot's queue, but not whose the others are" with test_tabs {
  play(() => {
    (tom, ann, apex, a1) = with_one_lot(1_000)
    bo = researcher("bo")
    _ = (place(ann, apex, 4), place(bo, apex, 1, "Wear"))
    tab = bo.open_tab("/lots/{a1}")
    expect tab.texts(css(".waiting li")) == ["Someone else's order 600 g", "No. 2, Wear 150 g"]
    expect bo.send(Server.lots.waiting_at(a1, 50)) fails e and e.kind is :forbidden

    record_test(tom, a1, 0)
    tab.reload()
    expect tab.is_visible("None of this seed sprouts, so no weight of it would do.")
    expect tab.is_visible("2 open orders no longer fit:")
  })
}

test "the chart has each day's last test, placed by its date and its result" with test_tabs {
  play(() => {
    (tom, _, _, a1) = with_one_lot(1_000)
    record_test(tom, a1, 6, on: "2027-02-24")
    record_test(tom, a1, 60, on: "2027-02-24")
    record_test(tom, a1, 75, on: "2027-01-25")
    tab = tom.open_tab("/lots/{a1}")

    // The first test was on January 15, so these 40 days take 7 units each.
    dots = [1, 2, 3].map(n => css(".chart circle:nth-of-type({n})"))
    expect tab.count(css(".chart circle")) == 3
    expect dots.map(dot => "{tab.attribute(dot, "cx") else ""},{tab.attribute(dot, "cy") else ""}")
      == ["40,35", "110,40", "320,55"]
  })
}
