// Changing and canceling an order that has been placed.
import calls { Edit, Seen }
import test_tabs { css }
import server/scenarios { wait }
import ./lots
import ./main { play }
import ./ordering
import ./orders
import ./packing
import ./station {
  add_lot, add_variety, cancel, close_lot, day, figures, order_of, pack, pick_variety, place, plots,
  record_test, researcher, reweigh, set_count, stages, type_plots, weigh_and_pack, with_one_lot,
}

with scenarios

test "a researcher cuts a short order until it fits, and adds a variety" with test_tabs {
  play(() => {
    (tom, ann, apex, a1) = with_one_lot(700)
    _ = add_lot(tom, add_variety(tom, "Blaze"), "B1", 900, germination: 90)
    _ = place(ann, apex, 4)
    record_test(tom, a1, 60)

    tab = ann.open_tab("/orders/1")
    tab.click("Change")
    expect tab.has_text(css(".verdict"), "with 700 g of the 800 g needed")
    type_plots(tab, "Apex", ["2", "1.5", "3"])
    pick_variety(tab, "Blaze")
    tab.type("Note for the technician (optional)", "Three replicates")
    tab.click("Save the changes")
    expect tab.address() == "/orders/1" and tab.is_visible("Ready to pack")
    expect tab.texts(css(".weight")) == ["3 × 200 g", "3 × 134 g"]
    expect tab.is_visible("Three replicates")
  })
}

test "a changed order keeps its lot and its place, but can't grow into another's seed" {
  play(() => {
    (tom, ann, apex, a1) = with_one_lot(1_050)
    _ = (place(ann, apex, 4), place(ann, apex, 2))
    expect set_count(ann, 1, 6) fails e and e.message.contains("No single lot of Apex")

    _ = add_lot(tom, apex, "A0", 900, harvest_year: 2020)
    set_count(ann, 1, 5)
    record_test(tom, a1, 75)
    expect stages(ann) == [:ready, :short]

    set_count(ann, 1, 6)
    expect ann.send(Server.orders.one(1)).lines[0].lot_code == "A0"
    expect stages(ann) == [:ready, :ready]
  })
}

test "an order that's short and late can still have its note changed, but not grow" {
  play(() => {
    (tom, ann, apex, a1) = with_one_lot(700)
    var request = order_of([ordering.Item { variety_id: apex, plots: [plots(4)] }])
    request.sow_on = day("2027-03-01")
    _ = ann.send(Server.ordering.place(request))
    record_test(tom, a1, 60)
    wait(48h)

    noted = ordering.Request { ..request, note: "Waiting for seed" }
    expect ann.send(Server.ordering.change(1, Edit.of(request, noted))) == noted
    expect set_count(ann, 1, 5) fails e and e.kind is :invalid

    earlier = ordering.Request { ..noted, sow_on: day("2027-02-20") }
    expect ann.send(Server.ordering.change(1, Edit.of(noted, earlier))) fails e
      and e.message == "That date has already passed."
  })
}

test "a closed lot still serves an order that it has" {
  play(() => {
    (tom, ann, apex, a1) = with_one_lot(1_000)
    _ = place(ann, apex, 4)
    close_lot(tom, a1)
    set_count(ann, 1, 5)
    weigh_and_pack(tom, 1)
  })
}

test "packing is refused if the researcher has changed the plots meanwhile" {
  play(() => {
    (tom, ann, apex, _) = with_one_lot(1_000)
    outdated = tom.send(Server.orders.one(place(ann, apex, 4))).weights
    set_count(ann, 1, 5)
    expect tom.send(Server.packing.pack(Seen.of(outdated))) fails e
      and e.message.contains("weights have changed")
  })
}

test "only its researcher can change an order, and only while it's open" with test_tabs {
  play(() => {
    (tom, ann, apex, _) = with_one_lot(1_000)
    saved = ann.send(Server.ordering.editable(place(ann, apex, 4)))
    changing = Server.ordering.change(1, Edit.of(saved, saved))
    expect not tom.open_tab("/orders/1").is_visible("Change")
    expect tom.send(changing) fails e and e.message.contains("Only the researcher who placed")
    bo = researcher("bo")
    expect bo.send(changing) fails e and e.kind is :not_found
    expect bo.send(Server.ordering.catalog(1)) fails e and e.kind is :not_found

    weigh_and_pack(tom, 1)
    tab = ann.open_tab("/orders/1")
    expect not tab.is_visible("Change") and not tab.is_visible("Cancel the order")
    expect ann.send(changing) fails e and e.message == "This order has already been packed."
    expect cancel(ann, 1) fails e and e.message == "This order has already been packed."
  })
}

test "canceling an order gives its seed to one that was short" with test_tabs {
  play(() => {
    (tom, ann, apex, a1) = with_one_lot(1_000)
    _ = (place(ann, apex, 4), place(ann, apex, 2))
    record_test(tom, a1, 60)
    tab = tom.open_tab("/orders/1")
    tab.click("Cancel the order")
    tab.type("Reason (optional)", "The field is flooded")
    tab.click("Yes, cancel it")
    expect stages(ann) == [:canceled, :ready]

    anns = ann.open_tab("/orders/1")
    expect anns.is_visible("Canceled by tom on Mar 1, 2027: The field is flooded")
    expect anns.texts(css(".weight")) == ["4 × –"] and figures(anns)[3] == "–"
    expect pack(tom, 1) fails e and e.message == "This order has been canceled."
  })
}

test "a cancellation is refused from a stranger, and if the order has changed since it was seen" {
  play(() => {
    (tom, ann, apex, _) = with_one_lot(1_000)
    seen = Seen.of(tom.send(Server.orders.one(place(ann, apex, 4))).summary)
    expect researcher("bo").send(Server.ordering.cancel(seen, "")) fails e and e.kind is :not_found
    set_count(ann, 1, 2)
    expect tom.send(Server.ordering.cancel(seen, "")) fails e and e.code == "changed_elsewhere"
    cancel(ann, 1)
  })
}

test "an order that outgrows its lot frees seed for a short one, even at the cost of a later one" {
  play(() => {
    (tom, ann, apex, a1) = with_one_lot(2_000)
    _ = (place(ann, apex, 2), place(ann, apex, 6), place(ann, apex, 4))
    reweigh(tom, a1, 1_000)
    _ = add_lot(tom, apex, "A2", 500)
    expect stages(ann) == [:ready, :short, :ready]
    set_count(ann, 1, 3)
    expect stages(ann) == [:ready, :ready, :short]
  })
}

test "a short variety stays on its lot when only the note is changed" with test_tabs {
  play(() => {
    (tom, ann, apex, a1) = with_one_lot(700)
    tab = ann.open_tab("/orders/{place(ann, apex, 4)}")
    a2 = add_lot(tom, apex, "A2", 1_000)
    record_test(tom, a1, 60)
    tab.click("Change")
    tab.type("Note for the technician (optional)", "No hurry")
    (verdict, weights) = (tab.texts(css(".verdict")), tab.texts(css("output")))
    tab.click("Save the changes")
    expect tab.is_visible("No hurry") and stages(ann) == [:short]
    expect tab.is_visible("Lot A1") and tab.is_visible("Move to lot A2")
    expect ann.send(Server.lots.one(a2)).free == 1_000
    expect verdict == ["Stays on lot A1, which is short, with 700 g of the 800 g needed."]
    expect weights == ["200 g"]

    tab.click("Change")
    type_plots(tab, "Apex", ["2", "1.5", "5"])
    expect tab.texts(css(".verdict strong")) == ["750 g from lot A2"]
    tab.click("Save the changes")
    expect tab.is_visible("Lot A2") and ann.send(Server.lots.one(a2)).free == 250
  })
}

test "a variety on a dead lot stays there while another variety is added" with test_tabs {
  play(() => {
    (tom, ann, apex, a1) = with_one_lot(700)
    tab = ann.open_tab("/orders/{place(ann, apex, 4)}")
    _ = (add_lot(tom, apex, "A2", 1_000), add_lot(tom, add_variety(tom, "Blaze"), "B1", 1_000))
    record_test(tom, a1, 0)
    tab.click("Change")
    pick_variety(tab, "Blaze")
    expect tab.texts(css(".verdict"))[0] == "Stays on lot A1, none of which sprouts."
    tab.click("Save the changes")
    expect tab.texts(css(".source a")) == ["Lot A1", "Lot B1"]
  })
}
