import test_tabs { css, open_blank_tab }
import server/scenarios { TestClient, wait }
import ../share/packets { Plots }
import ./account { sign_in_by_form }
import ./main { play }
import ./ordering { Item }
import ./station {
  add_lot, add_variety, day, figures, order_of, place, place_items, plots, record_test, researcher,
  rows, technician, weigh_and_pack, with_one_lot,
}

with scenarios

// Ann orders Apex for two kinds of plot, and Blaze for one.
fn place_mixed_order(tom: TestClient, ann: TestClient) {
  (apex, blaze) = (add_variety(tom, "Apex"), add_variety(tom, "Blaze"))
  _ = (add_lot(tom, apex, "A1", 2_000), add_lot(tom, blaze, "B1", 2_000, germination: 90))
  small = Plots { length: 1, width: 0.75, count: 2, rate: 15_000 }
  _ = place_items(ann, [
    Item { variety_id: apex, plots: [plots(4), small] },
    Item { variety_id: blaze, plots: [plots(3)] },
  ])
}

test "an order's screen has every packet's weight, and their totals" with test_tabs {
  play(() => {
    ann = researcher()
    place_mixed_order(technician(), ann)
    tab = ann.open_tab("/")
    expect rows(tab) == ["Shade trial Apex, Blaze 1 Apr 12, 2027 9 1,060 g Ready to pack"]

    // The small plots want 11,250 live seeds, which is 28.1 g. Blaze's come to 133.3 g.
    tab.click("Shade trial")
    expect figures(tab) == ["Apr 12, 2027", "2", "9", "1,060 g"]
    expect tab.texts(css(".weight")) == ["4 × 150 g", "2 × 29 g", "3 × 134 g"]
    expect tab.texts(css(".total")) == ["600 g", "58 g", "402 g"]
    expect tab.texts(css(".plots"))[1] == "1 × 0.75 m at 15,000 live seeds/m²"
    expect tab.texts(css(".source"))
      == ["Apex Lot A1 80% germination · 500 seeds/g", "Blaze Lot B1 90% germination · 500 seeds/g"]
  })
}

test "a new test changes an open order's weights while its screen is open" with test_tabs {
  play(() => {
    (tom, ann) = (technician(), researcher())
    apex = add_variety(tom, "Apex")
    a1 = add_lot(tom, apex, "A1", 700)
    tab = ann.open_tab("/orders/{place(ann, apex, 4)}")
    for (germination, weight, stage) in [
      (75, "4 × 160 g", "Ready to pack"),
      (60, "4 × 200 g", "No longer fits"),
      (0, "4 × –", "No longer fits"),
      (100, "4 × 120 g", "Ready to pack"),
    ] {
      record_test(tom, a1, packets.Tenths.units(germination * 10))
      wait(10s)
      expect tab.texts(css(".weight")) == [weight] and tab.is_visible(stage)
    }
  })
}

test "a researcher sees only their own orders, and a technician sees them all" with test_tabs {
  play(() => {
    (tom, ann, bo) = (technician(), researcher(), researcher("bo"))
    apex = add_variety(tom, "Apex")
    _ = add_lot(tom, apex, "A1", 2_000)
    _ = (place(ann, apex, 4), place(bo, apex, 1, "Wear trial"))

    expect rows(bo.open_tab("/")) == ["Wear trial Apex 2 Apr 12, 2027 1 150 g Ready to pack"]
    expect bo.open_tab("/orders/1").is_visible("You have no order with that number.")
    expect bo.send(Server.orders.one(each(1, 3))) fails e and e.kind is :not_found
    expect rows(tom.open_tab("/")) == [
      "Shade trial Apex 1 ann Apr 12, 2027 4 600 g Ready to pack",
      "Wear trial Apex 2 bo Apr 12, 2027 1 150 g Ready to pack",
    ]
  })
}

test "an open order is marked as late from the day after its sowing date" with test_tabs {
  play(() => {
    ann = with_order_for_today()
    tab = ann.open_tab("/")
    expect not tab.is_visible("Late")
    tab.close()
    wait(24h)
    expect ann.open_tab("/").is_visible("Late")
  })
}

// Ann's order 1 is to be sown on March 1, which is the day that a scene starts.
fn with_order_for_today() -> TestClient {
  (_, ann, apex, _) = with_one_lot(2_000)
  var request = order_of([Item { variety_id: apex, plots: [plots(1)] }])
  request.sow_on = day("2027-03-01")
  _ = ann.send(Server.ordering.place(request))
  ann
}

test "a list that's left open overnight marks an order as late" with test_tabs {
  play(() => {
    tab = with_order_for_today().open_tab("/")
    wait(24h)
    expect tab.is_visible("Late")
  })
}

test "an order becomes late at midnight where its reader is" with test_tabs {
  play(() => {
    _ = with_order_for_today()

    // It's just after 09:00 UTC.
    (zone, until_midnight) =
      each(("Pacific/Auckland", 2h), ("UTC", 15h), ("America/Los_Angeles", 23h))
    tab = open_blank_tab()
    tab.set_time_zone(zone)
    tab.visit("/")
    sign_in_by_form(tab, "ann", "a-password")
    wait(until_midnight - 5m)
    expect tab.is_visible("Shade trial") and not tab.is_visible("Late")
    wait(10m)
    expect tab.is_visible("Late")
  })
}

test "the first screen sorts the orders by stage, and adds up what's ready to pack" with test_tabs {
  play(() => {
    (tom, ann, apex, a1) = with_one_lot(1_800)
    tab = tom.open_tab("/")
    expect tab.is_visible("There are no open orders.") and figures(tab) == ["0", "0", "0 g"]

    for i, trial in ["Shade", "Wear", "Salt", "Frost"] { _ = place(ann, apex, i + 1, trial) }
    weigh_and_pack(tom, 2)
    record_test(tom, a1, 60)
    tab.reload()
    expect tab.texts(css("[role=tab]")) == ["Open (3)", "Packed (1)", "Canceled (0)"]
    expect tab.texts(css(".alert.danger")) == ["1 open order no longer fits: No. 4, Frost"]
    expect figures(tab) == ["2", "4", "800 g"]
    expect tab.texts(css(".row-link")) == ["Shade", "Salt", "Frost"]

    tab.click("Packed (1)")
    expect rows(tab) == ["Wear Apex 2 ann Apr 12, 2027 2 300 g Packed"]
  })
}

test "each packet has a label, which has no weight or lot until those are final" with test_tabs {
  play(() => {
    (tom, ann) = (technician(), researcher())
    place_mixed_order(tom, ann)
    tab = tom.open_tab("/orders/1")
    tab.click("Labels")
    expect tab.texts(css(".labels p"))[..2] == ["Apex ____ g", "Packet 1 of 4 · Lot ________"]

    weigh_and_pack(tom, 1)
    tab.reload()
    expect tab.texts(css(".labels .end"))
      == ["150 g", "150 g", "150 g", "150 g", "29 g", "29 g", "134 g", "134 g", "134 g"]
    expect tab.texts(css(".labels li"))[5]
      == "Apex 29 g Packet 2 of 2 · Lot A1 1 × 0.75 m at 15,000 live seeds/m² No. 1, Shade trial · Apr 12, 2027"
  })
}

test "a second page of labels starts where the first one ends" with test_tabs {
  play(() => {
    (_, ann, apex, _) = with_one_lot(40_000)
    _ = place_items(ann, [Item { variety_id: apex, plots: [plots(3), plots(238), plots(1)] }])
    tab = ann.open_tab("/orders/1/labels")
    expect tab.count(css(".labels li")) == 240
    tab.visit("/orders/1/labels?page=2")
    expect tab.texts(css(".labels p:nth-child(2)"))
      == ["Packet 238 of 238 · Lot ________", "Packet 1 of 1 · Lot ________"]
  })
}
