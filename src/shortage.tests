import calls { Edit }
import test_tabs { css }
import server/scenarios { TestClient }
import ../share/packets { Plots }
import ./main { play }
import ./ordering { Item }
import ./orders
import ./seed { LotDetails }
import ./station {
  add_lot, add_variety, day, figures, on_hand, place, place_items, record_test, researcher,
  technician, weigh_and_pack, with_one_lot,
}
import ./stock

with scenarios

// Ann's order 2 needs 400 g of lot A1, where her order 1 leaves it 200 g.
fn with_short_order() -> (TestClient, TestClient, Text, Text) {
  (tom, ann, apex, a1) = with_one_lot(1_000)
  _ = (place(ann, apex, 4), place(ann, apex, 2))
  record_test(tom, a1, 60)
  (tom, ann, apex, a1)
}

test "a short order is offered another lot, which its researcher or a technician accepts"
    with test_tabs {
  play(() => {
    (tom, ann, apex, _) = with_short_order()
    _ = add_lot(tom, apex, "A2", 320, germination: 75)
    tab = if each(false, true) { ann.open_tab("/orders/2") } else { tom.open_tab("/orders/2") }
    expect tab.texts(css(".shortage p")) == [
      "These packets need 400 g, and lot A1 has 200 g left for them. Lot A2 could fill them with 320 g, at 75%.",
    ]

    tab.click("Move to lot A2")
    expect tab.is_visible("Ready to pack") and tab.texts(css(".weight")) == ["2 × 160 g"]
    weigh_and_pack(tom, 2)
    expect on_hand(tom) == [1_000, 0]
  })
}

test "with no lot that has enough, the screen says what else can be done" with test_tabs {
  play(() => {
    (tom, ann, apex, _) = with_short_order()
    a2 = add_lot(tom, apex, "A2", 319, germination: 75)
    expect ann.open_tab("/orders/2").has_text(css(".shortage"), "No other lot could fill them")
    expect ann.send(Server.shortage.move(2, apex, a2)) fails e and e.kind is :invalid
  })
}

test "an order that moves goes to the back of the new lot's queue" {
  play(() => {
    (tom, ann, apex, _) = with_short_order()
    a2 = add_lot(tom, apex, "A2", 450)
    _ = place(ann, apex, 1)
    ann.send(Server.shortage.move(2, apex, a2))
    record_test(tom, a2, 60)
    expect ann.send(Server.orders.list()).map(order => order.stage) == [:ready, :short, :ready]
  })
}

test "a move is refused from an outdated screen, and for someone else's order" {
  play(() => {
    (tom, ann, apex, a1) = with_short_order()
    a2 = add_lot(tom, apex, "A2", 400)
    moving = Server.shortage.move(2, apex, a2)
    expect researcher("bo").send(moving) fails e and e.kind is :not_found

    _ = place(ann, apex, 1)
    expect ann.send(moving) fails e and e.message.contains("no longer the one on offer")
    record_test(tom, a1, 80)
    expect ann.send(moving) fails e and e.message.contains("fits its lot now")
    weigh_and_pack(tom, 2)
    expect ann.send(moving) fails e and e.message == "This order has already been packed."
  })
}

// A lot's seed can get 100,000,000 times poorer, and this order then needs more grams than a
// JavaScript number can count.
test "an order that takes all of the largest lot can still be read and canceled at the poorest test"
    with test_tabs {
  play(() => {
    (tom, ann) = (technician(), researcher())
    apex = add_variety(tom, "Apex")
    fine = LotDetails { code: "A1", harvest_year: 2025, seeds_per_gram: 100_000 }
    a1 = tom.send(Server.stock.receive(apex, fine, 100_000_000, 100, day("2027-01-15")))
    fields = Plots { length: 100, width: 100, count: 1_000, rate: 1_000_000 }
    _ = place_items(ann, [Item { variety_id: apex, plots: [fields] }])
    _ = tom.send(Server.stock.update(a1, Edit.of(fine, LotDetails { ..fine, seeds_per_gram: 1 })))
    record_test(tom, a1, 0.1)

    expect tom.open_tab("/lots/{a1}")
      .is_visible("They need 10,000,000,000,000,000 g, and the lot has 100,000,000 g.")
    expect ann.open_tab("/").is_visible("No longer fits")
    tab = ann.open_tab("/orders/1")
    expect figures(tab)[3] == "10,000,000,000,000,000 g"
    tab.click("Cancel the order")
    tab.click("Yes, cancel it")
    expect ann.send(Server.orders.one(1)).summary.stage is :canceled
  })
}
