import tasks
import test_tabs { BrowserTab, css }
import server/scenarios { TestClient, anonymous, kill, move_clock, start, wait }
import ./lots
import ./main { play }
import ./station {
  add_lot, add_variety, close_lot, day, figures, free_grams, order_of, pick_variety, place, plots,
  researcher, technician, type_plots, with_one_lot,
}

with scenarios

test "orders use up the oldest lot that can fill them, and then the next" {
  play(() => {
    (tom, ann) = (technician(), researcher())
    apex = add_variety(tom, "Apex")
    _ = add_lot(tom, apex, "A1", 2_000, harvest_year: 2026)
    _ = add_lot(tom, apex, "A2", 1_000, harvest_year: 2024)

    // Each plot takes 150 g.
    expect place(ann, apex, 4) == 1 and free_grams(ann) == [2_000, 400]
    expect place(ann, apex, 3) == 2 and free_grams(ann) == [1_550, 400]
    expect place(ann, apex, 2) == 3 and free_grams(ann) == [1_550, 100]
  })
}

test "a variety's packets aren't spread over two lots, however they're asked for" {
  play(() => {
    (tom, ann) = (technician(), researcher())
    apex = add_variety(tom, "Apex")
    _ = (add_lot(tom, apex, "A1", 600), add_lot(tom, apex, "A2", 600))

    two_kinds = order_of([Item { variety_id: apex, plots: [plots(4), plots(1)] }])
    expect ann.send(Server.ordering.place(two_kinds)) fails e
      and e.message == "No single lot of Apex has enough free seed for those plots."

    item = Item { variety_id: apex, plots: [plots(4)] }
    expect ann.send(Server.ordering.place(order_of([copy item, item]))) fails e
      and e.message.contains("Apex is listed twice")
    expect free_grams(ann) == [600, 600]
  })
}

test "an order is refused whole if one of its varieties has only closed or dead lots" {
  play(() => {
    (tom, ann) = (technician(), researcher())
    (apex, blaze) = (add_variety(tom, "Apex"), add_variety(tom, "Blaze"))
    _ = (add_lot(tom, apex, "A1", 900), add_lot(tom, blaze, "B1", 900, germination: 0))
    close_lot(tom, add_lot(tom, blaze, "B2", 900))

    both = order_of([apex, blaze].map(variety_id => Item { variety_id, plots: [plots(1)] }))
    expect ann.send(Server.ordering.place(both)) fails e and e.message.contains("lot of Blaze")
    expect free_grams(ann) == [900, 0, 0]
  })
}

test "an order needs an account, a known variety and a sowing date that hasn't passed" {
  play(() => {
    (tom, ann) = (technician(), researcher())
    apex = add_variety(tom, "Apex")
    _ = add_lot(tom, apex, "A1", 900)
    expect place(anonymous(), apex, 1) fails e and e.kind is :signed_out
    expect place(ann, "unknown", 1) fails e and e.message == "There's no such variety."

    var request = order_of([Item { variety_id: apex, plots: [plots(1)] }])
    request.sow_on = day("2027-02-27")
    expect ann.send(Server.ordering.place(request)) fails e
      and e.message.contains("has already passed")
    request.sow_on = day("2027-03-01")
    expect ann.send(Server.ordering.place(request)) == 1
  })
}

test "four researchers race for seed that's enough for two, and exactly two get it" {
  play(() => {
    tom = technician()
    apex = add_variety(tom, "Apex")
    _ = add_lot(tom, apex, "A1", 1_300)
    rivals = ["ann", "bo", "cy", "di"].map(name => researcher(name))
    ordering = Server.ordering.place(order_of([Item { variety_id: apex, plots: [plots(4)] }]))
    simulate(only: [], () => {
      replies = tasks.map_index(rivals.size, i => rivals[i].post_call(ordering))
      expect replies.count(reply => reply.status() == 200) == 2 and free_grams(tom) == [100]
    })
  })
}

test "an order is placed once, even if it's sent again after the server is killed" {
  play(() => {
    (tom, ann) = (technician(), researcher().with_header("idempotency-key", "k1"))
    apex = add_variety(tom, "Apex")
    _ = add_lot(tom, apex, "A1", 2_000)
    expect place(ann, apex, 4) == 1
    kill()
    start([])
    expect place(ann, apex, 4) == 1 and free_grams(tom) == [1_400]
  })
}

test "an order goes to the back of the queue, even if the server's clock has been put back" {
  play(() => {
    (tom, ann, apex, a1) = with_one_lot(1_000)
    _ = place(ann, apex, 1)
    move_clock(-3h)
    if each(false, true) {
      kill()
      start([])
    }

    _ = place(ann, apex, 2)
    expect tom.send(Server.lots.one(a1)).waiting.map(it => it.name?.number) == [some(1), some(2)]
  })
}

// ## Through the page

fn begin_order(client: TestClient) -> BrowserTab {
  tab = client.open_tab("/")
  tab.click("Order seed")
  tab.type("Trial", "Shade trial")
  tab.type("Sowing date", "2027-04-12")
  pick_variety(tab, "Apex")
  type_plots(tab, "Apex", ["2", "1.5", "4", "20000"])
  tab
}

test "the form shows each lot and weight as it's typed, and the order gets the same"
    with test_tabs {
  play(() => {
    tom = technician()
    (apex, blaze) = (add_variety(tom, "Apex"), add_variety(tom, "Blaze"))
    _ = add_lot(tom, apex, "A1", 620, harvest_year: 2024)
    _ = add_lot(tom, apex, "A2", 2_000, germination: 75)
    _ = add_lot(tom, blaze, "B1", 2_000, germination: 90)
    tab = begin_order(researcher())
    expect tab.texts(css(".verdict")) == ["600 g from lot A1 · 80% germination · 620 g available"]

    // Blaze starts with the plots of Apex. A further row then takes all of Apex to the larger lot.
    pick_variety(tab, "Blaze")
    tab.click("Add other plots of Apex")
    type_plots(tab, "Apex", ["1", "0.75", "2", "15000"], row: 2)
    expect tab.texts(css("output")) == ["160 g", "30 g", "134 g"]
    expect tab.texts(css(".verdict strong")) == ["700 g from lot A2", "536 g from lot B1"]

    tab.click("Place the order")
    expect tab.address() == "/orders/1" and figures(tab) == ["Apr 12, 2027", "2", "10", "1,236 g"]
    expect tab.texts(css(".weight")) == ["4 × 160 g", "2 × 30 g", "4 × 134 g"]
  })
}

test "a mistake is explained, and what was typed stays" with test_tabs {
  play(() => {
    tom = technician()
    _ = add_lot(tom, add_variety(tom, "Apex"), "A1", 700)
    tab = begin_order(researcher())
    type_plots(tab, "Apex", ["2", "1.5", "0"])
    tab.click("Place the order")
    expect tab.is_visible("Enter from 1 to 1,000 plots.")

    type_plots(tab, "Apex", ["2", "1.5", "5"])
    expect tab.texts(css(".verdict"))
      == ["No single lot has enough. Lot A1 comes nearest, with 700 g of the 750 g needed."]
    tab.click("Place the order")
    expect tab.is_visible("No single lot of Apex has enough free seed for those plots.")

    tab.reload()
    type_plots(tab, "Apex", ["2", "1.5", "4"])
    tab.type("Sowing date", "2027-02-01")
    tab.click("Place the order")
    expect tab.is_visible("That date has already passed.") and tab.value("Trial") == "Shade trial"
  })
}

test "the form places one order, whatever the network does" with test_tabs {
  play(() => {
    tom = technician()
    _ = add_lot(tom, add_variety(tom, "Apex"), "A1", 2_000)
    tab = begin_order(researcher())
    tab.set_network(each(:lost_request(1), :lost_reply(1), :repeat(5s)))
    tab.click("Place the order")
    wait(45s)
    expect tab.address() == "/orders/1" and free_grams(tom) == [1_400]
  })
}

test "Enter after a misspelled variety doesn't place the order without it" with test_tabs {
  play(() => {
    tom = technician()
    _ = add_lot(tom, add_variety(tom, "Apex"), "A1", 2_000)
    tab = begin_order(researcher())
    pick_variety(tab, "Blzae")
    expect tab.address() == "/orders/new" and free_grams(tom) == [2_000]
  })
}

test "with several lots, the form names the largest, and the one that comes nearest"
    with test_tabs {
  play(() => {
    tom = technician()
    apex = add_variety(tom, "Apex")
    _ = add_lot(tom, apex, "A1", 590, germination: 60)
    _ = (add_lot(tom, apex, "A2", 550), add_lot(tom, apex, "A3", 9_000, germination: 0))
    tab = begin_order(researcher())
    expect tab.has_text(css(".verdict"), "Lot A2 comes nearest, with 550 g of the 600 g needed.")

    tab.click("Remove Apex")
    expect tab.is_disabled("Place the order")
    tab.type("Add a variety", "fescue")
    expect tab.texts(css("[role=option] small")) == ["Tall fescue · up to 590 g"]
  })
}

test "a double click on Remove takes out just one row" with test_tabs {
  play(() => {
    tom = technician()
    _ = add_lot(tom, add_variety(tom, "Apex"), "A1", 9_000)
    tab = begin_order(researcher())
    for row in 2..=3 {
      tab.click("Add other plots of Apex")
      type_plots(tab, "Apex", ["{row}", "2", "4", "20000"], row: row)
    }

    (row, first_left) = each((1, "200 g"), (2, "150 g"))
    tab.double_click("Remove row {row} of Apex")
    expect tab.texts(css("output")) == [first_left, "300 g"]
  })
}
