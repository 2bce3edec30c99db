import calls { Edit }
import tasks
import test_tabs { css }
import server/scenarios { kill, start, wait }
import ./main { play }
import ./orders
import ./station {
  day, figures, on_hand, pack, place, record_test, technician, tick, weigh_and_pack, with_one_lot,
}
import ./stock

with scenarios

test "packing takes the packets' weight from the lot, and a later test leaves them alone"
    with test_tabs {
  play(() => {
    (tom, ann, apex, a1) = with_one_lot(1_000)
    _ = (place(ann, apex, 4), place(ann, apex, 1))
    tab = tom.open_tab("/orders/1")
    tab.click("Apex is weighed")
    tab.click("Mark as packed")
    expect tab.has_text(css("dialog"), "4 packets and 600 g of seed")
    tab.click("Yes, it's packed")
    expect tab.is_visible("Packed by tom on Mar 1, 2027.") and not tab.is_visible("Mark as packed")

    record_test(tom, a1, 60)
    kill()
    start([])
    tab.visit("/orders/1")
    expect tab.texts(css(".weight")) == ["4 × 150 g"] and figures(tab)[3] == "600 g"
    expect tab.is_visible("80% germination · 500 seeds/g")
    tab.visit("/orders/2")
    expect tab.texts(css(".weight")) == ["1 × 200 g"]
    tab.visit("/lots/{a1}")
    expect tab.texts(css(".history .change")) == ["−600 g", "+1,000 g"]
    expect tab.is_visible("Packed for order 1") and on_hand(tom) == [400]
    expect ann.open_tab("/lots/{a1}").is_visible("Packed for an order")
  })
}

test "packing at outdated weights is refused, whether they went up or down" {
  play(() => {
    (tom, ann, apex, a1) = with_one_lot(1_000)
    outdated = tom.send(Server.orders.one(place(ann, apex, 4))).weights
    record_test(tom, a1, each(75, 100))
    tick(tom, 1, apex)
    expect tom.send(Server.packing.pack(Seen.of(outdated))) fails e
      and e.message.starts_with("The weights have changed since you saw them")
    expect on_hand(tom) == [1_000]
  })
}

test "a test that changes no weight doesn't get in the way" {
  play(() => {
    (tom, ann, apex, a1) = with_one_lot(1_000)
    seen = tom.send(Server.orders.one(place(ann, apex, 4))).weights
    tick(tom, 1, apex)
    record_test(tom, a1, 80.5)
    tom.send(Server.packing.pack(Seen.of(seen)))
    expect on_hand(tom) == [400]
  })
}

test "a press is refused if a test came while it was being confirmed, or on its way"
    with test_tabs {
  play(() => {
    (tom, ann, apex, a1) = with_one_lot(1_000)
    tab = technician("tess").open_tab("/orders/{place(ann, apex, 4)}")
    is_press_first = each(false, true)
    tab.click("Apex is weighed")
    tab.click("Mark as packed")
    if is_press_first {
      tab.set_network(:late_request(2s))
      tab.click("Yes, it's packed")
    }

    record_test(tom, a1, 75)
    wait(10s)
    if not is_press_first {
      tab.click("Use the new weights")
      tab.click("Yes, it's packed")
    }

    expect tab.has_text(css("body"), "so the order wasn't packed") and on_hand(tom) == [1_000]
    if is_press_first { tab.click("Use the new weights") }
    expect tab.texts(css(".weight")) == ["4 × 160 g"]

    tab.set_network(:ok)
    tab.click("Apex is weighed")
    tab.click("Mark as packed")
    tab.click("Yes, it's packed")
    expect on_hand(tom) == [360]
  })
}

test "an order that no longer fits can't take the seed that an earlier one holds" with test_tabs {
  play(() => {
    (tom, ann, apex, a1) = with_one_lot(1_000)
    _ = (place(ann, apex, 4), place(ann, apex, 2))
    record_test(tom, a1, 60)
    expect tom.open_tab("/orders/2").is_disabled("Mark as packed")
    expect pack(tom, 2) fails e
      and e.message == "Lot A1 no longer has enough Apex, so the order wasn't packed."
    weigh_and_pack(tom, 1)
    expect on_hand(tom) == [200]
  })
}

test "a researcher can't pack even their own order" with test_tabs {
  play(() => {
    (_, ann, apex, _) = with_one_lot(1_000)
    tab = ann.open_tab("/orders/{place(ann, apex, 4)}")
    expect not tab.is_visible("Mark as packed") and not tab.is_visible("Apex is weighed")
    expect pack(ann, 1) fails e and e.kind is :forbidden
  })
}

test "of two technicians who pack one order at once, the second is told that it's packed" {
  play(() => {
    (tom, ann, apex, _) = with_one_lot(2_000)
    packing = Server.packing.pack(Seen.of(tom.send(Server.orders.one(place(ann, apex, 4))).weights))
    tick(tom, 1, apex)
    both = [copy tom, technician("tess")]
    simulate(only: [], () => {
      replies = tasks.map_index(2, i => both[i].post_call(packing))
      expect replies.count(reply => reply.status() == 200) == 1 and on_hand(tom) == [1_400]
      expect replies.any(reply => reply.contains("This order has already been packed."))
    })
  })
}

test "when a test races with packing, the order is packed first or not at all" {
  play(() => {
    (tom, ann, apex, a1) = with_one_lot(1_000)
    seen = Seen.of(tom.send(Server.orders.one(place(ann, apex, 4))).weights)
    tick(tom, 1, apex)
    tess = technician("tess")
    simulate(only: [], () => {
      replies = tasks.map_index(2, i => {
        if i == 0 { return tom.post_call(Server.packing.pack(seen)) }
        tess.post_call(Server.stock.record_test(a1, 75, day("2027-03-01")))
      })

      grams = tom.send(Server.orders.one(1)).summary.grams
      expect (grams, on_hand(tom)[0])
        == if replies[0].status() == 200 { (some(600), 400) } else { (some(640), 1_000) }
    })
  })
}

test "seed leaves the lot once, even if the server crashes or its disk fails" {
  play(() => {
    (tom, ann, apex, _) = with_one_lot(2_000)
    packing = Server.packing.pack(Seen.of(tom.send(Server.orders.one(place(ann, apex, 4))).weights))
    tick(tom, 1, apex)
    same_call = tom.with_header("idempotency-key", "k1")
    _ = simulate(() => same_call.post_call(packing))
    same_call.send(packing)
    expect on_hand(tom) == [1_400] and tom.send(Server.orders.one(1)).summary.stage is :packed
  })
}
