import calls { Edit }
import tasks
import test_tabs { css }
import server/scenarios { kill, start, wait }
import ./main { play }
import ./ordering { Item }
import ./orders
import ./shortage
import ./station {
  add_lot, day, figures, items_of, on_hand, order_of, pack, place, record_test, reweigh, set_count,
  technician, tick, tick_of, weigh_and_pack, with_apex_and_blaze, with_one_lot, with_three_blocks,
}
import ./stock

with scenarios

test "packing takes the packets' weight from the lot, and a later test leaves them alone"
    with test_tabs {
  play(() => {
    (tom, ann, apex, a1) = with_one_lot(1_000)
    _ = (place(ann, apex, 4), place(ann, apex, 1))
    tab = tom.open_tab("/orders/1")
    tab.click("Apex is weighed")
    tab.click("Mark as packed")
    expect tab.has_text(css("dialog"), "4 packets and 600 g of seed")
    tab.click("Yes, it's packed")
    expect tab.is_visible("Packed by tom on Mar 1, 2027.") and not tab.is_visible("Mark as packed")

    record_test(tom, a1, 60)
    kill()
    start([])
    tab.visit("/orders/1")
    expect tab.texts(css(".weight")) == ["4 × 150 g"] and figures(tab)[3] == "600 g"
    expect tab.is_visible("80% germination · 500 seeds/g")
    tab.visit("/orders/2")
    expect tab.texts(css(".weight")) == ["1 × 200 g"]
    tab.visit("/lots/{a1}")
    expect tab.texts(css(".history .change")) == ["−600 g", "+1,000 g"]
    expect tab.is_visible("Packed for order 1") and on_hand(tom) == [400]
    expect ann.open_tab("/lots/{a1}").is_visible("Packed for an order")
  })
}

test "packing at outdated weights is refused, whether they went up or down" {
  play(() => {
    (tom, ann, apex, a1) = with_one_lot(1_000)
    outdated = tom.send(Server.orders.one(place(ann, apex, 4))).weights
    record_test(tom, a1, each(75, 100))
    tick(tom, 1, apex)
    expect tom.send(Server.packing.pack(Seen.of(outdated))) fails e
      and e.message.starts_with("The weights have changed since you saw them")
    expect on_hand(tom) == [1_000]
  })
}

test "a test that changes no weight doesn't get in the way" {
  play(() => {
    (tom, ann, apex, a1) = with_one_lot(1_000)
    seen = tom.send(Server.orders.one(place(ann, apex, 4))).weights
    tick(tom, 1, apex)
    record_test(tom, a1, 80.5)
    tom.send(Server.packing.pack(Seen.of(seen)))
    expect on_hand(tom) == [400]
  })
}

test "a press is refused if a test came while it was being confirmed, or on its way"
    with test_tabs {
  play(() => {
    (tom, ann, apex, a1) = with_one_lot(1_000)
    tab = technician("tess").open_tab("/orders/{place(ann, apex, 4)}")
    is_press_first = each(false, true)
    tab.click("Apex is weighed")
    tab.click("Mark as packed")
    if is_press_first {
      tab.set_network(:late_request(2s))
      tab.click("Yes, it's packed")
    }

    record_test(tom, a1, 75)
    wait(10s)
    if not is_press_first {
      tab.click("Use the new weights")
      tab.click("Yes, it's packed")
    }

    expect tab.has_text(css("body"), "so the order wasn't packed") and on_hand(tom) == [1_000]
    if is_press_first { tab.click("Use the new weights") }
    expect tab.texts(css(".weight")) == ["4 × 160 g"]

    tab.set_network(:ok)
    tab.click("Apex is weighed")
    tab.click("Mark as packed")
    tab.click("Yes, it's packed")
    expect on_hand(tom) == [360]
  })
}

test "an order that no longer fits can't take the seed that an earlier one holds" with test_tabs {
  play(() => {
    (tom, ann, apex, a1) = with_one_lot(1_000)
    _ = (place(ann, apex, 4), place(ann, apex, 2))
    record_test(tom, a1, 60)
    expect tom.open_tab("/orders/2").is_disabled("Mark as packed")
    expect pack(tom, 2) fails e
      and e.message == "Lot A1 no longer has enough Apex, so the order wasn't packed."
    weigh_and_pack(tom, 1)
    expect on_hand(tom) == [200]
  })
}

test "a researcher can't pack even their own order" with test_tabs {
  play(() => {
    (_, ann, apex, _) = with_one_lot(1_000)
    tab = ann.open_tab("/orders/{place(ann, apex, 4)}")
    expect not tab.is_visible("Mark as packed") and not tab.is_visible("Apex is weighed")
    expect pack(ann, 1) fails e and e.kind is :forbidden
  })
}

test "of two technicians who pack one order at once, the second is told that it's packed" {
  play(() => {
    (tom, ann, apex, _) = with_one_lot(2_000)
    packing = Server.packing.pack(Seen.of(tom.send(Server.orders.one(place(ann, apex, 4))).weights))
    tick(tom, 1, apex)
    both = [copy tom, technician("tess")]
    simulate(only: [], () => {
      replies = tasks.map_index(2, i => both[i].post_call(packing))
      expect replies.count(reply => reply.status() == 200) == 1 and on_hand(tom) == [1_400]
      expect replies.any(reply => reply.contains("This order has already been packed."))
    })
  })
}

test "when a test races with packing, the order is packed first or not at all" {
  play(() => {
    (tom, ann, apex, a1) = with_one_lot(1_000)
    seen = Seen.of(tom.send(Server.orders.one(place(ann, apex, 4))).weights)
    tick(tom, 1, apex)
    tess = technician("tess")
    simulate(only: [], () => {
      replies = tasks.map_index(2, i => {
        if i == 0 { return tom.post_call(Server.packing.pack(seen)) }
        tess.post_call(Server.stock.record_test(a1, 75, day("2027-03-01")))
      })

      grams = tom.send(Server.orders.one(1)).summary.grams
      expect (grams, on_hand(tom)[0])
        == if replies[0].status() == 200 { (some(600), 400) } else { (some(640), 1_000) }
    })
  })
}

test "seed leaves the lot once, even if the server crashes or its disk fails" {
  play(() => {
    (tom, ann, apex, _) = with_one_lot(2_000)
    packing = Server.packing.pack(Seen.of(tom.send(Server.orders.one(place(ann, apex, 4))).weights))
    tick(tom, 1, apex)
    same_call = tom.with_header("idempotency-key", "k1")
    _ = simulate(() => same_call.post_call(packing))
    same_call.send(packing)
    expect on_hand(tom) == [1_400] and tom.send(Server.orders.one(1)).summary.stage is :packed
  })
}

// ## Ticks

test "an order is packed only once every variety is ticked off at today's weights" with test_tabs {
  play(() => {
    (tom, _, _, lot_ids) = with_apex_and_blaze(1_000)
    (tab, a1) = (tom.open_tab("/orders/1"), lot_ids[0])
    expect tab.is_visible("2 varieties left to tick off") and tab.is_disabled("Mark as packed")
    tab.click("Apex is weighed")
    expect tab.is_visible("1 variety left to tick off") and tab.is_disabled("Mark as packed")
    expect pack(tom, 1) fails e
      and e.message == "Blaze hasn't been ticked off. Weigh it and tick it off first."
    expect on_hand(tom) == [1_000, 1_000]

    tab.click("Blaze is weighed")
    record_test(tom, a1, 75)
    tess = technician("tess")
    fresh = tess.open_tab("/orders/1")
    expect fresh.is_visible("1 variety left to tick off") and fresh.is_disabled("Mark as packed")
    expect pack(each(copy tom, copy tess), 1) fails e and e.message.starts_with("Apex")

    fresh.click("Apex is weighed")
    expect not fresh.has_text(css(".pack-bar"), "left to tick off")
    fresh.click("Mark as packed")
    fresh.click("Yes, it's packed")
    expect on_hand(tom) == [360, 400]
  })
}

test "a variety that was weighed before a new test has to be weighed again" with test_tabs {
  play(() => {
    (tom, _, _, lot_ids) = with_apex_and_blaze(1_000)
    (tab, a1) = (tom.open_tab("/orders/1"), lot_ids[0])
    tab.click("Apex is weighed")
    expect tab.texts(css(".pack-bar")) == ["1 variety left to tick off Mark as packed"]
    expect tab.count(css("progress")) == 0
    tab.click("Blaze is weighed")

    // The next morning, a fresh screen has the new weights, but the packets have the old ones.
    record_test(tom, a1, 75)
    tab.reload()
    tab.click("Use the new weights")
    wait(1s)
    expect tab.texts(css(".outdated p")) == [
      "Weigh these again. They were weighed as 4 × 150 g from lot A1, which is no longer right.",
    ]
    expect tab.is_disabled("Mark as packed")
    expect pack(tom, 1) fails e and e.message.starts_with("Apex was weighed before")

    (button, is_left) = each(("Apex is weighed", false), ("I've emptied them", true))
    tab.click(button)
    expect tab.texts(css(".pack-bar p"))
      == if is_left { ["1 variety left to tick off"] } else { [] }
    if is_left {
      expect pack(tom, 1) fails e and e.message.starts_with("Apex hasn't been ticked off")
      tab.click("Apex is weighed")
    }

    pack(tom, 1)
    expect on_hand(tom) == [360, 400]
  })
}

test "a researcher is told in words which varieties are weighed at today's weights" with test_tabs {
  play(() => {
    (tom, ann, variety_ids, lot_ids) = with_three_blocks()
    for i in [0, 2] { tick(tom, 1, variety_ids[i]) }
    record_test(tom, lot_ids[0], 75)
    tab = ann.open_tab("/orders/1")
    expect tab.texts(css(".line")).map(card => card.ends_with(" Weighed")) == [false, false, true]
  })
}

test "a tick is refused at outdated weights, when the variety is short, and from a researcher" {
  play(() => {
    (tom, ann, apex, a1) = with_one_lot(700)
    seen = tom.send(Server.orders.one(place(ann, apex, 4))).weights.batches[0]
    ticking = Server.packing.tick(1, apex, Seen.of(seen))
    expect ann.send(ticking) fails e and e.kind is :forbidden
    expect ann.send(Server.packing.clear_tick(1, apex, Seen.of(seen))) fails e
      and e.kind is :forbidden
    record_test(tom, a1, 75)
    expect tom.send(ticking) fails e and e.message.contains("weights have changed")
    record_test(tom, a1, 60)
    expect tom.send(ticking) fails e and e.message.contains("no longer fits")
  })
}

test "a tick isn't lost when the researcher's change takes the variety to another lot" {
  play(() => {
    (tom, ann, apex, _) = with_one_lot(700)
    seen = tom.send(Server.orders.one(place(ann, apex, 4))).weights.batches[0]
    tom.send(Server.packing.tick(1, apex, Seen.of(seen)))
    _ = add_lot(tom, apex, "A2", 900)
    set_count(ann, 1, 5)
    expect pack(tom, 1) fails e and e.message.starts_with("Apex was weighed before")
  })
}

test "a researcher can't get rid of a tick by taking its variety out of the order" {
  play(() => {
    (tom, ann, variety_ids, _) = with_apex_and_blaze(1_000)
    (apex, both) = (variety_ids[0], order_of(items_of(variety_ids, [4, 4])))
    seen = tom.send(Server.orders.one(1)).weights.batches[0]
    tom.send(Server.packing.tick(1, apex, Seen.of(seen)))

    dropping = Server.ordering.change(1, Edit.of(both, order_of([copy both.items[1]])))
    expect ann.send(dropping) fails e
      and e.message
        == "Apex has been weighed out. To remove it, ask a technician to clear its tick."
    tom.send(Server.packing.clear_tick(1, apex, Seen.of(seen)))
    expect ann.send(dropping).items.size == 1
  })
}

test "a tick can be cleared while its variety is short" with test_tabs {
  play(() => {
    (tom, ann, apex, a1) = with_one_lot(1_000)
    tab = tom.open_tab("/orders/{place(ann, apex, 4)}")
    tab.click("Apex is weighed")
    reweigh(tom, a1, 500)
    tab.reload()
    tab.click("Apex is weighed")
    expect tick_of(tom, 1) is :unweighed
  })
}

test "whatever becomes of a ticked variety, its screen shows the tick and can clear it"
    with test_tabs {
  play(() => {
    (tom, ann, apex, a1) = with_one_lot(1_000)
    tab = tom.open_tab("/orders/{place(ann, apex, 4)}")
    tab.click("Apex is weighed")
    record_test(tom, a1, each(80, 75, 0))
    if each(false, true) {
      reweigh(tom, a1, 500)
      a2 = add_lot(tom, apex, "A2", 1_000)
      if each(false, true) { ann.send(Server.shortage.move(1, apex, a2)) }
    }

    tab.reload()
    if tick_of(tom, 1) is :outdated(_, _) {
      tab.click("Use the new weights")
      wait(1s)
    }

    tab.click(css(".outdated button, .tick[aria-pressed=true]"))
    expect tick_of(tom, 1) is :unweighed
  })
}

test "a clearing that arrives late doesn't remove a newer tick" with test_tabs {
  play(() => {
    (tom, ann, apex, a1) = with_one_lot(1_000)
    tick(tom, place(ann, apex, 4), apex)
    record_test(tom, a1, 75)
    tab = technician("tess").open_tab("/orders/1")
    tab.set_network(:late_request(2s))
    tab.click("I've emptied them")
    tick(tom, 1, apex)
    wait(10s)
    expect tick_of(tom, 1) is :weighed
    expect tab.has_text(css("body"), "so it wasn't cleared")
    pack(tom, 1)
    expect on_hand(tom) == [360]
  })
}

type Meanwhile = nothing | cleared | same_tick | other_weights | other_count | other_lot

test "a clearing removes just the tick that its screen showed, whichever button sent it"
    with test_tabs {
  play(() => {
    (tom, ann, apex, a1) = with_one_lot(1_000)
    tick(tom, place(ann, apex, 4), apex)
    record_test(tom, a1, each(80, 75))
    tab = technician("tess").open_tab("/orders/1")
    tab.set_network(:late_request(2s))
    tab.click(css(".outdated button, .tick[aria-pressed=true]"))

    meanwhile = each(Meanwhile.all)
    record_test(tom, a1, if meanwhile is :other_weights { 60 } else { 80 })
    match meanwhile {
      :cleared => tom.open_tab("/orders/1").click("Apex is weighed")
      :other_count => set_count(ann, 1, 5)
      :other_lot => {
        reweigh(tom, a1, 500)
        ann.send(Server.shortage.move(1, apex, add_lot(tom, apex, "A2", 1_000)))
        tom.open_tab("/orders/1").click("I've emptied them")
      }
      else => {}
    }

    if meanwhile is not :nothing | :cleared { tick(tom, 1, apex) }
    wait(10s)
    is_another = meanwhile is :other_weights | :other_count | :other_lot
    expect tick_of(tom, 1) == if is_another { :weighed } else { :unweighed }
    expect tab.has_text(css("body"), "so it wasn't cleared") == is_another
  })
}
