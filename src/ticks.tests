// Ticking off a variety, and all that follows from a tick. warnings.tests has the page's warning.
import calls { Edit, Seen }
import tasks
import test_tabs { css }
import server/scenarios { TestClient, kill, start, wait }
import ../share/packets { Plots }
import ./lots
import ./main { play }
import ./ordering { Item }
import ./orders { OrderPage }
import ./packing
import ./planning
import ./seed { LotDetails }
import ./shortage
import ./station {
  add_lot, book_row, cancel, changes_in, close_lot, draw, edit_lot, first_plots, is_warned,
  items_of, on_hand, order_of, outline, pack, place, place_items, plot_numbers, plots, plots_in,
  queue_of, record_test, remove_plan, rename_apex, revision, reweigh, set_count, set_items,
  shown_draw, stages, swap, technician, thin_plots, tick, tick_all, tick_of, with_apex_and_blaze,
  with_four_lots, with_moved_tick, with_one_lot, with_three_blocks, with_two_blocks,
}

with scenarios

// ## Ticking off

test "an order is packed only once every variety is ticked off at today's weights" with test_tabs {
  play(() => {
    (tom, _, _, lot_ids) = with_apex_and_blaze(1_000)
    (tab, a1) = (tom.open_tab("/orders/1"), lot_ids[0])
    expect tab.is_visible("2 varieties left to tick off") and tab.is_disabled("Mark as packed")
    tab.click("Apex is weighed")
    expect tab.is_visible("1 variety left to tick off") and tab.is_disabled("Mark as packed")
    expect pack(tom, 1) fails e
      and e.message == "Blaze hasn't been ticked off. Weigh it and tick it off first."
    expect on_hand(tom) == [1_000, 1_000]

    tab.click("Blaze is weighed")
    record_test(tom, a1, 75)
    tess = technician("tess")
    fresh = tess.open_tab("/orders/1")
    expect fresh.is_visible("1 variety left to tick off") and fresh.is_disabled("Mark as packed")
    expect pack(each(copy tom, copy tess), 1) fails e and e.message.starts_with("Apex")

    fresh.click("Apex is weighed")
    expect not fresh.has_text(css(".pack-bar"), "left to tick off")
    fresh.click("Mark as packed")
    fresh.click("Yes, it's packed")
    expect on_hand(tom) == [360, 400]
  })
}

test "a researcher is told in words which varieties are weighed at today's weights" with test_tabs {
  play(() => {
    (tom, ann, variety_ids, lot_ids) = with_three_blocks()
    for i in [0, 2] { tick(tom, 1, variety_ids[i]) }
    record_test(tom, lot_ids[0], 75)
    tab = ann.open_tab("/orders/1")
    expect tab.texts(css(".line")).map(card => card.ends_with(" Weighed")) == [false, false, true]
  })
}

test "a tick is refused at outdated weights, when the variety is short, and from a researcher" {
  play(() => {
    (tom, ann, apex, a1) = with_one_lot(700)
    seen = tom.send(Server.orders.one(place(ann, apex, 4))).weights.batches[0]
    ticking = Server.packing.tick(1, apex, Seen.of(seen))
    expect ann.send(ticking) fails e and e.kind is :forbidden
    expect ann.send(Server.packing.clear_tick(1, apex, Seen.of(seen))) fails e
      and e.kind is :forbidden
    record_test(tom, a1, 75)
    expect tom.send(ticking) fails e and e.message.contains("weights have changed")
    record_test(tom, a1, 60)
    expect tom.send(ticking) fails e and e.message.contains("no longer fits")
  })
}

// ## Ticking off numbered packets

// Ticks off an order's first variety, from a screen that may be outdated.
fn tick_from(staff: TestClient, screen: OrderPage) {
  (line, seen) = (screen.lines[0], Seen.of(screen.weights.batches[0]))
  staff.send(Server.packing.tick(1, line.variety_id, seen, seen_numbers: Seen.of(line.numbers)))
}

const numbers_refusal =
  "Those plot numbers have changed since you saw them. Label the packets with the new ones."

test "a tick is refused unless its screen showed the present numbers, and the technician is told"
    with test_tabs {
  play(() => {
    (tom, ann, apex, _) = with_one_lot(5_000)
    tab = tom.open_tab("/orders/{place(ann, apex, 4)}")
    unnumbered = tom.send(Server.orders.one(1))
    draw(ann, 1, 2)
    expect tick_from(tom, unnumbered) fails e and e.message == numbers_refusal
    expect tom.send(Server.packing.tick(1, apex, Seen.of(unnumbered.weights.batches[0]))) fails e
      and e.message == numbers_refusal
    wait(11m)
    expect tab.is_visible("The plot numbers have changed since you saw them")
    expect changes_in(tab) == ["Apex had no plot numbers, and now has."]
    tab.click("Use the new plot numbers")
    expect tab.texts(css(".plot-numbers")) == ["Plots 1001, 1002, 2001, 2002"]

    in_two_blocks = tom.send(Server.orders.one(1))
    draw(ann, 1, 4)
    expect tick_from(tom, in_two_blocks) fails e and e.message == numbers_refusal
    wait(10s)
    expect changes_in(tab) == ["Apex had plots 1001, 1002, 2001, 2002."]
    tab.click("Use the new plot numbers")
    expect tab.texts(css(".plot-numbers")) == ["Plots 1001, 2001, 3001, 4001"]
    wait(1s)
    tab.click("Apex is weighed")
    expect tick_of(tom, 1) is :weighed
  })
}

test "a tick on its way is refused if the plan is removed meanwhile" with test_tabs {
  play(() => {
    (tom, ann, _, _) = with_three_blocks()
    tab = tom.open_tab("/orders/1")
    tab.set_network(:late_request(2s))
    tab.click("Apex is weighed")
    remove_plan(ann, 1)
    wait(10s)
    expect tick_of(tom, 1) is :unweighed
    expect tab.count(css(".changes li")) == 3 and tab.count(css(".plot-numbers")) == 0
  })
}

test "a tick is refused if two kinds of plot have swapped numbers, but not for the draw's alone" {
  play(() => {
    (tom, ann, apex, _) = with_one_lot(5_000)
    _ = place_items(ann, [Item { variety_id: apex, plots: [plots(1), thin_plots(1)] }])
    draw(ann, 1, 1)
    screen = tom.send(Server.orders.one(1))
    while plot_numbers(ann, 1)["Apex"] == screen.lines[0].numbers { draw(ann, 1, 1) }
    expect tick_from(tom, screen) fails e and e.message == numbers_refusal
    while plot_numbers(ann, 1)["Apex"] != screen.lines[0].numbers { draw(ann, 1, 1) }
    tick_from(tom, screen)
  })
}

test "another variety's late entry doesn't stop a tick" {
  play(() => {
    (tom, ann, variety_ids, _) = with_three_blocks()
    screen = tom.send(Server.orders.one(1))
    set_items(ann, 1, items_of(variety_ids, [3, 6, 0, 3]))
    tick_from(tom, screen)
  })
}

test "a technician is told of a swap, and can't tick off its old numbers" with test_tabs {
  play(() => {
    (tom, ann, variety_ids, _) = with_two_blocks()
    ((a, b, _), others) = (first_plots(ann), plots_in(ann, 2))
    tick(tom, 1, variety_ids[2])
    expect ann.open_tab("/orders/1").has_text(css(".line:last-of-type"), "Weighed")
    tab = tom.open_tab("/orders/1")
    expect tab.texts(css(".pack-bar")) == ["2 varieties left to tick off Mark as packed"]

    tab.set_network(:late_request(2s))
    tab.click("Apex is weighed")
    expect swap(ann, 1, a, b)
    wait(10s)
    tab.set_network(:ok)
    expect tick_of(tom, 1) is :unweighed
    expect changes_in(tab)
      == ["Apex had plots {a}, {others[0]}.", "Blaze had plots {b}, {others[1]}."]

    for button in [
      "Use the new plot numbers",
      "Apex is weighed",
      "Blaze is weighed",
      "Mark as packed",
      "Yes, it's packed",
    ] {
      tab.click(button)
      wait(1s)
    }

    expect book_row(ann, a) == "1,{a},1,Blaze,2.00,1.50,20000,B1,80.0,150"
  })
}

test "a moved variety keeps its numbers, and is ticked off once its old packets are emptied"
    with test_tabs {
  play(() => {
    (tom, ann, apex, a1) = with_one_lot(700)
    draw(ann, place(ann, apex, 4), 4)
    tick(tom, 1, apex)
    a2 = add_lot(tom, apex, "A2", 1_200)
    record_test(tom, a1, 60)
    ann.send(Server.shortage.move(1, apex, a2))

    tab = tom.open_tab("/orders/1")
    expect tab.texts(css(".plot-numbers")) == ["Plots 1001, 2001, 3001, 4001"]
    expect tom.send(Server.lots.one(a1)).free == 700
    expect tab.texts(css(".outdated strong")) == ["Empty these packets back into lot A1."]
    expect tick(tom, 1, apex) fails e and e.message.contains("back into lot A1")

    tab.click("I've emptied them")
    tab.click("Apex is weighed")
    expect tab.texts(css(".pack-bar")) == ["Mark as packed"] and tab.is_visible("Lot A2")
    expect tab.texts(css(".weight")) == ["4 × 150 g"] and shown_draw(ann, 1) == 1
  })
}

// ## Outdated ticks

test "a variety that was weighed before a new test has to be weighed again" with test_tabs {
  play(() => {
    (tom, _, _, lot_ids) = with_apex_and_blaze(1_000)
    (tab, a1) = (tom.open_tab("/orders/1"), lot_ids[0])
    tab.click("Apex is weighed")
    expect tab.texts(css(".pack-bar")) == ["1 variety left to tick off Mark as packed"]
    expect tab.count(css("progress")) == 0
    tab.click("Blaze is weighed")

    // The next morning, a fresh screen has the new weights, but the packets have the old ones.
    record_test(tom, a1, 75)
    tab.reload()
    tab.click("Use the new weights")
    wait(1s)
    expect tab.texts(css(".outdated p")) == [
      "Weigh these again. They were weighed as 4 × 150 g from lot A1, which is no longer right.",
    ]
    expect tab.is_disabled("Mark as packed")
    expect pack(tom, 1) fails e and e.message.starts_with("Apex was weighed before")

    (button, is_left) = each(("Apex is weighed", false), ("I've emptied them", true))
    tab.click(button)
    expect tab.texts(css(".pack-bar p"))
      == if is_left { ["1 variety left to tick off"] } else { [] }
    if is_left {
      expect pack(tom, 1) fails e and e.message.starts_with("Apex hasn't been ticked off")
      tab.click("Apex is weighed")
    }

    pack(tom, 1)
    expect on_hand(tom) == [360, 400]
  })
}

test "a tick isn't lost when the researcher's change takes the variety to another lot" {
  play(() => {
    (tom, ann, apex, _) = with_one_lot(700)
    seen = tom.send(Server.orders.one(place(ann, apex, 4))).weights.batches[0]
    tom.send(Server.packing.tick(1, apex, Seen.of(seen)))
    _ = add_lot(tom, apex, "A2", 900)
    set_count(ann, 1, 5)
    expect pack(tom, 1) fails e and e.message.starts_with("Apex was weighed before")
  })
}

test "a short variety's outdated packets go back into the lot that they came from" with test_tabs {
  play(() => {
    (tom, ann, apex, a1) = with_one_lot(700)
    tick(tom, place(ann, apex, 4), apex)
    a2 = add_lot(tom, apex, "A2", 1_200)
    _ = place(ann, apex, 4)
    record_test(tom, a1, 60)
    tab = tom.open_tab("/orders/1")
    expect tab.texts(css(".outdated p")) == [
      "Empty these packets back into lot A1. They were weighed as 4 × 150 g from lot A1, which is no longer right.",
    ]
    expect tab.is_visible("1 variety left to tick off")

    tab.click("Move to lot A2")
    expect tab.texts(css(".outdated strong")) == ["Empty these packets back into lot A1."]
    reweigh(tom, a2, 1_000)
    tab.reload()
    expect tab.texts(css(".outdated strong")) == ["Empty these packets back into lot A1."]
  })
}

test "a tick stays outdated when the test is corrected, until a technician renews it"
    with test_tabs {
  play(() => {
    (tom, ann, apex, a1) = with_one_lot(700)
    tick(tom, place(ann, apex, 4), apex)
    record_test(tom, a1, 60)
    record_test(tom, a1, 80)
    if each(false, true) {
      kill()
      start([])
    }

    expect stages(ann) == [:ready] and tick_of(tom, 1) is not :weighed
    expect not ann.open_tab("/orders/1").is_visible("Weighed")
    expect pack(tom, 1) fails e
      and e.message
        == "Apex has changed since it was weighed. Check its packets and tick it off again."
    expect cancel(each(copy ann, copy tom), 1) fails e and e.message.starts_with("Apex")

    tab = technician("tess").open_tab("/orders/1")
    expect tab.attribute("Apex is weighed", "aria-pressed") == "false"
    expect tab.texts(css(".outdated p")) == [
      "Check these packets, and tick them off again. Their weights or lot changed after they were weighed, so they may have been emptied.",
    ]
    expect tab.texts(css(".pack-bar p"))
      == ["Apex has to be checked and ticked off again first.", "1 variety left to tick off"]

    tab.click("Apex is weighed")
    tab.click("Mark as packed")
    tab.click("Yes, it's packed")
    expect on_hand(tom) == [100]
  })
}

test "only a change to its packets outdates a tick, which is still served first" {
  play(() => {
    (tom, ann, apex, a1) = with_one_lot(5_000)
    _ = (place(ann, apex, 1), place(ann, apex, 4))
    tick(tom, 2, apex)
    record_test(tom, a1, 80.1)
    expect tick_of(tom, 2) is :weighed
    record_test(tom, a1, 60, on: "2027-02-28")
    expect tick_of(tom, 2) is :weighed
    set_items(ann, 2, items_of([apex], [4]), note: "No hurry")
    expect tick_of(tom, 2) is :weighed

    set_count(ann, 2, 5)
    set_count(ann, 2, 4)
    expect tick_of(tom, 2) is :outdated(_, _)
    expect queue_of(tom, a1) == [2, 1]
  })
}

test "a new size outdates a tick, even if its packets weigh the same" with test_tabs {
  play(() => {
    (tom, ann, apex, _) = with_one_lot(5_000)
    tick(tom, place(ann, apex, 4), apex)
    set_items(ann, 1, [
      Item { variety_id: apex, plots: [Plots { ..plots(4), length: 3, width: 1 }] },
    ])

    tab = tom.open_tab("/orders/1")
    expect tab.texts(css(".weight")) == ["4 × 150 g"]
    expect tab.texts(css(".outdated strong")) == ["Weigh these again."]
    expect pack(tom, 1) fails e
      and e.message == "Apex was weighed before its weights changed. Weigh it again first."

    tab.click("Apex is weighed")
    pack(tom, 1)
    expect on_hand(tom) == [4_400]
  })
}

test "new names, a shelf, closing and reweighing outdate no tick, and warn nobody" with test_tabs {
  play(() => {
    (tom, ann, apex, a1) = with_one_lot(5_000)
    tick(tom, place(ann, apex, 4), apex)
    tab = technician("tess").open_tab("/orders/1")
    rename_apex(tom, apex, "Zenith")
    edit_lot(tom, a1, details => { details = LotDetails { ..details, code: "Z1", shelf: "B2" } })
    close_lot(tom, a1)
    reweigh(tom, a1, 600)

    tab.reload()
    expect tab.has_text(css(".source"), "Lot Z1 · Shelf B2") and not is_warned(tab)
    expect tab.attribute("Zenith is weighed", "aria-pressed") == "true"
    tab.click("Mark as packed")
    tab.click("Yes, it's packed")
    expect on_hand(tom) == [0]
  })
}

test "a recount that's taken back outdates just the ticks whose packets it changed" {
  play(() => {
    (tom, ann, apex, a1) = with_one_lot(5_000)

    // At 510 seeds per gram, 150 g becomes 148 g, and 15 g stays as it is.
    var sparse = items_of([apex], [4])
    sparse[0].plots[0].rate = 2_000
    _ = (place(ann, apex, 4), place_items(ann, sparse))
    for number in 1..=2 { tick(tom, number, apex) }
    edit_lot(tom, a1, details => { details.seeds_per_gram = 510 })
    edit_lot(tom, a1, details => { details.seeds_per_gram = 500 })
    expect tick_of(tom, 1) is not :weighed and tick_of(tom, 2) is :weighed
  })
}

test "a tick stays outdated when its variety moves back, and is emptied if that's then short"
    with test_tabs {
  play(() => {
    (tom, ann, apex, a1) = with_one_lot(700)
    tick(tom, place(ann, apex, 4), apex)
    a2 = add_lot(tom, apex, "A2", 700)
    for (from, to) in [(a1, a2), (a2, a1)] {
      reweigh(tom, from, 500)
      ann.send(Server.shortage.move(1, apex, to))
      reweigh(tom, from, 700)
    }

    expect stages(ann) == [:ready] and tick_of(tom, 1) is not :weighed

    reweigh(tom, a1, 500)
    tab = tom.open_tab("/orders/1")
    expect tab.texts(css(".outdated p")) == [
      "Empty these packets back into lot A1. Their weights or lot changed after they were weighed, so they may have been emptied.",
    ]
    tab.click("I've emptied them")
    expect tick_of(tom, 1) is :unweighed
  })
}

// ## Clearing a tick

test "a tick can be cleared while its variety is short" with test_tabs {
  play(() => {
    (tom, ann, apex, a1) = with_one_lot(1_000)
    tab = tom.open_tab("/orders/{place(ann, apex, 4)}")
    tab.click("Apex is weighed")
    reweigh(tom, a1, 500)
    tab.reload()
    tab.click("Apex is weighed")
    expect tick_of(tom, 1) is :unweighed
  })
}

test "whatever becomes of a ticked variety, its screen shows the tick and can clear it"
    with test_tabs {
  play(() => {
    (tom, ann, apex, a1) = with_one_lot(1_000)
    tab = tom.open_tab("/orders/{place(ann, apex, 4)}")
    tab.click("Apex is weighed")
    record_test(tom, a1, each(80, 75, 0))
    if each(false, true) {
      reweigh(tom, a1, 500)
      a2 = add_lot(tom, apex, "A2", 1_000)
      if each(false, true) { ann.send(Server.shortage.move(1, apex, a2)) }
    }

    tab.reload()
    if tick_of(tom, 1) is :outdated(_, _) {
      tab.click("Use the new weights")
      wait(1s)
    }

    tab.click(css(".outdated button, .tick[aria-pressed=true]"))
    expect tick_of(tom, 1) is :unweighed
  })
}

test "a clearing that arrives late doesn't remove a newer tick" with test_tabs {
  play(() => {
    (tom, ann, apex, a1) = with_one_lot(1_000)
    tick(tom, place(ann, apex, 4), apex)
    record_test(tom, a1, 75)
    tab = technician("tess").open_tab("/orders/1")
    tab.set_network(:late_request(2s))
    tab.click("I've emptied them")
    tick(tom, 1, apex)
    wait(10s)
    expect tick_of(tom, 1) is :weighed
    expect tab.has_text(css("body"), "so it wasn't cleared")
    pack(tom, 1)
    expect on_hand(tom) == [360]
  })
}

type Meanwhile = nothing | cleared | same_tick | other_weights | other_count | other_lot

test "a clearing removes just the tick that its screen showed, whichever button sent it"
    with test_tabs {
  play(() => {
    (tom, ann, apex, a1) = with_one_lot(1_000)
    tick(tom, place(ann, apex, 4), apex)
    record_test(tom, a1, each(80, 75))
    tab = technician("tess").open_tab("/orders/1")
    tab.set_network(:late_request(2s))
    tab.click(css(".outdated button, .tick[aria-pressed=true]"))

    meanwhile = each(Meanwhile.all)
    record_test(tom, a1, if meanwhile is :other_weights { 60 } else { 80 })
    match meanwhile {
      :cleared => tom.open_tab("/orders/1").click("Apex is weighed")
      :other_count => set_count(ann, 1, 5)
      :other_lot => {
        reweigh(tom, a1, 500)
        ann.send(Server.shortage.move(1, apex, add_lot(tom, apex, "A2", 1_000)))
        tom.open_tab("/orders/1").click("I've emptied them")
      }
      else => {}
    }

    if meanwhile is not :nothing | :cleared { tick(tom, 1, apex) }
    wait(10s)
    is_another = meanwhile is :other_weights | :other_count | :other_lot
    expect tick_of(tom, 1) == if is_another { :weighed } else { :unweighed }
    expect tab.has_text(css("body"), "so it wasn't cleared") == is_another
  })
}

// ## What a tick forbids

test "a refusal names the first variety in its way, as the order lists them" {
  play(() => {
    (tom, ann, variety_ids, lot_ids) = with_four_lots()
    items = items_of(variety_ids, [2, 2, 2]).reversed()
    _ = place_items(ann, items)
    for apex_then_blaze in variety_ids[..2] { tick(tom, 1, apex_then_blaze) }

    expect cancel(ann, 1) fails e
      and e.message
        == "Blaze has been weighed out. A technician must empty its packets and clear its tick first."

    // The counts don't divide by 3 either.
    expect draw(ann, 1, 3) fails e
      and e.message
        == "Blaze has been weighed out and labeled. To draw or remove a plan, ask a technician to clear its tick."
    expect set_items(ann, 1, items[..2]) fails e
      and e.message
        == "Apex has been weighed out. To remove it, ask a technician to clear its tick."
    remove_plan(ann, 1)
    expect shown_draw(ann, 1) is none

    expect pack(tom, 1) fails e
      and e.message == "Comet hasn't been ticked off. Weigh it and tick it off first."
    reweigh(tom, lot_ids[0], 299)
    expect pack(tom, 1) fails e
      and e.message == "Lot A1 no longer has enough Apex, so the order wasn't packed."
  })
}

const cancel_refusal =
  "Apex has been weighed out. A technician must empty its packets and clear its tick first."

test "an order can't be canceled until its tick is cleared" with test_tabs {
  play(() => {
    (tom, ann, apex, a1) = with_one_lot(600)
    tick(tom, place(ann, apex, 4), apex)
    tab = ann.open_tab("/orders/1")
    tab.click("Cancel the order")
    tab.click("Yes, cancel it")
    expect tab.has_text(css("dialog"), cancel_refusal)
    expect cancel(tom, 1) fails e and e.message == cancel_refusal
    expect ann.send(Server.lots.one(a1)).free == 0

    tom.open_tab("/orders/1").click("Apex is weighed")
    tab.click("Yes, cancel it")
    expect stages(ann) == [:canceled] and ann.send(Server.lots.one(a1)).free == 600
  })
}

test "a tick that's outdated, and from another lot, stops a cancellation too" {
  play(() => {
    (tom, ann, _, _, _) = with_moved_tick()
    expect cancel(each(ann, tom), 1) fails e and e.message == cancel_refusal
  })
}

test "when a tick races with a cancellation, just one of them is accepted" {
  play(() => {
    (tom, ann, apex, _) = with_one_lot(600)
    seen = tom.send(Server.orders.one(place(ann, apex, 4)))
    simulate(only: [], () => {
      replies = tasks.map_index(2, i => {
        if i == 0 {
          return ann.post_call(Server.ordering.cancel(Seen.of(seen.summary), ""))
        }

        tom.post_call(Server.packing.tick(1, apex, Seen.of(seen.weights.batches[0])))
      })

      expect replies.count(reply => reply.status() == 200) == 1
      expect stages(ann) == if replies[0].status() == 200 { [:canceled] } else { [:ready] }
    })
  })
}

test "a researcher can't get rid of a tick by taking its variety out of the order" {
  play(() => {
    (tom, ann, variety_ids, _) = with_apex_and_blaze(1_000)
    (apex, both) = (variety_ids[0], order_of(items_of(variety_ids, [4, 4])))
    seen = tom.send(Server.orders.one(1)).weights.batches[0]
    tom.send(Server.packing.tick(1, apex, Seen.of(seen)))

    dropping = Server.ordering.change(1, Edit.of(both, order_of([copy both.items[1]])))
    expect ann.send(dropping) fails e
      and e.message
        == "Apex has been weighed out. To remove it, ask a technician to clear its tick."
    tom.send(Server.packing.clear_tick(1, apex, Seen.of(seen)))
    expect ann.send(dropping).items.size == 1
  })
}

test "a variety whose tick is from another lot can't be ticked off until that's cleared"
    with test_tabs {
  play(() => {
    (tom, _, apex, a1, a2) = with_moved_tick()
    tab = tom.open_tab("/orders/1")
    expect tab.texts(css(".outdated strong")) == ["Empty these packets back into lot A1."]
    expect not tab.is_visible("Apex is weighed") and tom.send(Server.lots.one(a1)).free == 700
    expect tick(tom, 1, apex) fails e
      and e.message == "Empty the packets of Apex back into lot A1, and clear that tick first."
    expect tom.send(Server.lots.one(a1)).ticked_grams == 600

    tab.click("I've emptied them")
    tab.click("Apex is weighed")
    expect [a1, a2].map(id => tom.send(Server.lots.one(id)).ticked_grams) == [some(0), some(600)]
  })
}

test "no plan is drawn or removed while there's a tick, even an outdated one" {
  play(() => {
    (tom, ann, variety_ids, lot_ids) = with_three_blocks()
    tick(tom, 1, variety_ids[1])
    record_test(tom, lot_ids[1], each(80, 75))
    expect draw(ann, 1, 3) fails e and e.message.starts_with("Blaze has been weighed out")
    expect remove_plan(ann, 1) fails e and e.message.starts_with("Blaze has been weighed out")
  })
}

test "when a tick races with a draw, just one of them is accepted" {
  play(() => {
    (tom, ann, apex, _) = with_one_lot(5_000)
    seen = Seen.of(tom.send(Server.orders.one(place(ann, apex, 4))).weights.batches[0])
    simulate(only: [], () => {
      replies = tasks.map_index(2, i => {
        if i == 0 {
          return ann.post_call(Server.planning.draw(1, Seen.of(none), 2))
        }

        tom.post_call(Server.packing.tick(1, apex, seen))
      })

      expect replies.count(reply => reply.status() == 200) == 1
      expect (shown_draw(ann, 1) is none) == (tick_of(tom, 1) is :weighed)
    })
  })
}

test "a ticked variety's counts can't be changed, but its rate and the other varieties can" {
  play(() => {
    (tom, ann, variety_ids, lot_ids) = with_three_blocks()
    drawn = plot_numbers(ann, 1)
    tick(tom, 1, variety_ids[0])
    record_test(tom, lot_ids[0], 75)
    expect set_items(ann, 1, items_of(variety_ids, [6, 3, 6])) fails e
      and e.message
        == "Apex has been weighed out and labeled. To change its counts, ask a technician to clear its tick."

    var items = items_of(variety_ids, [3, 6, 6])
    items[0].plots[0].rate = each(20_000, 10_000)
    set_items(ann, 1, items)
    numbers = plot_numbers(ann, 1)
    expect numbers["Blaze"] == [(drawn["Blaze"][0] + [1005, 2005, 3005]).sorted()]
    expect numbers["Apex"] == drawn["Apex"] and numbers["Comet"] == drawn["Comet"]
  })
}

test "a variety with a tick keeps its plots, even if that's outdated" {
  play(() => {
    (tom, ann, variety_ids, lot_ids) = with_two_blocks()
    (a, b, c) = first_plots(ann)
    tick(tom, 1, variety_ids[2])
    record_test(tom, lot_ids[2], each(80, 75))
    for (first, second) in [(a, c), (c, a)] {
      expect swap(ann, 1, first, second) fails e
        and e.message
          == "Comet has been weighed out and labeled. To swap its plots, ask a technician to clear its tick."
    }

    expect not swap(ann, 1, c, c) and first_plots(ann) == (a, b, c) and revision(ann, 1) == 0
  })
}

test "of two ticked varieties, a refused swap names the one in its first plot" {
  play(() => {
    (tom, ann, _, _) = with_two_blocks()
    (a, b, _) = first_plots(ann)
    tick_all(tom, 1)
    expect swap(ann, 1, a, b) fails e and e.message.starts_with("Apex has been weighed out")
    expect swap(ann, 1, b, a) fails e and e.message.starts_with("Blaze has been weighed out")
  })
}

test "when two swaps from one map race with a tick of the same variety, just one is accepted" {
  play(() => {
    (tom, ann, variety_ids, _) = with_two_blocks()
    ((a, b, c), seen) = (first_plots(ann), Seen.of(outline(ann, 1)))
    screen = tom.send(Server.orders.one(1))
    (batch, numbers) = (Seen.of(screen.weights.batches[0]), Seen.of(screen.lines[0].numbers))
    simulate(only: [], () => {
      replies = tasks.map_index(3, i => match i {
        0 => ann.post_call(Server.planning.swap(1, seen, a, b))
        1 => ann.post_call(Server.planning.swap(1, seen, a, c))
        else => tom.post_call(Server.packing.tick(1, variety_ids[0], batch, seen_numbers: numbers))
      })

      [winner] = [0, 1, 2].filter(i => replies[i].status() == 200) else panic("one is accepted")
      expect first_plots(ann) == [(b, a, c), (c, b, a), (a, b, c)][winner]
    })
  })
}

// ## A ticked variety's place in its queue

test "an order that's ticked off keeps its seed when an earlier one is canceled" with test_tabs {
  play(() => {
    (tom, ann, apex, a1) = with_one_lot(1_500)
    _ = (place(ann, apex, 2), place(ann, apex, 6), place(ann, apex, 2))
    record_test(tom, a1, 60)
    tick(tom, 3, apex)
    expect stages(ann) == [:ready, :short, :ready]

    cancel(ann, 1)
    expect stages(ann) == [:canceled, :short, :ready]
    expect ann.open_tab("/orders/2")
      .has_text(css(".shortage"), "These packets need 1,200 g, and lot A1 has 1,100 g left")

    tom.open_tab("/orders/3").click("Apex is weighed")
    expect stages(ann) == [:canceled, :ready, :short]
  })
}

test "an order that's ticked off is served first, even once its tick is outdated" with test_tabs {
  play(() => {
    (tom, ann, apex, a1) = with_one_lot(1_500)
    _ = (place(ann, apex, 6, "Shade"), place(ann, apex, 4, "Wear"))
    tick(tom, 2, apex)
    tab = tom.open_tab("/lots/{a1}")
    tab.click("Enter a test")
    tab.type("Germination (%)", "60")
    expect tab.texts(css(".preview li"))
      == ["No. 2, Wear 600 g → 800 g", "No. 1, Shade Won't fit 900 g → 1,200 g"]

    tab.click("Save the test")
    expect tab.texts(css(".waiting li"))
      == ["No. 2, Wear 800 g", "No. 1, Shade No longer fits 1,200 g"]
    tab.visit("/orders/2")
    expect tab.has_text(css(".outdated"), "Weigh these again.")
    tab.visit("/orders/1")
    expect tab.has_text(css(".shortage"), "These packets need 1,200 g, and lot A1 has 700 g left")
  })
}

test "a tick from another lot gives no place at the front" {
  play(() => {
    (tom, ann, _, _, a2) = with_moved_tick()
    reweigh(tom, a2, 1_000)
    expect queue_of(tom, a2) == [2, 1] and stages(ann) == [:short, :ready]
  })
}

test "a variety that returns to the lot of its tick is served first, but has the last turn"
    with test_tabs {
  play(() => {
    (tom, ann, apex, a1, a2) = with_moved_tick()
    record_test(tom, a1, 100)
    _ = place(ann, apex, 1)
    reweigh(tom, a2, 1_000)
    ann.send(Server.shortage.move(1, apex, a1))
    expect queue_of(tom, a1) == [1, 3] and stages(ann) == [:ready, :ready, :ready]

    tom.open_tab("/orders/1").click("I've emptied them")
    expect queue_of(tom, a1) == [3, 1]
  })
}

test "a ticked variety that doesn't fit is passed over, and can't be cut to take another's seed" {
  play(() => {
    (tom, ann, apex, a1) = with_one_lot(1_100)
    _ = (place(ann, apex, 1), place(ann, apex, 6))
    tick(tom, 2, apex)
    record_test(tom, a1, 60)
    expect queue_of(tom, a1) == [2, 1] and stages(ann) == [:ready, :short]
    expect set_count(ann, 2, 5) fails e and e.message.contains("No single lot of Apex")
    set_count(ann, 2, 4)
    expect stages(ann) == [:ready, :ready]
  })
}
