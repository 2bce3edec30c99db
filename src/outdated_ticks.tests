// Once a tick is outdated, its packets may have been emptied, so it stays outdated.
import calls { Edit, Seen }
import test_tabs { css }
import server/scenarios { TestClient, kill, start }
import ./main { play }
import ./shortage
import ./station {
  add_lot, cancel, edit_lot, items_of, on_hand, pack, place, place_items, queue_of, record_test,
  reweigh, set_count, set_items, stages, technician, tick, tick_of, with_one_lot,
}

with scenarios

test "a tick stays outdated when the test is corrected, until a technician renews it"
    with test_tabs {
  play(() => {
    (tom, ann, apex, a1) = with_one_lot(700)
    tick(tom, place(ann, apex, 4), apex)
    record_test(tom, a1, 60)
    record_test(tom, a1, 80)
    if each(false, true) {
      kill()
      start([])
    }

    expect stages(ann) == [:ready] and tick_of(tom, 1) is not :weighed
    expect not ann.open_tab("/orders/1").is_visible("Weighed")
    expect pack(tom, 1) fails e
      and e.message
        == "Apex has changed since it was weighed. Check its packets and tick it off again."
    expect cancel(each(copy ann, copy tom), 1) fails e and e.message.starts_with("Apex")

    tab = technician("tess").open_tab("/orders/1")
    expect tab.attribute("Apex is weighed", "aria-pressed") == "false"
    expect tab.texts(css(".outdated p")) == [
      "Check these packets, and tick them off again. Their weights or lot changed after they were weighed, so they may have been emptied.",
    ]
    expect tab.texts(css(".pack-bar p"))
      == ["Apex has to be checked and ticked off again first.", "1 variety left to tick off"]

    tab.click("Apex is weighed")
    tab.click("Mark as packed")
    tab.click("Yes, it's packed")
    expect on_hand(tom) == [100]
  })
}

test "only a change to its packets outdates a tick, which is still served first" {
  play(() => {
    (tom, ann, apex, a1) = with_one_lot(5_000)
    _ = (place(ann, apex, 1), place(ann, apex, 4))
    tick(tom, 2, apex)
    record_test(tom, a1, 80.1)
    expect tick_of(tom, 2) is :weighed
    record_test(tom, a1, 60, on: "2027-02-28")
    expect tick_of(tom, 2) is :weighed
    set_items(ann, 2, items_of([apex], [4]), note: "No hurry")
    expect tick_of(tom, 2) is :weighed

    set_count(ann, 2, 5)
    set_count(ann, 2, 4)
    expect tick_of(tom, 2) is :outdated(_, _)
    expect queue_of(tom, a1) == [2, 1]
  })
}

test "a recount that's taken back outdates just the ticks whose packets it changed" {
  play(() => {
    (tom, ann, apex, a1) = with_one_lot(5_000)

    // At 510 seeds per gram, 150 g becomes 148 g, and 15 g stays as it is.
    var sparse = items_of([apex], [4])
    sparse[0].plots[0].rate = 2_000
    _ = (place(ann, apex, 4), place_items(ann, sparse))
    for number in 1..=2 { tick(tom, number, apex) }
    edit_lot(tom, a1, details => { details.seeds_per_gram = 510 })
    edit_lot(tom, a1, details => { details.seeds_per_gram = 500 })
    expect tick_of(tom, 1) is not :weighed and tick_of(tom, 2) is :weighed
  })
}

test "a tick stays outdated when its variety moves back, and is emptied if that's then short"
    with test_tabs {
  play(() => {
    (tom, ann, apex, a1) = with_one_lot(700)
    tick(tom, place(ann, apex, 4), apex)
    a2 = add_lot(tom, apex, "A2", 700)
    for (from, to) in [(a1, a2), (a2, a1)] {
      reweigh(tom, from, 500)
      ann.send(Server.shortage.move(1, apex, to))
      reweigh(tom, from, 700)
    }

    expect stages(ann) == [:ready] and tick_of(tom, 1) is not :weighed

    reweigh(tom, a1, 500)
    tab = tom.open_tab("/orders/1")
    expect tab.texts(css(".outdated p")) == [
      "Empty these packets back into lot A1. Their weights or lot changed after they were weighed, so they may have been emptied.",
    ]
    tab.click("I've emptied them")
    expect tick_of(tom, 1) is :unweighed
  })
}
