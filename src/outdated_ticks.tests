// Once a tick is outdated, its packets may have been emptied, so it stays outdated.
import calls { Edit, Seen }
import test_tabs { css }
import server/scenarios { TestClient, kill, start }
import ./lots
import ./main { play }
import ./orders
import ./seed { LotDetails }
import ./station {
  cancel, on_hand, pack, place, record_test, set_count, stages, technician, tick, with_one_lot,
}
import ./stock
import ./ordering
import ./shortage

with scenarios

fn is_weighed(client: TestClient, number: Int) -> Bool {
  client.send(Server.orders.one(number)).lines[0].tick is :weighed
}

test "a tick stays outdated when the test is corrected, until a technician renews it"
    with test_tabs {
  play(() => {
    (tom, ann, apex, a1) = with_one_lot(700)
    tick(tom, place(ann, apex, 4), apex)
    record_test(tom, a1, 60)
    record_test(tom, a1, 80)
    if each(false, true) {
      kill()
      start([])
    }

    expect stages(ann) == [:ready] and not is_weighed(tom, 1)
    expect not ann.open_tab("/orders/1").is_visible("Weighed")
    expect pack(tom, 1) fails e
      and e.message
        == "Apex has changed since it was weighed. Check its packets and tick it off again."
    expect cancel(each(copy ann, copy tom), 1) fails e and e.message.starts_with("Apex")

    tab = technician("tess").open_tab("/orders/1")
    expect tab.attribute("Apex is weighed", "aria-pressed") == "false"
    expect tab.texts(css(".outdated p")) == [
      "Check these packets, and tick them off again. Their weights or lot changed after they were weighed, so they may have been emptied.",
    ]
    expect tab.texts(css(".pack-bar p"))
      == ["Apex has to be checked and ticked off again first.", "1 variety left to tick off"]

    tab.click("Apex is weighed")
    tab.click("Mark as packed")
    tab.click("Yes, it's packed")
    expect on_hand(tom) == [100]
  })
}

test "only a change to its packets outdates a tick, which is still served first" {
  play(() => {
    (tom, ann, apex, a1) = with_one_lot(5_000)
    _ = (place(ann, apex, 1), place(ann, apex, 4))
    tick(tom, 2, apex)
    record_test(tom, a1, 80.1)
    expect is_weighed(tom, 2)
    record_test(tom, a1, 60, on: "2027-02-28")
    expect is_weighed(tom, 2)
    station.set_items(ann, 2, station.items_of([apex], [4]), note: "No hurry")
    expect is_weighed(tom, 2)

    set_count(ann, 2, 5)
    set_count(ann, 2, 4)
    expect tom.send(Server.orders.one(2)).lines[0].tick is :outdated(_, _)
    expect tom.send(Server.lots.one(a1)).waiting.filter_map(it => it.name?.number) == [2, 1]
  })
}

test "a recount that's taken back outdates just the ticks whose packets it changed" {
  play(() => {
    (tom, ann, apex, a1) = with_one_lot(5_000)

    // At 510 seeds per gram, 150 g becomes 148 g, and 15 g stays as it is.
    var thin = station.items_of([apex], [4])
    thin[0].plots[0].rate = 2_000
    _ = (place(ann, apex, 4), ann.send(Server.ordering.place(station.order_of(thin))))
    for number in 1..=2 { tick(tom, number, apex) }
    was = tom.send(Server.lots.one(a1)).details
    recounted = LotDetails { ..was, seeds_per_gram: 510 }
    _ = tom.send(Server.stock.update(a1, Edit.of(was, recounted)))
    _ = tom.send(Server.stock.update(a1, Edit.of(recounted, was)))
    expect not is_weighed(tom, 1) and is_weighed(tom, 2)
  })
}

test "a tick stays outdated when its variety moves back, and is emptied if that's then short"
    with test_tabs {
  play(() => {
    (tom, ann, apex, a1) = with_one_lot(700)
    tick(tom, place(ann, apex, 4), apex)
    a2 = station.add_lot(tom, apex, "A2", 700)
    for (from, to) in [(a1, a2), (a2, a1)] {
      tom.send(Server.stock.reweigh(from, Seen.of(700), 500, ""))
      ann.send(Server.shortage.move(1, apex, to))
      tom.send(Server.stock.reweigh(from, Seen.of(500), 700, ""))
    }

    expect stages(ann) == [:ready] and not is_weighed(tom, 1)

    tom.send(Server.stock.reweigh(a1, Seen.of(700), 500, ""))
    tab = tom.open_tab("/orders/1")
    expect tab.texts(css(".outdated p")) == [
      "Empty these packets back into lot A1. Their weights or lot changed after they were weighed, so they may have been emptied.",
    ]
    tab.click("I've emptied them")
    expect tom.send(Server.orders.one(1)).lines[0].tick is :unweighed
  })
}
