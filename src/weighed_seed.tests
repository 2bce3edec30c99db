// Seed that has been weighed out stays with its order.
import calls { Seen }
import tasks
import test_tabs { css }
import server/scenarios { TestClient }
import ./lots
import ./main { play }
import ./ordering
import ./orders
import ./packing
import ./shortage
import ./station {
  add_lot, cancel, on_hand, pack, place, queue_of, record_test, reweigh, set_count, stages, tick,
  with_one_lot,
}

with scenarios

test "an order that's ticked off keeps its seed when an earlier one is canceled" with test_tabs {
  play(() => {
    (tom, ann, apex, a1) = with_one_lot(1_500)
    _ = (place(ann, apex, 2), place(ann, apex, 6), place(ann, apex, 2))
    record_test(tom, a1, 60)
    tick(tom, 3, apex)
    expect stages(ann) == [:ready, :short, :ready]

    cancel(ann, 1)
    expect stages(ann) == [:canceled, :short, :ready]
    expect ann.open_tab("/orders/2")
      .has_text(css(".shortage"), "These packets need 1,200 g, and lot A1 has 1,100 g left")

    tom.open_tab("/orders/3").click("Apex is weighed")
    expect stages(ann) == [:canceled, :ready, :short]
  })
}

test "an order that's ticked off is served first, even once its tick is outdated" with test_tabs {
  play(() => {
    (tom, ann, apex, a1) = with_one_lot(1_500)
    _ = (place(ann, apex, 6, "Shade"), place(ann, apex, 4, "Wear"))
    tick(tom, 2, apex)
    tab = tom.open_tab("/lots/{a1}")
    tab.click("Enter a test")
    tab.type("Germination (%)", "60")
    expect tab.texts(css(".preview li"))
      == ["No. 2, Wear 600 g → 800 g", "No. 1, Shade Won't fit 900 g → 1,200 g"]

    tab.click("Save the test")
    expect tab.texts(css(".waiting li"))
      == ["No. 2, Wear 800 g", "No. 1, Shade No longer fits 1,200 g"]
    tab.visit("/orders/2")
    expect tab.has_text(css(".outdated"), "Weigh these again.")
    tab.visit("/orders/1")
    expect tab.has_text(css(".shortage"), "These packets need 1,200 g, and lot A1 has 700 g left")
  })
}

// Order 1 was ticked off from A1 at 4 × 150 g, and has moved to A2, where order 2 came first.
// Returns Tom, Ann, and the ids of Apex, A1 and A2.
fn with_moved_tick() -> (TestClient, TestClient, Text, Text, Text) {
  (tom, ann, apex, a1) = with_one_lot(700)
  tick(tom, place(ann, apex, 4), apex)
  a2 = add_lot(tom, apex, "A2", 1_200)
  _ = place(ann, apex, 4)
  record_test(tom, a1, 60)
  ann.send(Server.shortage.move(1, apex, a2))
  (tom, ann, apex, a1, a2)
}

test "a tick from another lot gives no place at the front" {
  play(() => {
    (tom, ann, _, _, a2) = with_moved_tick()
    reweigh(tom, a2, 1_000)
    expect queue_of(tom, a2) == [2, 1] and stages(ann) == [:short, :ready]
  })
}

test "a variety that returns to the lot of its tick is served first, but has the last turn"
    with test_tabs {
  play(() => {
    (tom, ann, apex, a1, a2) = with_moved_tick()
    record_test(tom, a1, 100)
    _ = place(ann, apex, 1)
    reweigh(tom, a2, 1_000)
    ann.send(Server.shortage.move(1, apex, a1))
    expect queue_of(tom, a1) == [1, 3] and stages(ann) == [:ready, :ready, :ready]

    tom.open_tab("/orders/1").click("I've emptied them")
    expect queue_of(tom, a1) == [3, 1]
  })
}

test "a ticked variety that doesn't fit is passed over, and can't be cut to take another's seed" {
  play(() => {
    (tom, ann, apex, a1) = with_one_lot(1_100)
    _ = (place(ann, apex, 1), place(ann, apex, 6))
    tick(tom, 2, apex)
    record_test(tom, a1, 60)
    expect queue_of(tom, a1) == [2, 1] and stages(ann) == [:ready, :short]
    expect set_count(ann, 2, 5) fails e and e.message.contains("No single lot of Apex")
    set_count(ann, 2, 4)
    expect stages(ann) == [:ready, :ready]
  })
}

// ## Canceling

const cancel_refusal =
  "Apex has been weighed out. A technician must empty its packets and clear its tick first."

test "an order can't be canceled until its tick is cleared" with test_tabs {
  play(() => {
    (tom, ann, apex, a1) = with_one_lot(600)
    tick(tom, place(ann, apex, 4), apex)
    tab = ann.open_tab("/orders/1")
    tab.click("Cancel the order")
    tab.click("Yes, cancel it")
    expect tab.has_text(css("dialog"), cancel_refusal)
    expect cancel(tom, 1) fails e and e.message == cancel_refusal
    expect ann.send(Server.lots.one(a1)).free == 0

    tom.open_tab("/orders/1").click("Apex is weighed")
    tab.click("Yes, cancel it")
    expect stages(ann) == [:canceled] and ann.send(Server.lots.one(a1)).free == 600
  })
}

test "a tick that's outdated, and from another lot, stops a cancellation too" {
  play(() => {
    (tom, ann, _, _, _) = with_moved_tick()
    expect cancel(each(ann, tom), 1) fails e and e.message == cancel_refusal
  })
}

test "when a tick races with a cancellation, just one of them is accepted" {
  play(() => {
    (tom, ann, apex, _) = with_one_lot(600)
    seen = tom.send(Server.orders.one(place(ann, apex, 4)))
    simulate(only: [], () => {
      replies = tasks.map_index(2, i => {
        if i == 0 {
          return ann.post_call(Server.ordering.cancel(Seen.of(seen.summary), ""))
        }

        tom.post_call(Server.packing.tick(1, apex, Seen.of(seen.weights.batches[0])))
      })

      expect replies.count(reply => reply.status() == 200) == 1
      expect stages(ann) == if replies[0].status() == 200 { [:canceled] } else { [:ready] }
    })
  })
}

// ## Where the seed is

test "the reweighing dialog counts packets for the lot that they came from" with test_tabs {
  play(() => {
    (tom, ann, _, a1, a2) = with_moved_tick()
    tab = tom.open_tab("/lots/{a1}")
    tab.click("Reweigh")
    expect tab.texts(css("dialog .alert")) == ["600 g of this lot is in ticked packets."]
    tab.type("Weight (g)", "690")
    tab.click("Save the weight")
    expect on_hand(tom) == [690, 1_200]

    tab.visit("/lots/{a2}")
    tab.click("Reweigh")
    expect tab.is_visible("Reweigh A2") and not tab.has_text(css("dialog"), "ticked")
    expect ann.send(Server.lots.one(a1)).ticked_grams is none
  })
}

test "ticked packets add up at the weights that they were given, until they're packed" {
  play(() => {
    (tom, ann, apex, a1) = with_one_lot(2_000)
    _ = (place(ann, apex, 4), place(ann, apex, 2), place(ann, apex, 1))
    tick(tom, 1, apex)
    record_test(tom, a1, 75)
    tick(tom, 2, apex)
    expect tom.send(Server.lots.one(a1)).ticked_grams == 4 * 150 + 2 * 160
    pack(tom, 2)
    expect tom.send(Server.lots.one(a1)).ticked_grams == 4 * 150
  })
}

test "a short variety's outdated packets go back into the lot that they came from" with test_tabs {
  play(() => {
    (tom, ann, apex, a1) = with_one_lot(700)
    tick(tom, place(ann, apex, 4), apex)
    a2 = add_lot(tom, apex, "A2", 1_200)
    _ = place(ann, apex, 4)
    record_test(tom, a1, 60)
    tab = tom.open_tab("/orders/1")
    expect tab.texts(css(".outdated p")) == [
      "Empty these packets back into lot A1. They were weighed as 4 × 150 g from lot A1, which is no longer right.",
    ]
    expect tab.is_visible("1 variety left to tick off")

    tab.click("Move to lot A2")
    expect tab.texts(css(".outdated strong")) == ["Empty these packets back into lot A1."]
    reweigh(tom, a2, 1_000)
    tab.reload()
    expect tab.texts(css(".outdated strong")) == ["Empty these packets back into lot A1."]
  })
}

test "a variety whose tick is from another lot can't be ticked off until that's cleared"
    with test_tabs {
  play(() => {
    (tom, _, apex, a1, a2) = with_moved_tick()
    tab = tom.open_tab("/orders/1")
    expect tab.texts(css(".outdated strong")) == ["Empty these packets back into lot A1."]
    expect not tab.is_visible("Apex is weighed") and tom.send(Server.lots.one(a1)).free == 700
    expect tick(tom, 1, apex) fails e
      and e.message == "Empty the packets of Apex back into lot A1, and clear that tick first."
    expect tom.send(Server.lots.one(a1)).ticked_grams == 600

    tab.click("I've emptied them")
    tab.click("Apex is weighed")
    expect [a1, a2].map(id => tom.send(Server.lots.one(id)).ticked_grams) == [some(0), some(600)]
  })
}
