// Reweighing a lot. A reading from the scale may include seed that has left the lot since.
import calls { Seen }
import random
import test_tabs { BrowserTab, css }
import server/scenarios { TestClient, wait }
import ./account { signed_in }
import ./lots
import ./main { play }
import ./people { invited }
import ./station {
  add_lot, add_variety, on_hand, pack, place, record_test, reweigh, technician, tick,
  weigh_and_pack, with_four_lots, with_moved_tick, with_one_lot,
}
import ./stock

with scenarios

// This leaves the dialog open if it's stopped.
fn save_weight(tab: BrowserTab, grams: Int) {
  if not tab.is_visible("Save the weight") { tab.click("Reweigh") }
  tab.type("Weight (g)", "{grams}")
  tab.click("Save the weight")
  wait(1s)
}

fn stop_of(tab: BrowserTab) -> List<Text> { tab.texts(css("dialog .form-error")) }

// ## Seed that's in packets

test "the reweighing dialog counts packets for the lot that they came from" with test_tabs {
  play(() => {
    (tom, ann, _, a1, a2) = with_moved_tick()
    tab = tom.open_tab("/lots/{a1}")
    tab.click("Reweigh")
    expect tab.texts(css("dialog .alert")) == ["600 g of this lot is in ticked packets."]
    tab.type("Weight (g)", "690")
    tab.click("Save the weight")
    expect on_hand(tom) == [690, 1_200]

    tab.visit("/lots/{a2}")
    tab.click("Reweigh")
    expect tab.is_visible("Reweigh A2") and not tab.has_text(css("dialog"), "ticked")
    expect ann.send(Server.lots.one(a1)).ticked_grams is none
  })
}

test "ticked packets add up at the weights that they were given, until they're packed" {
  play(() => {
    (tom, ann, apex, a1) = with_one_lot(2_000)
    _ = (place(ann, apex, 4), place(ann, apex, 2), place(ann, apex, 1))
    tick(tom, 1, apex)
    record_test(tom, a1, 75)
    tick(tom, 2, apex)
    expect tom.send(Server.lots.one(a1)).ticked_grams == 4 * 150 + 2 * 160
    pack(tom, 2)
    expect tom.send(Server.lots.one(a1)).ticked_grams == 4 * 150
  })
}

// ## The stop

test "a lot isn't reweighed from a screen that shows an outdated weight" {
  play(() => {
    tom = technician()
    a1 = add_lot(tom, add_variety(tom, "Apex"), "A1", 1_000)
    reweigh(tom, a1, 900)
    expect reweigh(tom, a1, 990, seen: 1_000) fails e
      and e.message.ends_with("from 1,000 g to 900 g. Weigh it again.")

    // Nor if it has changed back. The lot's first change was its arrival.
    reweigh(tom, a1, 1_000)
    expect tom.send(
      Server.stock.reweigh(a1, Seen.of(1_000), 990, "", seen_change_count: Seen.of(some(1)))
    ) fails e and e.message.ends_with("from 1,000 g and back to 1,000 g. Weigh it again.")
  })
}

test "a reading from before an order was packed doesn't put its seed back" with test_tabs {
  play(() => {
    (tom, ann, apex, a1) = with_one_lot(1_000)
    tab = technician("tess").open_tab("/lots/{a1}")
    weigh_and_pack(tom, place(ann, apex, 4))
    wait(10s)
    tab.click("Reweigh")
    tab.type("Weight (g)", "990")
    tab.click("Save the weight")
    expect on_hand(tom) == [400] and tab.has_text(css("dialog"), "changed since")
  })
}

type Disturbance = packing | reweighing | germination_test
type Timing = before_dialog | in_dialog | on_its_way

test "a reweighing is stopped once if the lot's weight has changed since its screen opened"
    with test_tabs {
  play(() => {
    (tom, ann, apex, a1) = with_one_lot(1_000)
    tab = technician("tess").open_tab("/lots/{a1}")
    (disturbance, timing) = (each(Disturbance.all), each(Timing.all))
    for stage in Timing.all {
      if stage is :in_dialog {
        tab.click("Reweigh")
        tab.type("Weight (g)", "990")
      }

      if stage is :on_its_way {
        if timing is :on_its_way { tab.set_network(:late_request(2s)) }
        tab.click("Save the weight")
      }

      if stage == timing {
        match disturbance {
          :packing => weigh_and_pack(tom, place(ann, apex, 4))
          :reweighing => reweigh(tom, a1, 400)
          :germination_test => record_test(tom, a1, 70)
        }
      }

      wait(11m)
    }

    tab.set_network(:ok)
    if disturbance is not :germination_test {
      expect on_hand(tom) == [400] and tab.has_text(css("dialog"), "changed since")
      tab.click("Save the weight")
    }

    // Her own reweighing doesn't stop her next one.
    expect on_hand(tom) == [990]
    tab.click("Reweigh")
    tab.type("Weight (g)", "980")
    tab.click("Save the weight")
    expect on_hand(tom) == [980]
  })
}

type Errand = testing | editing | visiting

test "a reweighing is stopped after a packing, whatever the technician saved or visited meanwhile"
    with test_tabs {
  play(() => {
    (tom, ann, apex, a1) = with_one_lot(5_000)
    tick(tom, place(ann, apex, 4), apex)
    tab = technician("tess").open_tab("/lots/{a1}")
    (errand, is_packed) = (each(Errand.all), each(true, false))
    match errand {
      :testing => {
        tab.click("Enter a test")
        tab.type("Germination (%)", "80")
      }
      :editing => {
        tab.click("Edit")
        tab.type("Shelf (optional)", "B2")
      }
      :visiting => tab.click("No. 1, Shade trial")
    }

    if errand is not :visiting { tab.set_network(:offline) }
    if is_packed { pack(tom, 1) }
    wait(1s)
    match errand {
      :testing => tab.click("Save the test")
      :editing => tab.click("Save")
      :visiting => tab.back()
    }

    wait(3s)
    tab.set_network(:ok)
    wait(20s)
    save_weight(tab, 4_990)
    if not is_packed {
      expect on_hand(tom) == [4_990]
      return
    }

    expect on_hand(tom) == [4_400]
    expect stop_of(tab) == [
      "This lot's weight has changed since you saw it, from 5,000 g to 4,400 g. Weigh it again.",
    ]
    save_weight(tab, 4_390)
    save_weight(tab, 4_380)
    expect tab.texts(css(".history .change")) == ["−10 g", "−10 g", "−600 g", "+5,000 g"]
  })
}

test "each lot's weight is remembered by itself, and a reweighing that changes nothing stops nobody"
    with test_tabs {
  play(() => {
    (tom, _, _, lot_ids) = with_four_lots()
    tab = technician("tess").open_tab("/lots")
    for link in ["A1", "Seed lots", "B1"] { tab.click(link) }
    reweigh(tom, lot_ids[0], 4_000)
    reweigh(tom, lot_ids[1], 5_000)
    wait(10s)
    save_weight(tab, 4_990)
    expect on_hand(tom)[..2] == [4_000, 4_990]

    for link in ["Seed lots", "A1"] { tab.click(link) }
    save_weight(tab, 3_990)
    expect on_hand(tom)[..2] == [4_000, 4_990]
    expect stop_of(tab) == [
      "This lot's weight has changed since you saw it, from 5,000 g to 4,000 g. Weigh it again.",
    ]
    tab.click("Save the weight")
    expect on_hand(tom)[..2] == [3_990, 4_990]
  })
}

test "a technician's own reweighing doesn't stop their next, whether or not it changed the weight"
    with test_tabs {
  play(() => {
    (tom, _, _, a1) = with_one_lot(5_000)
    tab = tom.open_tab("/lots/{a1}")
    for grams in [5_000, 4_990, 4_990, 4_980] {
      save_weight(tab, grams)
      expect on_hand(tom) == [grams] and stop_of(tab).is_empty()
    }
  })
}

test "a weight that was seen as a researcher counts once they're a technician" with test_tabs {
  play(() => {
    (tom, _, _, a1) = with_one_lot(5_000)
    (bo, bo_id) = invited("bo")
    tab = bo.open_tab("/lots/{a1}")
    reweigh(tom, a1, 4_000)
    signed_in("admin").send(Server.people.set_role(bo_id, :technician))
    wait(1m)
    save_weight(tab, 4_990)
    expect on_hand(tom) == [4_000] and tab.has_text(css("dialog"), "from 5,000 g to 4,000 g")
  })
}

// ## Whatever happens between the scale and the save

// `seen` is the weight that Tess last started afresh from, and `has_changed` says whether the lot
// has had any other since.
type Scale {
  tom: TestClient,
  ann: TestClient,
  apex: Text,
  a1: Text,
  tab: BrowserTab,
  seen: Int = 5_000,
  has_changed: Bool = false,
}

// Someone else packs an order, or reweighs the lot, perhaps to the weight that Tess saw.
fn Scale.disturb(edit self, edit rng: random.Rng) {
  was = on_hand(@tom)[0]
  match rng.below(4) {
    0 => weigh_and_pack(@tom, place(@ann, @apex, 1))
    1 => reweigh(@tom, @a1, @seen)
    2 => reweigh(@tom, @a1, was + 10)
    else => return
  }

  if on_hand(@tom)[0] != was { @has_changed = true }
}

fn Scale.reweigh(edit self, edit rng: random.Rng) {
  (reading, is_slow) = (4_000 + 10 * rng.below(3), rng.below(2) == 0)
  @tab.click("Reweigh")
  @tab.type("Weight (g)", "{reading}")
  @tab.set_network(if is_slow { :late_request(1500ms) } else { :late_reply(1500ms) })
  @tab.click("Save the weight")
  if is_slow { @disturb(edit rng) }
  books = on_hand(@tom)[0]
  if @has_changed {
    wait(5s)
    expect on_hand(@tom) == [books]
    for grams in [@seen, books] { expect stop_of(@tab)[0].contains("{grams.with_commas()} g") }
    @tab.click("Cancel")
    (@seen, @has_changed) = (books, false)
  } else {
    if is_slow { wait(5s) }
    expect on_hand(@tom) == [reading]
    (@seen, @has_changed) = (reading, false)

    // This may come before she has had her answer.
    @disturb(edit rng)
  }
}

fn Scale.step(edit self, edit rng: random.Rng) {
  match rng.below(8) {
    0..=1 => {
      for _ in 0..2 { @disturb(edit rng) }
    }
    2 => {
      @tab.click("Enter a test")
      @tab.type("Germination (%)", "80")
      @tab.set_network(:late_request(1500ms))
      @tab.click("Save the test")
      @disturb(edit rng)
    }
    3 => {
      @tab.click("Seed lots")
      @disturb(edit rng)
      wait(1s)
      if rng.below(2) == 0 { @tab.back() } else { @tab.click("A1") }
    }
    4 => {
      @tab.reload()
      (@seen, @has_changed) = (on_hand(@tom)[0], false)
    }
    else => @reweigh(edit rng)
  }

  wait(5s)
}

test "a reweighing is stopped just when the weight has changed since the technician started afresh" (
  seed: u32,
) with test_tabs {
  set_time_limit(5m)
  play(() => {
    (tom, ann, apex, a1) = with_one_lot(5_000)
    tab = technician("tess").open_tab("/lots/{a1}")
    var scale = Scale { tom, ann, apex, a1, tab }, rng = random.new(seed)
    for _ in 0..10 { scale.step(edit rng) }
    scale.reweigh(edit rng)
  })
}
