// A reading from the scale may include seed that has left the lot since.
import random
import test_tabs { BrowserTab, css }
import server/scenarios { TestClient, wait }
import ./main { play }
import ./station { on_hand, pack, place, reweigh, technician, tick, weigh_and_pack, with_one_lot }

with scenarios

// This leaves the dialog open if it's stopped.
fn save_weight(tab: BrowserTab, grams: Int) {
  if not tab.is_visible("Save the weight") { tab.click("Reweigh") }
  tab.type("Weight (g)", "{grams}")
  tab.click("Save the weight")
  wait(1s)
}

fn stop_of(tab: BrowserTab) -> List<Text> { tab.texts(css("dialog .form-error")) }

type Errand = testing | editing | visiting

test "a reweighing is stopped after a packing, whatever the technician saved or visited meanwhile"
    with test_tabs {
  play(() => {
    (tom, ann, apex, a1) = with_one_lot(5_000)
    tick(tom, place(ann, apex, 4), apex)
    tab = technician("tess").open_tab("/lots/{a1}")
    (errand, is_packed) = (each(Errand.all), each(true, false))
    match errand {
      :testing => {
        tab.click("Enter a test")
        tab.type("Germination (%)", "80")
      }
      :editing => {
        tab.click("Edit")
        tab.type("Shelf (optional)", "B2")
      }
      :visiting => tab.click("No. 1, Shade trial")
    }

    if errand is not :visiting { tab.set_network(:offline) }
    if is_packed { pack(tom, 1) }
    wait(1s)
    match errand {
      :testing => tab.click("Save the test")
      :editing => tab.click("Save")
      :visiting => tab.back()
    }

    wait(3s)
    tab.set_network(:ok)
    wait(20s)
    save_weight(tab, 4_990)
    if not is_packed {
      expect on_hand(tom) == [4_990]
      return
    }

    expect on_hand(tom) == [4_400]
    expect stop_of(tab) == [
      "This lot's weight has changed since you saw it, from 5,000 g to 4,400 g. Weigh it again.",
    ]
    save_weight(tab, 4_390)
    save_weight(tab, 4_380)
    expect tab.texts(css(".history .change")) == ["−10 g", "−10 g", "−600 g", "+5,000 g"]
  })
}

// ## Whatever happens between the scale and the save

// `seen` is the weight that Tess last started afresh from, and `has_changed` says whether the lot
// has had any other since.
type Scale {
  tom: TestClient,
  ann: TestClient,
  apex: Text,
  a1: Text,
  tab: BrowserTab,
  seen: Int = 5_000,
  has_changed: Bool = false,
}

// Someone else packs an order, or reweighs the lot, perhaps to the weight that Tess saw.
fn Scale.disturb(edit self, edit rng: random.Rng) {
  was = on_hand(@tom)[0]
  match rng.below(4) {
    0 => weigh_and_pack(@tom, place(@ann, @apex, 1))
    1 => reweigh(@tom, @a1, @seen)
    2 => reweigh(@tom, @a1, was + 10)
    else => return
  }

  if on_hand(@tom)[0] != was { @has_changed = true }
}

fn Scale.reweigh(edit self, edit rng: random.Rng) {
  (reading, is_slow) = (4_000 + 10 * rng.below(3), rng.below(2) == 0)
  @tab.click("Reweigh")
  @tab.type("Weight (g)", "{reading}")
  @tab.set_network(if is_slow { :late_request(1500ms) } else { :late_reply(1500ms) })
  @tab.click("Save the weight")
  if is_slow { @disturb(edit rng) }
  books = on_hand(@tom)[0]
  if @has_changed {
    wait(5s)
    expect on_hand(@tom) == [books]
    for grams in [@seen, books] { expect stop_of(@tab)[0].contains("{grams.with_commas()} g") }
    @tab.click("Cancel")
    (@seen, @has_changed) = (books, false)
  } else {
    if is_slow { wait(5s) }
    expect on_hand(@tom) == [reading]
    (@seen, @has_changed) = (reading, false)

    // This may come before she has had her answer.
    @disturb(edit rng)
  }
}

fn Scale.step(edit self, edit rng: random.Rng) {
  match rng.below(8) {
    0..=1 => {
      for _ in 0..2 { @disturb(edit rng) }
    }
    2 => {
      @tab.click("Enter a test")
      @tab.type("Germination (%)", "80")
      @tab.set_network(:late_request(1500ms))
      @tab.click("Save the test")
      @disturb(edit rng)
    }
    3 => {
      @tab.click("Seed lots")
      @disturb(edit rng)
      wait(1s)
      if rng.below(2) == 0 { @tab.back() } else { @tab.click("A1") }
    }
    4 => {
      @tab.reload()
      (@seen, @has_changed) = (on_hand(@tom)[0], false)
    }
    else => @reweigh(edit rng)
  }

  wait(5s)
}

test "a reweighing is stopped just when the weight has changed since the technician started afresh" (
  seed: u32,
) with test_tabs {
  set_time_limit(5m)
  play(() => {
    (tom, ann, apex, a1) = with_one_lot(5_000)
    tab = technician("tess").open_tab("/lots/{a1}")
    var scale = Scale { tom, ann, apex, a1, tab }, rng = random.new(seed)
    for _ in 0..10 { scale.step(edit rng) }
    scale.reweigh(edit rng)
  })
}
