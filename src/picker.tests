// Adding a variety to the order form.
import random
import test_tabs { BrowserTab, css }
import unicode
import server/scenarios { TestClient }
import ./main { play }
import ./orders
import ./station {
  add_lot, add_variety, pick_variety, place, researcher, technician, type_plots, with_four_lots,
}

with scenarios

// Returns Ann, and the varieties' ids.
fn with_look_alikes() -> (TestClient, List<Text>) {
  tom = technician()
  fescues = ["ATF-12", "TF-1", "Grace", "Race", "Blue"].map(name => add_variety(tom, name))
  variety_ids = fescues + [add_variety(tom, "Award", species: "Kentucky bluegrass")]
  for i, id in variety_ids { _ = add_lot(tom, id, "L{i}", 5_000) }
  (researcher(), variety_ids)
}

fn cards(tab: BrowserTab) -> List<Text> { tab.texts(css(".item h2")) }
fn options(tab: BrowserTab) -> List<Text> { tab.texts(css("[role=option] > span")) }

const leftover = "“Grace” hasn't been added. Pick a variety from the list, or empty this field."

test "a whole name adds that variety once, and a name that's left typed stops the order"
    with test_tabs {
  play(() => {
    (ann, _) = with_look_alikes()
    tab = ann.open_tab("/orders/new")
    tab.type("Trial", "Shade trial")
    tab.type("Sowing date", "2027-04-12")
    pick_variety(tab, "tf-1")
    expect cards(tab) == ["TF-1"]
    type_plots(tab, "TF-1", ["2", "1.5", "4", "20000"])
    for name in ["Race", "Blue", "bluegrass", "TF-1"] { pick_variety(tab, name) }
    expect cards(tab) == ["TF-1", "Race", "Blue", "Award"]

    tab.type("Add a variety", "Grace")
    tab.click("Place the order")
    expect tab.is_visible(leftover) and ann.send(Server.orders.list()).is_empty()

    tab.type("Add a variety", "")
    tab.click("Place the order")
    expect ann.send(Server.orders.one(1)).summary.varieties == ["TF-1", "Race", "Blue", "Award"]
  })
}

test "a name that's left typed stops a change too, and Enter then adds it" with test_tabs {
  play(() => {
    (ann, variety_ids) = with_look_alikes()
    tab = ann.open_tab("/orders/{place(ann, variety_ids[1], 4)}/change")
    tab.type("Note for the technician (optional)", "No hurry")
    tab.type("Add a variety", "Grace")
    if each(true, false) { tab.click("Save the changes") } else { tab.press_in("Trial", "enter") }

    expect tab.is_visible(leftover) and ann.send(Server.orders.one(1)).note == ""
    tab.press_in("Add a variety", "enter")
    expect not tab.is_visible(leftover)
    tab.click("Save the changes")
    expect ann.send(Server.orders.one(1)).summary.varieties == ["TF-1", "Grace"]
  })
}

test "spaces don't stop a change, and Discard forgets a typed name with the rest" with test_tabs {
  play(() => {
    (_, ann, variety_ids, _) = with_four_lots()
    tab = ann.open_tab("/orders/{place(ann, variety_ids[0], 4)}")
    tab.click("Change")
    tab.type("Note for the technician (optional)", "No hurry")
    tab.type("Add a variety", "   ")
    tab.click("Save the changes")
    expect tab.address() == "/orders/1" and tab.is_visible("No hurry")

    tab.click("Change")
    type_plots(tab, "Apex", ["2", "1.5", "5"])
    tab.type("Add a variety", "Blaze")
    tab.click("Discard")
    expect tab.address() == "/orders/1" and tab.texts(css(".weight")) == ["4 × 150 g"]

    tab.click("Change")
    expect tab.value("Add a variety") == ""
    expect tab.texts(css(".verdict strong")) == ["600 g from lot A1"]
  })
}

test "another match can be picked after the name of a variety that's in the order" with test_tabs {
  play(() => {
    (ann, variety_ids) = with_look_alikes()
    tab = ann.open_tab("/orders/{place(ann, variety_ids[1], 4)}/change")
    tab.type("Add a variety", "TF-1")
    expect options(tab) == ["ATF-12"] and tab.is_visible("TF-1 is in this order already.")
    if each(true, false) {
      tab.click(css("[role=option]"))
    } else {
      tab.press("enter")
      expect cards(tab) == ["TF-1"]
      tab.press("down")
      tab.press("enter")
    }

    expect cards(tab) == ["TF-1", "ATF-12"]
  })
}

// Names of these few pieces are often part of each other, or of a species.
const pieces: List<Text> = ["a", "é", "e", "tall", "-1", "1"]

// Each run needs Chromium, so there are only a few.
type Seed = Int where 0 <= it < 40

fn any_name(edit rng: random.Rng) -> Text {
  var name = ""
  for _ in 0..=rng.below(3) { name.add(pieces[rng.below(pieces.size)]) }
  name
}

test "the form has just the varieties whose names were entered, whatever else is in the catalog" (
  seed: Seed,
) with test_tabs {
  set_time_limit(2m)
  play(() => {
    var rng = random.new(seed), catalog = Set<Text>(), entered = Set<Text>()
    for _ in 0..10 { catalog.add(any_name(edit rng)) }
    (tom, names) = (technician(), catalog.keys())
    for name in names {
      _ = add_variety(tom, name, species: "Tall {any_name(edit rng)}")
    }

    tab = researcher().open_tab("/orders/new")
    for _ in 0..8 {
      name = names[rng.below(names.size)]
      tab.type("Add a variety", [copy name, unicode.upper(name), " {name} "][rng.below(3)])
      if not entered.has(name) { expect options(tab).first() == name }
      tab.press("enter")
      entered.add(name)
      expect cards(tab) == entered.keys()
    }
  })
}
