// A reading from the scale may include seed that has left the lot since.
import calls { Seen }
import test_tabs { BrowserTab, css }
import server/scenarios { wait }
import ./main { play }
import ./station { on_hand, pack, place, technician, tick, with_one_lot }
import ./stock

with scenarios

// This leaves the dialog open if it's stopped.
fn reweigh(tab: BrowserTab, grams: Int) {
  if not tab.is_visible("Save the weight") { tab.click("Reweigh") }
  tab.type("Weight (g)", "{grams}")
  tab.click("Save the weight")
  wait(1s)
}

fn stop_of(tab: BrowserTab) -> List<Text> { tab.texts(css("dialog .form-error")) }

type Errand = testing | editing | visiting

test "a reweighing is stopped after a packing, whatever the technician saved or visited meanwhile"
    with test_tabs {
  play(() => {
    (tom, ann, apex, a1) = with_one_lot(5_000)
    tick(tom, place(ann, apex, 4), apex)
    tab = technician("tess").open_tab("/lots/{a1}")
    (errand, is_packed) = (each(Errand.all), each(true, false))
    match errand {
      :testing => {
        tab.click("Enter a test")
        tab.type("Germination (%)", "80")
      }
      :editing => {
        tab.click("Edit")
        tab.type("Shelf (optional)", "B2")
      }
      :visiting => tab.click("No. 1, Shade trial")
    }

    if errand is not :visiting { tab.set_network(:offline) }
    if is_packed { pack(tom, 1) }
    wait(1s)
    match errand {
      :testing => tab.click("Save the test")
      :editing => tab.click("Save")
      :visiting => tab.back()
    }

    wait(3s)
    tab.set_network(:ok)
    wait(20s)
    reweigh(tab, 4_990)
    if not is_packed {
      expect on_hand(tom) == [4_990]
      return
    }

    expect on_hand(tom) == [4_400]
    expect stop_of(tab) == [
      "This lot's weight has changed since you saw it, from 5,000 g to 4,400 g. Weigh it again.",
    ]
    reweigh(tab, 4_390)
    reweigh(tab, 4_380)
    expect tab.texts(css(".history .change")) == ["−10 g", "−10 g", "−600 g", "+5,000 g"]
  })
}
