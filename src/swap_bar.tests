// Swapping plots from the map.
import test_tabs { BrowserTab, css }
import server/scenarios { wait }
import ./main { play }
import ./station { cancel, first_plots, items_of, plots_in, revision, set_items, with_two_blocks }

with scenarios

const map_path = "/orders/1/map"

fn type_swap(tab: BrowserTab, first: Int, second: Int) {
  tab.type("Plot", "{first}")
  tab.type("Swap with", "{second}")
  tab.press("enter")
}

fn picked(tab: BrowserTab) -> List<Text> {
  tab.texts(css(".map li:has([aria-pressed=true]) strong"))
}

fn shown_in(tab: BrowserTab, plot: Int) -> Text { tab.texts(css(".map p"))[plot - 1001] }

test "the owner picks two plots and swaps them, and then moves one to an empty plot"
    with test_tabs {
  play(() => {
    (_, ann, variety_ids, _) = with_two_blocks()
    ((a, b, c), tab) = (first_plots(ann), ann.open_tab(map_path))
    for plot in [c, a, c, b] { tab.click("Pick plot {plot}") }
    expect (tab.value("Plot"), tab.value("Swap with")) == ("{a}", "{b}")
    expect picked(tab) == [a, b].sorted().map(plot => "{plot}")
    tab.click("Swap")
    expect tab.is_visible("Plots {a} and {b} are swapped.") and picked(tab).is_empty()
    expect [a, b, c].map(plot => shown_in(tab, plot)) == ["Blaze", "Apex", "Comet"]
    expect tab.texts(css(".block h2"))[0] == "Block 1 Order 1 · Draw 1, revision 1"

    set_items(ann, 1, items_of(variety_ids, [2, 0, 2]))
    wait(10s)
    for button in ["Pick plot {c}", "Pick plot {a}", "Swap"] { tab.click(button) }
    expect [a, b, c].map(plot => shown_in(tab, plot)) == ["Comet", "Apex", "Empty"]
  })
}

test "plots are picked and swapped by keyboard" with test_tabs {
  play(() => {
    (_, ann, _, _) = with_two_blocks()
    (drawn, tab) = (plots_in(ann, 2), ann.open_tab(map_path))
    tab.focus("Swap")
    for key in ["tab", "tab", "space", "right", "right"] { tab.press(key) }
    expect tab.is_focused("Pick plot 2003") and picked(tab) == ["2001"]
    tab.press("enter")
    expect tab.is_focused("Swap")
    wait(1s)
    tab.press("enter")
    expect plots_in(ann, 2) == drawn.map(plot => 4004 - plot)
  })
}

test "the map says why a typed swap is refused, or does nothing" with test_tabs {
  play(() => {
    (_, ann, _, _) = with_two_blocks()
    ((a, b, c), tab) = (first_plots(ann), ann.open_tab(map_path))
    type_swap(tab, a, 1004)
    expect tab.texts(css(".form-error")) == ["There's no plot 1004 on the map."]
    tab.type("Swap with", each("", "ten"))
    tab.press("enter")
    expect tab.count(css(".field-error")) == 1
    type_swap(tab, a, a)
    expect tab.is_visible("Those plots hold the same thing, so nothing has changed.")
    expect revision(ann, 1) == 0
    type_swap(tab, a, b)
    expect first_plots(ann) == (b, a, c)
  })
}

test "a swap from a second map is refused, unless it was picked once that showed the first swap"
    with test_tabs {
  play(() => {
    (_, ann, _, _) = with_two_blocks()
    ((a, b, c), tab, other) = (first_plots(ann), ann.open_tab(map_path), ann.open_tab(map_path))
    is_on_its_way = each(true, false)
    if is_on_its_way {
      other.set_network(:late_request(2s))
      type_swap(other, b, c)
    } else {
      other.click("Pick plot {b}")
    }

    type_swap(tab, a, b)
    wait(11m)
    other.set_network(:ok)
    if not is_on_its_way {
      other.click("Pick plot {c}")
      other.click("Swap")
    }

    expect other.is_visible("The map has changed since you saw it, so nothing was swapped.")
    expect first_plots(ann) == (b, a, c) and picked(other).is_empty()

    type_swap(other, b, c)
    expect first_plots(ann) == (c, a, b)
    wait(10s)
    type_swap(tab, a, b)
    expect first_plots(ann) == (c, b, a)
  })
}

test "a swap whose reply is lost is made once" with test_tabs {
  play(() => {
    (_, ann, _, _) = with_two_blocks()
    ((a, b, c), tab) = (first_plots(ann), ann.open_tab(map_path))
    tab.set_network(:lost_reply(1))
    type_swap(tab, a, b)
    wait(1m)
    expect first_plots(ann) == (b, a, c) and tab.count(css(".form-error")) == 0
  })
}

test "there's no way to swap for a technician, on a canceled order's map, or on paper"
    with test_tabs {
  play(() => {
    (tom, ann, _, _) = with_two_blocks()
    (tab, controls) = (ann.open_tab(map_path), css(".swap-bar, .map button"))
    expect tab.count(controls) == 7 and tom.open_tab(map_path).count(controls) == 0
    tab.click("Pick plot 1001")
    tab.set_printing(true)
    expect not tab.is_visible("Swap") and not tab.is_visible("Pick plot 1001")
    expect tab.count(css(".map li")) == 6
    tab.set_printing(false)
    cancel(ann, 1)
    tab.reload()
    expect tab.count(controls) == 0 and tab.count(css(".map li")) == 6
  })
}
