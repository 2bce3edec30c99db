// Swapping two plots of a field plan.
import calls { Seen }
import tasks
import test_tabs { css }
import server/scenarios { TestClient, kill, start, wait }
import ../share/packets { Plots }
import ./main { play }
import ./ordering { Item }
import ./planning
import ./station {
  book_row, cancel, draw, first_plots, free_grams, items_of, outline, place_items, plot_numbers,
  plots, plots_in, remove_plan, researcher, revision, set_items, swap, thin_plots, weigh_and_pack,
  with_two_blocks,
}

with scenarios

test "two plots each take what the other had, and all the paper follows" with test_tabs {
  play(() => {
    (_, ann, _, _) = with_two_blocks()
    ((a, b, c), others) = (first_plots(ann), plots_in(ann, 2))
    expect swap(ann, 1, a, b)
    kill()
    start([])
    expect first_plots(ann) == (b, a, c) and plots_in(ann, 2) == others
    expect free_grams(ann) == [4_700, 4_700, 4_700, 5_000]

    tab = ann.open_tab("/orders/1")
    expect tab.is_visible("Draw 1, revision 1 · 2 blocks")
    expect tab.texts(css(".plot-numbers"))[0] == "Plots {b}, {others[0]}"
    tab.visit("/orders/1/map")
    expect tab.texts(css(".block h2 small")) == List.filled(2, Text("Order 1 · Draw 1, revision 1"))
    expect tab.texts(css(".map p"))[a - 1001] == "Blaze"
    tab.visit("/orders/1/labels")
    labels = tab.texts(css(".labels li"))
    expect labels.size == 6 and labels.all(label => label.contains(" Draw 1, revision 1 · "))
    expect labels[0].starts_with("Apex ____ g Plot {b} ")
    expect ann.get("/orders/1/field-book.csv")
      .header("content-disposition")
      .contains("order-1-draw-1-revision-1.csv")
    expect book_row(ann, a) == "1,{a},1,Blaze,2.00,1.50,20000,,,"

    expect swap(ann, 1, a, b) and first_plots(ann) == (a, b, c) and revision(ann, 1) == 2
    draw(ann, 1, 2)
    tab.visit("/orders/1")
    expect tab.is_visible("Draw 2 · 2 blocks")
  })
}

test "a packet moves to an empty plot, and a late entry takes the one that it left" with test_tabs {
  play(() => {
    (_, ann, variety_ids, _) = with_two_blocks()
    (a, b, c) = first_plots(ann)
    set_items(ann, 1, items_of(variety_ids, [2, 0, 2]))
    expect revision(ann, 1) == 1
    expect swap(ann, 1, a, b) and revision(ann, 1) == 2 and plots_in(ann, 1) == [b, c]
    expect ann.open_tab("/orders/1/map").texts(css(".map li"))[a - 1001] == "{a} Empty"
    expect ann.open_tab("/orders/1/labels").count(css(".labels li")) == 4

    set_items(ann, 1, items_of(variety_ids, [2, 0, 2, 2]))
    expect plots_in(ann, 1) == [b, c, a] and revision(ann, 1) == 3
  })
}

test "a number that isn't on the map is refused, and a plot with itself does nothing" {
  play(() => {
    (_, ann, _, _) = with_two_blocks()
    (a, drawn) = (first_plots(ann).0, plot_numbers(ann, 1))
    for stray in [1004, 3001, 1000, 1, 0, -1001, 1_000_000_001_001] {
      for (first, second) in [(a, stray), (stray, a), (stray, stray)] {
        expect swap(ann, 1, first, second) fails e
          and e.message == "There's no plot {stray} on the map."
      }
    }

    expect not swap(ann, 1, a, a)
    expect plot_numbers(ann, 1) == drawn and revision(ann, 1) == 0
  })
}

test "two plots hold the same thing if they have the same variety, size and rate" with test_tabs {
  play(() => {
    (_, ann, variety_ids, _) = with_two_blocks()
    rows: List<Plots> = each([plots(2), thin_plots(1)], [plots(1), plots(1), thin_plots(1)])
    items: List<Item> = [Item { variety_id: variety_ids[3], plots: rows }]
    draw(ann, place_items(ann, items), 1)
    drawn = plot_numbers(ann, 2)["Dart"]
    [x, y, z] = drawn.flat_map(row => row) else panic("there are three plots")
    expect not swap(ann, 2, x, y) and plot_numbers(ann, 2)["Dart"] == drawn
    tab = ann.open_tab("/orders/2")
    expect tab.is_visible("Draw 1 · 1 block")

    expect swap(ann, 2, x, z)
    tab.reload()
    expect tab.is_visible("Draw 1, revision 1 · 1 block")
    expect tab.texts(css(".packets li")).last()
      == "1 × 75 g 2 × 1.5 m at 10,000 live seeds/m² 75 g Plot {x}"
  })
}

test "no packet moves to another block, not even to an empty plot" {
  play(() => {
    (_, ann, variety_ids, _) = with_two_blocks()
    (ones, twos) = (plots_in(ann, 1), plots_in(ann, 2))
    set_items(ann, 1, items_of(variety_ids, [2, 0, 2]))
    for other in twos[1..] {
      expect swap(ann, 1, ones[0], other) fails e
        and e.message.starts_with("Plots {ones[0]} and {other} are in different blocks")
    }

    expect not swap(ann, 1, ones[0], twos[0]) and not swap(ann, 1, ones[1], twos[1])
    expect revision(ann, 1) == 1
  })
}

test "a swap is refused from a map that showed another draw or revision" {
  play(() => {
    (_, ann, _, _) = with_two_blocks()
    ((a, b, c), seen) = (first_plots(ann), Seen.of(outline(ann, 1)))
    if each(true, false) { _ = swap(ann, 1, a, b) } else { draw(ann, 1, 2) }
    numbers = plot_numbers(ann, 1)
    late = Server.planning.swap(1, seen, b, c)
    expect ann.send(late) fails e and e.code == "changed_elsewhere"
    expect plot_numbers(ann, 1) == numbers

    remove_plan(ann, 1)
    expect ann.send(late) fails e and e.message == "This order has no field plan."
  })
}

test "only an open order's owner can swap, and a stranger is told that there's no such order" {
  play(() => {
    (tom, ann, _, _) = with_two_blocks()
    (numbers, seen, bo) = (plot_numbers(ann, 1), Seen.of(outline(ann, 1)), researcher("bo"))
    expect swap(tom, 1, 1001, 1002) fails e and e.kind is :forbidden
    for number in [1, 2] {
      expect bo.send(Server.planning.swap(number, seen, 1001, 1002)) fails e
        and e.kind is :not_found
        and e.message == "You have no order with that number."
    }

    if each(true, false) { cancel(ann, 1) } else { weigh_and_pack(tom, 1) }
    expect swap(ann, 1, 1001, 1002) fails e and e.kind is :forbidden
    expect plot_numbers(ann, 1) == numbers
  })
}
