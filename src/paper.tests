// What's printed or downloaded from a field plan.
import test_tabs { css }
import server/scenarios { TestClient }
import ./main { play }
import ./ordering { Item }
import ./station {
  book, book_path, cancel, draw, items_of, on_hand, place, place_items, plot_numbers, plots,
  record_test, remove_plan, rename_apex, researcher, set_items, thin_plots, tick, weigh_and_pack,
  with_one_lot, with_three_blocks,
}

with scenarios

// Ann's order 1 is for 2 plots of Apex at 20,000 and 2 at 10,000, in 2 blocks. Returns Tom, Ann,
// and the ids of Apex and A1.
fn with_two_rates() -> (TestClient, TestClient, Text, Text) {
  (tom, ann, apex, a1) = with_one_lot(5_000)
  items: List<Item> = [Item { variety_id: apex, plots: [plots(2), thin_plots(2)] }]
  draw(ann, place_items(ann, items), 2)
  (tom, ann, apex, a1)
}

const four_plots = [1001, 1002, 2001, 2002]

// Whether each of those is sown at 10,000, as the order's screen has it.
fn are_thin(owner: TestClient) -> List<Bool> {
  thin = plot_numbers(owner, 1)["Apex"][1]
  expect thin.map(number => number / 1_000) == [1, 2]
  four_plots.map(number => thin.has(number))
}

// ## Labels

test "a label has its plot number and the draw's, and they're sorted by variety or by plot"
    with test_tabs {
  play(() => {
    (tom, ann, variety_ids, _) = with_three_blocks()
    set_items(ann, 1, items_of(variety_ids, [3, 0, 6]))
    numbers = plot_numbers(ann, 1)
    by_variety = numbers["Apex"][0] + numbers["Comet"][0]
    tab = each(tom, copy ann).open_tab("/orders/1/labels")
    expect tab.texts(css(".plot-number")) == by_variety.map(number => "{number}")
    expect tab.count(css(".labels li")) == 9
      and tab.texts(css(".labels li"))[0]
        == "Apex ____ g Plot {by_variety[0]} Draw 1, revision 1 · Lot ________ 2 × 1.5 m at 20,000 live seeds/m² No. 1, Shade trial · Apr 12, 2027"

    tab.click("By plot, for sowing")
    expect tab.texts(css(".plot-number")) == by_variety.sorted().map(number => "{number}")
    expect tab.texts(css(".labels .row")) == by_variety.sorted().map(number => {
      "{if numbers["Apex"][0].has(number) { "Apex" } else { "Comet" }} ____ g"
    })
  })
}

test "each label has its own plot's rate, and its weight once that's final" with test_tabs {
  play(() => {
    (tom, ann, _, _) = with_two_rates()
    weigh_and_pack(tom, 1)
    tab = ann.open_tab("/orders/1/labels?sort=plot")
    for i, is_thin in are_thin(ann) {
      (grams, rate) = if is_thin { (75, "10,000") } else { (150, "20,000") }
      expect tab.texts(css(".labels li"))[i]
        .starts_with("Apex {grams} g Plot {four_plots[i]} Draw 1 · Lot A1 2 × 1.5 m at {rate} live")
    }
  })
}

test "once the plan is removed, the labels count packets again, and the next is draw 2"
    with test_tabs {
  play(() => {
    (tom, ann, variety_ids, lot_ids) = with_three_blocks()
    tick(tom, 1, variety_ids[0])
    record_test(tom, lot_ids[0], 75)
    tom.open_tab("/orders/1").click("I've emptied them")
    remove_plan(ann, 1)
    tab = ann.open_tab("/orders/1/labels?sort=plot")
    expect tab.texts(css(".labels p"))[..2] == ["Apex ____ g", "Packet 1 of 3 · Lot ________"]
    expect not tab.is_visible("By plot, for sowing")

    draw(ann, 1, 3)
    tab.reload()
    expect tab.texts(css(".labels p"))[1..3] == ["Plot 1001", "Draw 2 · Lot ________"]
  })
}

test "a second page of plots' labels starts where the first one ends" with test_tabs {
  play(() => {
    (_, ann, apex, _) = with_one_lot(40_000)
    draw(ann, place(ann, apex, 242), 2)
    tab = ann.open_tab("/orders/1/labels?page=2")
    expect tab.texts(css(".plot-number")) == ["2120", "2121"]
    tab.click("By plot, for sowing")
    expect tab.count(css(".plot-number")) == 240 and tab.texts(css(".plot-number"))[239] == "2119"
  })
}

// ## The map

test "the map has each block's plots in order, and shows a gap as empty" with test_tabs {
  play(() => {
    (tom, ann, variety_ids, _) = with_three_blocks()
    drawn = plot_numbers(ann, 1)
    set_items(ann, 1, items_of(variety_ids, [3, 0, 6]))
    tab = each(tom, ann).open_tab("/orders/1")
    tab.click("Map")
    expect tab.texts(css(".block h2"))
      == [1, 2, 3].map(block => "Block {block} Order 1 · Draw 1, revision 1")

    numbers = [1001, 1002, 1003, 1004, 2001, 2002, 2003, 2004, 3001, 3002, 3003, 3004]
    expect tab.texts(css(".map li")) == numbers.map(number => {
      if drawn["Blaze"][0].has(number) { return "{number} Empty" }
      name = if drawn["Apex"][0].has(number) { "Apex" } else { "Comet" }
      "{number} {name} 2 × 1.5 m at 20,000 live seeds/m²"
    })
  })
}

test "the map gives each plot its own rate" with test_tabs {
  play(() => {
    (_, ann, _, _) = with_two_rates()
    expect ann.open_tab("/orders/1/map").texts(css(".map small")) == are_thin(ann).map(is_thin => {
      "2 × 1.5 m at {if is_thin { "10,000" } else { "20,000" }} live seeds/m²"
    })
  })
}

test "a large map comes in pages of whole blocks, and an order may have none" with test_tabs {
  play(() => {
    (_, ann, apex, _) = with_one_lot(400_000)
    items: List<Item> = [Item { variety_id: apex, plots: [plots(999), plots(999), plots(6)] }]
    tab = ann.open_tab("/orders/{place_items(ann, items)}/map")
    expect tab.is_visible("This order has no field plan.")

    draw(ann, 1, 3)
    tab.reload()
    expect tab.count(css(".map li")) == 2 * 668
    tab.visit("/orders/1/map?page=2")
    expect tab.texts(css(".map strong")) == List.filled_by(668, i => "{3001 + i}")
  })
}

test "another researcher is refused the map and the labels, as for an order that doesn't exist"
    with test_tabs {
  play(() => {
    _ = with_three_blocks()
    (bo, paper) = (researcher("bo"), each("map", "labels"))
    (refused, missing) = (bo.open_tab("/orders/1/{paper}"), bo.open_tab("/orders/2/{paper}"))
    expect refused.is_visible("You have no order with that number.")
    expect refused.texts(css("body")) == missing.texts(css("body"))
  })
}

// ## The field book

test "the field book has a row for each packet, and their seed once the order is packed"
    with test_tabs {
  play(() => {
    (tom, ann, apex, a1) = with_two_rates()
    expect ann.open_tab("/orders/1").attribute("Field book", "href") == book_path
    expect ann.get(book_path).header("content-disposition").contains("order-1-draw-1.csv")

    thin = are_thin(ann)
    sown = List.filled_by(4, i => {
      "1,{four_plots[i]},{1 + i / 2},Apex,2.00,1.50,{if thin[i] { 10_000 } else { 20_000 }}"
    })

    tick(tom, 1, apex)
    expect book(ann).map(cells => cells.join(",")) == sown.map(start => "{start},,,")

    weigh_and_pack(tom, 1)
    packed = List.filled_by(4, i => "{sown[i]},A1,80.0,{if thin[i] { 75 } else { 150 }}")
    expect book(tom).map(cells => cells.join(",")) == packed and on_hand(tom) == [4_550]
    record_test(tom, a1, 60)
    expect book(ann).map(cells => cells.join(",")) == packed
  })
}

test "a spreadsheet reads a variety's name as one cell, and never as a formula" {
  play(() => {
    (tom, ann, apex, _) = with_two_rates()
    (name, cell) =
      each((`Apex, "improved"`, `Apex, "improved"`), ("=1+1", "'=1+1"), ("007", "'007"))
    rename_apex(tom, apex, name)
    expect book(ann).size == 4 and book(ann).all(cells => cells.size == 10 and cells[3] == cell)
  })
}

test "the field book leaves out the gaps, and a canceled order's has no seed" {
  play(() => {
    (_, ann, variety_ids, _) = with_three_blocks()
    draw(ann, 1, 3)
    set_items(ann, 1, items_of(variety_ids, [3, 0, 6]))
    cancel(ann, 1)
    numbers = plot_numbers(ann, 1)
    expect book(ann).map(cells => cells.join(","))
      == (numbers["Apex"][0] + numbers["Comet"][0]).sorted().map(number => {
        name = if numbers["Apex"][0].has(number) { "Apex" } else { "Comet" }
        "2,{number},{number / 1_000},{name},2.00,1.50,20000,,,"
      })
  })
}

test "another researcher is refused the field book, as for an order that doesn't exist" {
  play(() => {
    (_, ann, _, _) = with_three_blocks()
    if each(false, true) {
      remove_plan(ann, 1)
      expect ann.get(book_path).status() == 404 and ann.get(book_path).contains("no field plan")
    }

    bo = researcher("bo")
    (refused, missing) = (bo.get(book_path), bo.get("/orders/2/field-book.csv"))
    expect refused.status() == 404
      and (refused.status(), refused.body) == (missing.status(), missing.body)
    expect scenarios.anonymous().get(book_path).status() == 401
  })
}
