import test_tabs { css }
import server/scenarios { kill, start }
import ./main { play }
import ./station {
  cancel, draw, free_grams, items_of, place, place_items, plot_numbers, remove_plan, researcher,
  shown_draw, weigh_and_pack, with_four_lots, with_one_lot, with_three_blocks,
}

with scenarios

fn blocks_of(numbers: [Int]) -> List<Int> { numbers.map(number => number / 1_000) }

test "a plan gives each block an equal share of every variety, and takes no seed" {
  play(() => {
    (tom, ann, variety_ids, _) = with_four_lots()
    _ = place_items(ann, items_of(variety_ids, [3, 3, 6]))
    expect draw(ann, 1, 2) fails e
      and e.message == "3 plots of Apex can't be shared equally among 2 blocks."
    expect shown_draw(ann, 1) is none and plot_numbers(ann, 1)["Apex"] == []

    draw(ann, 1, 3)
    numbers = plot_numbers(ann, 1).values().map(rows => rows[0])
    expect shown_draw(ann, 1) == 1
    expect numbers.flat_map(row => row).sorted()
      == [1001, 1002, 1003, 1004, 2001, 2002, 2003, 2004, 3001, 3002, 3003, 3004]
    expect numbers.map(row => blocks_of(row)) == [[1, 2, 3], [1, 2, 3], [1, 1, 2, 2, 3, 3]]
    expect free_grams(ann) == [4_550, 4_550, 4_100, 5_000]

    kill()
    start([])
    expect plot_numbers(tom, 1).values().map(rows => rows[0]) == numbers
  })
}

test "a plan has from 1 to 20 blocks" {
  play(() => {
    (_, ann, apex, _) = with_one_lot(70_000)
    _ = place(ann, apex, 420)
    count = each(0, 1, 20, 21)
    reply = ann.with_header("idempotency-key", "k1")
      .post("/_calls/planning/draw", `{"number":1,"seen":null,"block_count":` + "{count}}")
    expect reply.status() == if count is 0 | 21 { 400 } else { 200 }
    expect (shown_draw(ann, 1) is none) == (count is 0 | 21)
  })
}

test "a block holds up to 999 plots" {
  play(() => {
    (_, ann, apex, _) = with_one_lot(400_000)
    expect draw(ann, place(ann, apex, 1_000), 1) fails e
      and e.message == "That makes 1,000 plots in a block, which holds up to 999."
    draw(ann, 1, 2)
    expect plot_numbers(ann, 1)["Apex"]
      == [List.filled_by(500, i => 1001 + i) + List.filled_by(500, i => 2001 + i)]
    draw(ann, place(ann, apex, 999), 1)
    expect plot_numbers(ann, 2)["Apex"] == [List.filled_by(999, i => 1001 + i)]
  })
}

test "each block is shuffled separately and fairly" {
  set_time_limit(2m)
  play(() => {
    (_, ann, variety_ids, _) = with_four_lots()
    _ = place_items(ann, items_of(variety_ids, [2, 2, 2]))
    var arrangements = Map<List<Int>, Int>(), matches = 0
    for _ in 0..600 {
      draw(ann, 1, 2)
      numbers = plot_numbers(ann, 1).values().map(rows => rows[0])
      arrangements.get_or_insert(numbers.map(row => row[0]), 0) += 1
      if numbers.all(row => row[1] == row[0] + 1_000) { matches += 1 }
    }

    expect arrangements.size == 6 and arrangements.all((_, count) => 55 <= count <= 145)
    expect 55 <= matches <= 145 and shown_draw(ann, 1) == 600
  })
}

test "only its owner can draw or remove a plan, and a stranger is told that there's no such order" {
  play(() => {
    (tom, ann, _, _) = with_three_blocks()
    expect draw(tom, 1, 3) fails e and e.kind is :forbidden
    expect remove_plan(tom, 1) fails e and e.kind is :forbidden

    (bo, number) = (researcher("bo"), each(1, 2))
    expect bo.send(Server.planning.draw(number, Seen.of(some(1)), 3)) fails e
      and e.kind is :not_found
    expect bo.send(Server.planning.remove(number, Seen.of(1))) fails e and e.kind is :not_found
    expect shown_draw(ann, 1) == 1
  })
}

test "a packed or canceled order keeps its plan" {
  play(() => {
    (tom, ann, _, _) = with_three_blocks()
    numbers = plot_numbers(ann, 1)
    if each(true, false) { weigh_and_pack(tom, 1) } else { cancel(ann, 1) }
    expect draw(ann, 1, 3) fails e and e.kind is :forbidden
    expect remove_plan(ann, 1) fails e and e.kind is :forbidden
    expect plot_numbers(ann, 1) == numbers
  })
}

test "a draw's number isn't used again, and a late press doesn't undo a newer draw" {
  play(() => {
    (_, ann, _, _) = with_three_blocks()
    removal = Server.planning.remove(1, Seen.of(1))
    ann.send(removal)
    ann.send(removal)
    expect shown_draw(ann, 1) is none

    draw(ann, 1, 1)
    expect ann.send(removal) fails e and e.code == "changed_elsewhere"
    expect ann.send(Server.planning.draw(1, Seen.of(each(none, some(1))), 3)) fails e
      and e.code == "changed_elsewhere"
    expect shown_draw(ann, 1) == 2
  })
}

test "the owner draws, draws again and removes a plan from the order's screen" with test_tabs {
  play(() => {
    (tom, ann, apex, _) = with_one_lot(5_000)
    (tab, toms) = (ann.open_tab("/orders/{place(ann, apex, 3)}"), tom.open_tab("/orders/1"))
    expect toms.count(css(".plan")) == 0
    tab.click("Draw a plan")
    for (typed, message) in [
      ("0", "Enter from 1 to 20 blocks."),
      ("21", "Enter from 1 to 20 blocks."),
      ("2", "3 plots of Apex can't be shared equally among 2 blocks."),
    ] {
      tab.type("Blocks", typed)
      tab.click("Draw")
      expect tab.has_text(css("dialog"), message)
    }

    tab.type("Blocks", "3")
    tab.click("Draw")
    expect tab.texts(css(".plan p, .plot-numbers"))
      == ["Draw 1 · 3 blocks", "Plots 1001, 2001, 3001"]
    toms.reload()
    expect toms.is_visible("Draw 1 · 3 blocks") and toms.count(css(".plan button")) == 0

    tab.click("Draw again")
    expect tab.value("Blocks") == "3"
    tab.type("Blocks", "1")
    tab.click("Draw")
    expect tab.texts(css(".plan p, .plot-numbers"))
      == ["Draw 2 · 1 block", "Plots 1001, 1002, 1003"]

    tab.click("Remove the plan")
    tab.click("Yes, remove it")
    expect tab.is_visible("Draw a plan") and tab.count(css(".plot-numbers")) == 0
    tab.click("Draw a plan")
    tab.type("Blocks", "3")
    tab.click("Draw")
    expect tab.is_visible("Draw 3 · 3 blocks")
  })
}

test "a draw whose reply is lost is made once" with test_tabs {
  play(() => {
    (_, ann, _, _) = with_three_blocks()
    tab = ann.open_tab("/orders/1")
    tab.click("Draw again")
    tab.set_network(:lost_reply(1))
    tab.click("Draw")
    scenarios.wait(1m)
    expect tab.is_visible("Draw 2 · 3 blocks") and tab.count(css("dialog")) == 0
  })
}
