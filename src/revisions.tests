// Counting the changes to a plan since its draw.
import calls { Edit }
import test_tabs { css }
import server/scenarios { kill, start }
import ./main { play }
import ./ordering { Item }
import ./shortage
import ./station {
  add_lot, draw, items_of, place, plots, record_test, remove_plan, rename_apex, revision, set_items,
  tick, weigh_and_pack, with_one_lot, with_two_blocks,
}

with scenarios

test "a note, a test or a tick isn't a revision, but a new rate is" with test_tabs {
  play(() => {
    (tom, ann, variety_ids, lot_ids) = with_two_blocks()
    var items = items_of(variety_ids, [2, 2, 2])
    set_items(ann, 1, items, note: "By the hedge")
    record_test(tom, lot_ids[0], 75)
    tick(tom, 1, variety_ids[2])
    tab = ann.open_tab("/orders/1")
    expect tab.texts(css(".plan p")) == ["Draw 1 · 2 blocks"]

    items[0].plots[0].rate = 10_000
    set_items(ann, 1, items)
    tab.reload()
    expect tab.texts(css(".plan p")) == ["Draw 1, revision 1 · 2 blocks"]
    expect tab.texts(css(".weight"))[0] == "2 × 80 g"
    expect ann.get("/orders/1/field-book.csv")
      .header("content-disposition")
      .contains("order-1-draw-1-revision-1.csv")
  })
}

test "a change that adds, fills, empties or resizes plots is one revision, until the next draw" {
  play(() => {
    (_, ann, variety_ids, _) = with_two_blocks()
    for done, counts in [[2, 0, 2, 0], [2, 0, 2, 2], [4, 0, 2, 2], [4, 2, 0, 0]] {
      set_items(ann, 1, items_of(variety_ids, counts))
      expect revision(ann, 1) == done + 1
    }

    var items = items_of(variety_ids, [4, 2])
    items[1].plots[0].length = 1.5
    set_items(ann, 1, items)
    items[1].plots[0].width = 2
    set_items(ann, 1, items)
    kill()
    start([])
    expect revision(ann, 1) == 6

    if each(false, true) { remove_plan(ann, 1) }
    draw(ann, 1, 2)
    expect revision(ann, 1) == 0
  })
}

test "reordering the varieties, renaming one, or packing the order isn't a revision" {
  play(() => {
    (tom, ann, variety_ids, _) = with_two_blocks()
    set_items(ann, 1, items_of(variety_ids, [2, 2, 2]).reversed())
    rename_apex(tom, variety_ids[0], "Zenith")
    weigh_and_pack(tom, 1)
    expect revision(ann, 1) == 0
  })
}

test "a move isn't a revision, and nor are new rows that leave the same packet in every plot" {
  play(() => {
    (tom, ann, apex, a1) = with_one_lot(300)
    draw(ann, place(ann, apex, 2), 1)
    a2 = add_lot(tom, apex, "A2", 1_000)
    record_test(tom, a1, 60)
    ann.send(Server.shortage.move(1, apex, a2))
    set_items(ann, 1, [Item { variety_id: apex, plots: [plots(1), plots(1)] }])
    expect revision(ann, 1) == 0
  })
}
