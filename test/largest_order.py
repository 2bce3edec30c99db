#!/usr/bin/env python3
"""Takes the largest order and the largest field plan through the built server, from placing to packing."""
import csv

from station import KINDS_OF_PLOT, PLOT, URL, VARIETIES, add_seed, browser, call, signed_in_server

BLOCKS = 20
BLOCK_SIZE = 999


def order_and_pack():
    # Each packet weighs 150 g, so each variety takes 3,000,000 g.
    plots = [{**PLOT, "count": 1_000}] * KINDS_OF_PLOT
    items = [{"variety_id": add_seed(number, 5_000_000), "plots": plots} for number in range(VARIETIES)]
    request = {"trial_name": "Everything", "sow_on": "2999-01-01", "note": "", "items": items}
    number = call("ordering/place", request=request)
    call("ordering/change", number=number, edited={"was": request, "now": {**request, "note": "All of it"}})

    order = call("orders/one", number=number)
    assert order["summary"]["grams"] == VARIETIES * 3_000_000, order["summary"]["grams"]
    for line, batch in zip(order["lines"], order["weights"]["batches"]):
        call("packing/tick", number=number, variety_id=line["variety_id"], seen=batch)
    call("packing/pack", seen=order["weights"])
    assert [lot["grams"] for lot in call("lots/list")] == [2_000_000] * VARIETIES
    return [item["variety_id"] for item in items]


def plan_and_pack(variety_ids):
    # Every plot of a block is of a kind of its own, and each variety has five but the last.
    kind = {**PLOT, "count": BLOCKS}
    items = [{"variety_id": variety_id, "plots": [kind] * 5} for variety_id in variety_ids]
    items[-1]["plots"] = [kind] * 4
    request = {"trial_name": "Full field", "sow_on": "2999-01-01", "note": "", "items": items}
    number = call("ordering/place", request=request)
    call("planning/draw", number=number, seen=None, block_count=BLOCKS)
    call("planning/remove", number=number, seen=1)
    call("planning/draw", number=number, seen=None, block_count=BLOCKS)

    swapped = [{**items[0], "plots": [kind] * 4}, *items[1:-1], {**items[-1], "plots": [kind] * 5}]
    call("ordering/change", number=number, edited={"was": request, "now": {**request, "items": swapped}})

    # The first and last varieties change places in the last block.
    order = call("orders/one", number=number)
    first, last = (order["lines"][i]["numbers"][0][-1] for i in (0, -1))
    assert call("planning/swap", number=number, seen=order["plan"], first=first, second=last)

    order = call("orders/one", number=number)
    assert [order["lines"][i]["numbers"][0][-1] for i in (0, -1)] == [last, first]
    assert order["plan"]["revision"] == 2, order["plan"]
    for line, batch in zip(order["lines"], order["weights"]["batches"]):
        call("packing/tick", number=number, variety_id=line["variety_id"], seen=batch, seen_numbers=line["numbers"])
    call("packing/pack", seen=order["weights"])

    text = browser.open(f"{URL}/orders/{number}/field-book.csv", timeout=30).read().decode("utf-8-sig")
    book = list(csv.DictReader(text.splitlines()))
    plots = [block * 1_000 + place for block in range(1, BLOCKS + 1) for place in range(1, BLOCK_SIZE + 1)]
    names = {plot: line["variety"] for line in order["lines"] for row in line["numbers"] for plot in row}
    assert [(int(row["plot"]), row["variety"]) for row in book] == [(plot, names[plot]) for plot in plots]
    assert {(row["draw"], row["grams"]) for row in book} == {("2", "150")}


with signed_in_server():
    plan_and_pack(order_and_pack())
