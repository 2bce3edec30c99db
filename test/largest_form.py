#!/usr/bin/env python3
"""Times the order form in Chromium, on the largest orders that are allowed."""
from order_form import add_variety, save, tab_and_varieties, type_in
from station import KINDS_OF_PLOT, PLOT, URL, VARIETIES, call


def open_change(tab, variety_ids, kinds, is_planned=False):
    items = [{"variety_id": variety_id, "plots": [PLOT] * kinds} for variety_id in variety_ids]
    number = call("ordering/place", request={"trial_name": "Large", "sow_on": "2999-01-01", "note": "", "items": items})
    if is_planned:
        call("planning/draw", number=number, seen=None, block_count=1)
    tab.visit(f"{URL}/orders/{number}")
    tab.click(f"a[href='/orders/{number}/change']")
    return number


def change_the_last_row(tab, variety_ids):
    number = open_change(tab, variety_ids, KINDS_OF_PLOT)
    type_in(tab, ".trial-fields > :nth-child(3) input", "All of it")
    tab.click(f"[aria-label='Show the plots of Variety {VARIETIES - 1}']")
    type_in(tab, ".item:last-of-type .plot-row:nth-of-type(20) > :nth-child(4) input", "10000")
    save(tab)

    order = call("orders/one", number=number)
    assert order["note"] == "All of it" and order["lines"][-1]["packets"][-1]["grams"] == 75
    free = {lot["code"]: lot["free"] for lot in call("lots/list")}
    assert [free[f"L{i}"] for i in range(VARIETIES)] == [2_000] * (VARIETIES - 1) + [2_075]


def complete_an_order(tab, variety_ids, kinds):
    """Adds the last variety to an order of any shape, which has a plan if it fits a block."""
    number = open_change(tab, variety_ids[:-1], kinds, is_planned=len(variety_ids) * kinds <= 999)
    add_variety(tab, len(variety_ids) - 1)
    type_in(tab, ".item:last-of-type .plot-row > :nth-child(4) input", "10000")
    save(tab)
    summary = call("orders/one", number=number)["summary"]
    assert summary["grams"] == len(variety_ids) * kinds * 150 - 75, summary
    call("ordering/cancel", seen=summary, reason="")


with tab_and_varieties() as (tab, variety_ids):
    for varieties, kinds in [(10, 20), (200, 1), (200, 4), (200, 20)]:
        complete_an_order(tab, variety_ids[:varieties], kinds)
    change_the_last_row(tab, variety_ids)
