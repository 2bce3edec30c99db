#!/usr/bin/env python3
"""Types the largest order into the form from nothing, and times each step. After `stet build`, run

    PROGRAM=tmp/main PORT=8099 URL=http://127.0.0.1:8099 slow/largest_new_order.py
"""
import pathlib
import sys

sys.path.insert(0, str(pathlib.Path(__file__).parent.parent / "test"))
from order_form import add_variety, save, tab_and_varieties, type_in
from station import KINDS_OF_PLOT, PLOT, URL, VARIETIES, call

with tab_and_varieties() as (tab, _):
    tab.visit(URL)
    tab.click("a[href='/orders/new']")
    type_in(tab, ".trial-fields > :nth-child(1) input", "New")
    type_in(tab, ".trial-fields > :nth-child(2) input", "01012999")
    add_variety(tab, 0)
    for row in range(1, KINDS_OF_PLOT + 1):
        if row > 1:
            tab.click("[aria-label='Add other plots of Variety 0']")
        for column, entry in enumerate(PLOT.values(), 1):
            tab.click(f".plot-row:nth-of-type({row}) > :nth-child({column}) input")
            tab.send("Input.insertText", text=str(entry))

    # Each starts with the last one's plots.
    for number in range(1, VARIETIES):
        add_variety(tab, number)
    save(tab)
    order = call("orders/list")[-1]
    assert (order["trial"], order["grams"]) == ("New", VARIETIES * KINDS_OF_PLOT * 150), order
