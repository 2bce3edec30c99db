#!/usr/bin/env python3
"""Times the order form in Chromium, on the largest orders that are allowed."""
import contextlib
import os
import pathlib
import time

import chromium
from station import KINDS_OF_PLOT, URL, VARIETIES, add_seed, call, cookies, signed_in_server

PLOT = {"length": 2, "width": 1.5, "count": 1, "rate": 20_000}  # Its packet weighs 150 g.


@contextlib.contextmanager
def within(seconds, what):
    start = time.monotonic()
    yield
    taken = time.monotonic() - start
    assert taken < seconds, f"{what} took {taken:.1f} s."


def type_in(tab, selector, text):
    tab.click(selector)
    tab.run("document.activeElement.select()")
    for key in text:
        with within(1, "A key"):
            tab.press(key)


def save(tab):
    with within(5, "Saving"):
        tab.click(".order-form footer .primary")
        tab.wait_for(".line")


def open_change(tab, variety_ids, kinds, is_planned=False):
    items = [{"variety_id": variety_id, "plots": [PLOT] * kinds} for variety_id in variety_ids]
    number = call("ordering/place", request={"trial_name": "Large", "sow_on": "2999-01-01", "note": "", "items": items})
    if is_planned:
        call("planning/draw", number=number, seen=None, block_count=1)
    tab.visit(f"{URL}/orders/{number}")
    tab.click(f"a[href='/orders/{number}/change']")
    return number


def change_the_last_row(tab, variety_ids):
    number = open_change(tab, variety_ids, KINDS_OF_PLOT)
    type_in(tab, ".trial-fields > :nth-child(3) input", "All of it")
    tab.click(f"[aria-label='Show the plots of Variety {VARIETIES - 1}']")
    type_in(tab, ".item:last-of-type .plot-row:nth-of-type(20) > :nth-child(4) input", "10000")
    save(tab)

    order = call("orders/one", number=number)
    assert order["note"] == "All of it" and order["lines"][-1]["packets"][-1]["grams"] == 75
    free = {lot["code"]: lot["free"] for lot in call("lots/list")}
    assert [free[f"L{i}"] for i in range(VARIETIES)] == [2_000] * (VARIETIES - 1) + [2_075]


def add_variety(tab, number):
    tab.click("#picker")
    tab.send("Input.insertText", text=f"Variety {number}")
    with within(1, "Adding a variety"):
        tab.press("Enter")
        tab.wait_for(f".item[aria-label='Variety {number}'] input")


def complete_an_order(tab, variety_ids, kinds):
    """Adds the last variety to an order of any shape, which has a plan if it fits a block."""
    number = open_change(tab, variety_ids[:-1], kinds, is_planned=len(variety_ids) * kinds <= 999)
    add_variety(tab, len(variety_ids) - 1)
    type_in(tab, ".item:last-of-type .plot-row > :nth-child(4) input", "10000")
    save(tab)
    summary = call("orders/one", number=number)["summary"]
    assert summary["grams"] == len(variety_ids) * kinds * 150 - 75, summary
    call("ordering/cancel", seen=summary, reason="")


@contextlib.contextmanager
def tab_and_varieties():
    program = chromium.find()
    if not program:
        pathlib.Path(os.environ["SKIP_FILE"]).write_text("It needs Chromium.")
        raise SystemExit

    with signed_in_server(), chromium.open_tab(program) as tab:
        for cookie in cookies:
            tab.send("Network.setCookie", name=cookie.name, value=cookie.value, url=URL)
        yield tab, [add_seed(number, 5_000) for number in range(VARIETIES)]


if __name__ == "__main__":
    with tab_and_varieties() as (tab, variety_ids):
        for varieties, kinds in [(10, 20), (200, 1), (200, 4), (200, 20)]:
            complete_an_order(tab, variety_ids[:varieties], kinds)
        change_the_last_row(tab, variety_ids)
