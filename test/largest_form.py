#!/usr/bin/env python3
"""Times the order form in Chromium, on the largest orders that are allowed."""
import contextlib
import os
import pathlib
import time

import chromium
from station import KINDS_OF_PLOT, URL, VARIETIES, add_seed, call, cookies, signed_in_server

PLOT = {"length": 2, "width": 1.5, "count": 1, "rate": 20_000}  # Its packet weighs 150 g.


@contextlib.contextmanager
def within(seconds, what):
    start = time.monotonic()
    yield
    taken = time.monotonic() - start
    assert taken < seconds, f"{what} took {taken:.1f} s."


def type_in(tab, selector, text):
    tab.click(selector)
    tab.run("document.activeElement.select()")
    for key in text:
        with within(1, "A key"):
            tab.press(key)


def save(tab):
    with within(5, "Saving"):
        tab.click(".order-form footer .primary")
        tab.wait_for(".line")


def open_change(tab, variety_ids, kinds):
    items = [{"variety_id": variety_id, "plots": [PLOT] * kinds} for variety_id in variety_ids]
    number = call("ordering/place", request={"trial_name": "Large", "sow_on": "2999-01-01", "note": "", "items": items})
    tab.visit(f"{URL}/orders/{number}")
    tab.click(f"a[href='/orders/{number}/change']")
    return number


def change_the_last_row(tab, variety_ids):
    number = open_change(tab, variety_ids, KINDS_OF_PLOT)
    type_in(tab, ".trial-fields > :nth-child(3) input", "All of it")
    type_in(tab, ".item:last-of-type .plot-row:nth-of-type(20) > :nth-child(4) input", "10000")
    save(tab)

    order = call("orders/one", number=number)
    assert order["note"] == "All of it" and order["lines"][-1]["packets"][-1]["grams"] == 75
    free = {lot["code"]: lot["free"] for lot in call("lots/list")}
    assert [free[f"L{i}"] for i in range(VARIETIES)] == [2_000] * (VARIETIES - 1) + [2_075]


program = chromium.find()
if not program:
    pathlib.Path(os.environ["SKIP_FILE"]).write_text("It needs Chromium.")
    raise SystemExit

with signed_in_server(), chromium.open_tab(program) as tab:
    for cookie in cookies:
        tab.send("Network.setCookie", name=cookie.name, value=cookie.value, url=URL)
    change_the_last_row(tab, [add_seed(number, 5_000) for number in range(VARIETIES)])
