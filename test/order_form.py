"""Timed steps on the order form in Chromium, which the scripts here and in slow/ share."""
import contextlib
import os
import pathlib
import time

import chromium
from station import URL, VARIETIES, add_seed, cookies, signed_in_server


@contextlib.contextmanager
def tab_and_varieties():
    program = chromium.find()
    if not program:
        pathlib.Path(os.environ["SKIP_FILE"]).write_text("It needs Chromium.")
        raise SystemExit

    with signed_in_server(), chromium.open_tab(program) as tab:
        for cookie in cookies:
            tab.send("Network.setCookie", name=cookie.name, value=cookie.value, url=URL)
        yield tab, [add_seed(number, 5_000) for number in range(VARIETIES)]


@contextlib.contextmanager
def within(seconds, what):
    start = time.monotonic()
    yield
    taken = time.monotonic() - start
    assert taken < seconds, f"{what} took {taken:.1f} s."


def type_in(tab, selector, text):
    tab.click(selector)
    tab.run("document.activeElement.select()")
    for key in text:
        with within(1, "A key"):
            tab.press(key)


def add_variety(tab, number):
    tab.click("#picker")
    tab.send("Input.insertText", text=f"Variety {number}")
    with within(1, "Adding a variety"):
        tab.press("Enter")
        tab.wait_for(f".item[aria-label='Variety {number}'] input")


def save(tab):
    with within(5, "Saving"):
        tab.click(".order-form footer .primary")
        tab.wait_for(".line")
