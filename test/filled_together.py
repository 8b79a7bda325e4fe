#!/usr/bin/env python3
"""Checks that fields keep what a script gives them, with no pause between their input events.

A page test can't do that, since it lets the page draw after each step.
"""
import json

from chromium import open_site


def field(label):
    return f"""document.querySelector('[aria-label="{label}"]')"""


def fill(browser, texts):
    browser.run(
        "".join(
            f"""{field(label)}.value = {json.dumps(text)};
            {field(label)}.dispatchEvent(new Event("input", {{ bubbles: true }}));"""
            for label, text in texts.items()
        )
    )


def expect_fields(browser, texts):
    shown = {label: browser.evaluate(f"{field(label)}.value") for label in texts}
    assert shown == texts, f"the fields show {shown}, but were given {texts}"


def expect_last_pair(browser, timings):
    cells = browser.texts("td.reading")
    recorded = [cell for at, cell in enumerate(cells) if at % 3 != 2][-len(timings) :]
    assert recorded == timings, f"{recorded} was recorded, but {timings} was given"


def check_one_pair(browser, site):
    browser.visit(site, until=".plan")
    browser.click("Lock these in and begin")
    fill(browser, {"Old build": "1100"})
    given = {"Old build": "1201", "New build": "1213"}
    fill(browser, given)
    expect_fields(browser, given)
    browser.visit(f"{site}?trial=1", until=".interview")
    expect_fields(browser, given)
    browser.click("Record this pair")
    expect_last_pair(browser, ["1201", "1213"])


if __name__ == "__main__":
    with open_site() as (browser, site):
        check_one_pair(browser, site)
