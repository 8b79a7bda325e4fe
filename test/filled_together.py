#!/usr/bin/env python3
"""Checks that fields keep what a script gives them, with no pause between their input events.

A page test can't do that, since it lets the page draw after each step.
"""
import random

from chromium import field, open_site


def expect_fields(browser, texts):
    shown = {label: browser.evaluate(f"{field(label)}.value") for label in texts}
    assert shown == texts, f"the fields show {shown}, but were given {texts}"


def expect_last_pair(browser, timings):
    cells = browser.texts("td.reading")
    recorded = [cell for at, cell in enumerate(cells) if at % 3 != 2][-len(timings) :]
    assert recorded == timings, f"{recorded} was recorded, but {timings} was given"


def check_one_pair(browser, site):
    browser.visit(site, until=".plan")
    browser.click("Lock these in and begin")
    browser.fill({"Old build": "1100"})
    given = {"Old build": "1201", "New build": "1213"}
    browser.fill(given)
    expect_fields(browser, given)
    browser.visit(f"{site}?trial=1", until=".interview")
    expect_fields(browser, given)
    browser.click("Record this pair")
    expect_last_pair(browser, ["1201", "1213"])


def fill_in_bursts(browser, draw, labels, draw_text):
    """Fills some of the fields at once, several times over, and last all of them."""
    given = {}
    for count in [draw.randint(1, len(labels)) for _ in range(4)] + [len(labels)]:
        burst = {label: draw_text(label) for label in draw.sample(labels, count)}
        browser.fill(burst)
        given |= burst
        expect_fields(browser, given)
    return given


def check_every_form(browser, site, measure_count):
    draw = random.Random(measure_count)
    browser.visit(site, until=".plan")
    labels = ["How many runs can you afford?", "How often does the clock tick?"]
    if measure_count == 1:
        labels.append("How small a slowdown matters?")
    else:
        for label in ["Judge several measures"] + ["Add a measure"] * (measure_count - 2):
            browser.click(label)
        for at in range(1, measure_count + 1):
            labels += [f"Name of measure {at}", f"Threshold of measure {at}"]

    def answer(label):
        return f"M{draw.random()}" if label.startswith("Name") else str(draw.randint(10, 99))

    plan = fill_in_bursts(browser, draw, labels, answer)
    browser.click("Lock these in and begin")
    names = [plan[label] for label in labels if label.startswith("Name")]
    labels = [f"{name}, {build} build" for name in names for build in ["old", "new"]]
    labels = labels or ["Old build", "New build"]
    for _ in range(3):
        given = fill_in_bursts(browser, draw, labels, lambda _: str(draw.randint(1000, 1999)))
        browser.visit(browser.evaluate("location.href"), until=".interview")
        expect_fields(browser, given)

        # The script may not pause before it submits, either.
        given = {label: str(draw.randint(1000, 1999)) for label in labels}
        browser.fill(given, then="document.querySelector('.interview form').requestSubmit()")
        expect_last_pair(browser, list(given.values()))


if __name__ == "__main__":
    with open_site() as (browser, site):
        check_one_pair(browser, site)
        for count in range(1, 7):
            check_every_form(browser, site, count)
