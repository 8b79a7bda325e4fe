#!/usr/bin/env python3
"""Checks that the built page prints dark on white, in light mode and in dark.

A page test can't read an element's color, so this asks Chromium itself.
"""
import itertools
import json
import pathlib

from chromium import open_site

GOLDEN = pathlib.Path("site/src/golden")

# These are real, negligible, unresolved and unfinished, and then two with several measures.
TRIALS = [("present_rule", id) for id in [3, 2, 5, 9]] + [("measures", 1), ("measures", 2)]

# Gives the page's backgrounds and its palest text, each from 0 for black to 255 for white.
MEASURE = """(() => {
  const canvas = new OffscreenCanvas(1, 1).getContext("2d", { willReadFrequently: true });
  const onPaper = color => {
    for (canvas.fillStyle of ["white", color]) canvas.fillRect(0, 0, 1, 1);
    const [red, green, blue] = canvas.getImageData(0, 0, 1, 1).data;
    return (red + green + blue) / 3;
  };
  const all = selector => [...document.querySelectorAll(selector)];
  const hasText = it => [...it.childNodes].some(node => node instanceof Text && node.data.trim());
  const ink = it => getComputedStyle(it)[it instanceof SVGElement ? "fill" : "color"];
  const inks = all("body *").filter(it => it.checkVisibility() && hasText(it)).map(ink);
  const papers = all("html, body, .card").map(it => getComputedStyle(it).backgroundColor);
  return [Math.min(...papers.map(onPaper)), Math.max(...inks.map(onPaper))];
})()"""


def check(browser, site):
    browser.visit(site, until=".plan")
    browser.evaluate("document.querySelector('.plan').requestSubmit()")
    key = "Object.keys(localStorage).find(key => key.endsWith('slowdown-notebook'))"
    for scheme, (notebook, trial) in itertools.product(["dark", "light"], TRIALS):
        saved = (GOLDEN / f"{notebook}.json").read_text()
        browser.evaluate(f"localStorage.setItem({key}, {json.dumps(saved)})")
        features = [{"name": "prefers-color-scheme", "value": scheme}]
        browser.call("Emulation.setEmulatedMedia", media="print", features=features)
        browser.visit(f"{site}?trial={trial}", until=".ledger")
        paper, ink = browser.evaluate(MEASURE)
        found = f"{scheme} mode prints trial {trial} of {notebook} as {ink:.0f} on {paper:.0f}"
        assert paper == 255 and ink < 144, found


if __name__ == "__main__":
    with open_site() as (browser, site):
        check(browser, site)
