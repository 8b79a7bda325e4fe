#!/usr/bin/env python3
"""Checks the warning about unsaved work with site data really blocked, and storage really full."""
from chromium import open_site

STEADY = [(1201, 1213), (1209, 1198), (1196, 1207), (1208, 1199)]

FILL_STORAGE = """
  for (let size = 1 << 22, key = 0; size >= 1; key++) {
    try { localStorage.setItem(`filler${key}`, "x".repeat(size)) } catch { size >>= 1 }
  }
"""
FREE_STORAGE = """
  for (const key of Object.keys(localStorage)) {
    if (key.startsWith("filler")) localStorage.removeItem(key);
  }
"""


def begin(browser, site):
    browser.visit(site, until=".plan")
    assert not browser.texts(".unsaved")
    browser.click("Lock these in and begin")


def record(browser, pair):
    browser.fill({"Old build": str(pair[0]), "New build": str(pair[1])})
    browser.click("Record this pair")


def check_blocked(browser, site):
    begin(browser, site)
    for pair in STEADY:
        record(browser, pair)
        assert browser.texts(".unsaved b") == ["Trial 1 isn't saved as it stands."]
    browser.visit(f"{site}?trial=1", until="h1")
    assert browser.questions == ["beforeunload"]
    assert browser.texts("h1") == ["That trial isn't here"] and not browser.texts(".unsaved")


def check_full(browser, site):
    begin(browser, site)
    for pair, then in zip(STEADY, [FILL_STORAGE, FREE_STORAGE, ""]):
        record(browser, pair)
        assert bool(browser.texts(".unsaved")) == (pair == STEADY[1])
        browser.run(then)
    browser.visit(f"{site}?trial=1", until=".interview")
    assert browser.questions == []
    assert browser.texts(".interview .eyebrow") == ["Pair 4 of at most 20"]


if __name__ == "__main__":
    with open_site(blocks_site_data=True) as (browser, site):
        check_blocked(browser, site)
    with open_site() as (browser, site):
        check_full(browser, site)
