import test_tabs { css, open_tab, wait }
import ../testing/shown { copied_report }

with test_tabs

test "a practice trial runs a pair at a time, or by itself until it's paused" {
  tab = open_tab("/")
  tab.click("A close call")
  tab.click("Simulate this pair")
  expect tab.texts(css(".last-pair dd")) == tab.texts(css("td.reading"))[..2].map(it => "{it} ms")
  tab.click("Keep going")
  wait(700ms)
  tab.click("Pause")
  wait(1m)
  expect tab.is_visible("Pair 4 of at most 30")
}

test "practice stops for questions, and tells the truth only at the end" {
  truth = "These timings were simulated, with a true change of +5.00%."
  tab = open_tab("/")
  tab.click("A cold start")
  while not tab.is_visible("Copy the report") {
    expect not tab.is_visible(truth)
    tab.click(
      if tab.is_visible("Keep going") { "Keep going" } else { css(".answers :first-child") }
    )
    wait(20s)
  }

  expect tab.is_visible(truth) and tab.has_text(css(".disclosures"), "asked about warm-up")
  expect copied_report(tab).contains(truth)
}
