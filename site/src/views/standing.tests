import test_tabs { css, open_tab }
import ../rules/samples
import ../steps { begin, enter, number_in, read_off }

with test_tabs

test "the figures follow the pairs that count" {
  tab = begin()
  expect tab.texts(css(".figures dd")) == ["–", "Wide open", "0 of 40"]
  enter(tab, [(900.0, 1125.0)])
  expect tab.texts(css(".figures dd")) == ["+25.00%", "Wide open", "2 of 40"]
  enter(tab, samples.noisy)
  tab.click("Exclude pair 1")
  tab.click("I mistyped a timing")
  tab.click("Exclude both runs")
  expect tab.texts(css(".figures dd")) == ["−0.16%", "−11.20% to +12.26%", "12 of 40"]
  expect tab.count(css(".funnel .dot")) == 5
}

test "the funnel's marks are where its axis says that they should be" {
  tab = begin()
  enter(tab, samples.slower)
  expect read_off(tab, ".funnel", ".threshold", "y1") == 2.0
  expect read_off(tab, ".funnel", ".range", "y1") == 4.2
  expect read_off(tab, ".funnel", ".range", "y2") == 14.9
  expect read_off(tab, ".funnel", "circle:nth-of-type(1)", "cy") == 10.0
  expect read_off(tab, ".funnel", "circle:nth-of-type(2)", "cy") == 6.9

  // The band's two edges meet the ends of the latest range.
  ends =
    ["x1", "y2", "y1"].map(name => (tab.attribute(css(".range"), name) else "").replace("%", ""))
  band = tab.attribute(css(".band"), "points") else ""
  expect band.contains("{ends[0]},{ends[1]} {ends[0]},{ends[2]}")
}

test "the readings show each build's own timings, and which are in question or excluded" {
  tab = begin()
  enter(tab, samples.cold_start)
  expect read_off(tab, ".readings", "circle.old_build:nth-of-type(-n+2)", "cy") == 1350.0
  expect read_off(tab, ".readings", "circle.new_build:nth-of-type(-n+2)", "cy") == 1270.0

  // The axis has room for eight pairs, and the first is in question.
  expect tab.attribute(css(".readings .zone"), "width") == "12.5%"
  tab.click("Yes, exclude pair 1")
  expect tab.count(css(".readings circle.hollow")) == 2 and tab.count(css(".readings .zone")) == 0
}

test "a trial goes by its own confidence and unit" {
  tab = open_tab("/")
  tab.type("Confidence", "99%")
  tab.type("Timings are in", "Seconds")
  tab.click("Lock these in and begin")
  tab.type("Old build", "1000 ms")
  tab.type("New build", "1.1")
  tab.click("Record this pair")
  enter(tab, [(1.02, 1.09), (0.99, 1.105), (1.01, 1.085), (1.005, 1.12)])

  // At 95%, these same timings are enough for a verdict.
  expect tab.texts(css(".figures dd")) == ["+9.45%", "+0.18% to +19.58%", "10 of 40"]
  expect tab.is_visible("Pair 6 of at most 20") and tab.is_visible("Old (s)")
}

test "an excluded pair is left out of the band, and out of each build's line" {
  tab = begin()
  enter(tab, samples.noisy[..4] + [(900.0, 1125.0)])
  tab.click("Exclude pair 5")
  tab.click("I mistyped a timing")
  tab.click("Exclude both runs")
  ends = ["x1", "y2", "y1"].map(name => number_in(tab.attribute(css(".range"), name)))
  expect tab.attribute(css(".band"), "points")?.contains("{ends[0]},{ends[1]} {ends[0]},{ends[2]}")
    == true

  for build in ["old_build", "new_build"] {
    first_dot = css(".readings circle.{build}:nth-of-type(-n+2)")
    place = ["cx", "cy"].map(name => number_in(tab.attribute(first_dot, name)))
    line = tab.attribute(css(".trace.{build}"), "points") else ""
    expect line.starts_with("{place[0]},{place[1]} ") and line.split(' ').list().size == 4
  }
}
