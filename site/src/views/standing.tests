import test_tabs { css }
import ../rules/samples
import ../steps { begin, enter, read_off }

with test_tabs

test "the figures follow the pairs that count" {
  tab = begin()
  expect tab.texts(css(".figures dd")) == ["–", "Wide open", "0 of 40"]
  enter(tab, [(900.0, 1125.0)])
  expect tab.texts(css(".figures dd")) == ["+25.00%", "Wide open", "2 of 40"]
  enter(tab, samples.noisy)
  tab.click("Exclude pair 1")
  tab.click("I mistyped a timing")
  tab.click("Exclude both runs")
  expect tab.texts(css(".figures dd")) == ["−0.16%", "−11.20% to +12.26%", "12 of 40"]
  expect tab.count(css(".funnel .dot")) == 5
}

test "the funnel's marks are where its axis says that they should be" {
  tab = begin()
  enter(tab, samples.slower)
  expect read_off(tab, ".funnel", ".threshold", "y1") == 2.0
  expect read_off(tab, ".funnel", ".range", "y1") == 4.2
  expect read_off(tab, ".funnel", ".range", "y2") == 14.9
  expect read_off(tab, ".funnel", "circle:nth-of-type(1)", "cy") == 10.0
  expect read_off(tab, ".funnel", "circle:nth-of-type(2)", "cy") == 6.9

  // The band's two edges meet the ends of the latest range.
  ends =
    ["x1", "y2", "y1"].map(name => (tab.attribute(css(".range"), name) else "").replace("%", ""))
  band = tab.attribute(css(".band"), "points") else ""
  expect band.contains("{ends[0]},{ends[1]} {ends[0]},{ends[2]}")
}

test "the readings show each build's own timings, and which are in question or excluded" {
  tab = begin()
  enter(tab, samples.cold_start)
  expect read_off(tab, ".readings", "circle.old_build:nth-of-type(-n+2)", "cy") == 1350.0
  expect read_off(tab, ".readings", "circle.new_build:nth-of-type(-n+2)", "cy") == 1270.0

  // The axis has room for eight pairs, and the first is in question.
  expect tab.attribute(css(".readings .zone"), "width") == "12.5%"
  tab.click("Yes, exclude pair 1")
  expect tab.count(css(".readings circle.hollow")) == 2 and tab.count(css(".readings .zone")) == 0
}
