import test_tabs { BrowserTab, css, open_tab }
import ../rules/plan { Plan, Threshold, Tick }
import ../rules/samples
import ../testing/shown {
  asks_for_old_first, band_ends_at_range, figures, number_in, range, read_off,
}
import ../testing/steps { begin, begin_with, enter, enter_measures, exclude }

with test_tabs

test "the figures follow the pairs that count" {
  tab = begin()
  expect figures(tab) == ["–", "Wide open", "0 of 40"]
  enter(tab, [(900.0, 1125.0)])
  expect figures(tab) == ["+25.00%", "Wide open", "2 of 40"]
  enter(tab, samples.noisy)
  exclude(tab, 1)
  expect figures(tab) == ["−0.16%", "−11.20% to +12.26%", "12 of 40"]
  expect tab.count(css(".funnel .dot")) == 5
}

test "the funnel's marks are where its axis says that they should be" {
  tab = begin()
  enter(tab, samples.slower)
  expect read_off(tab, ".funnel", ".threshold", "y1") == 2.0
  expect read_off(tab, ".funnel", ".range", "y1") == 4.2
  expect read_off(tab, ".funnel", ".range", "y2") == 14.9
  expect read_off(tab, ".funnel", "circle:nth-of-type(1)", "cy") == 10.0
  expect read_off(tab, ".funnel", "circle:nth-of-type(2)", "cy") == 6.9
  expect band_ends_at_range(tab)
}

test "the readings show each build's own timings, and which are in question or excluded" {
  tab = begin()
  enter(tab, samples.cold_start)
  expect read_off(tab, ".readings", "circle.old_build:nth-of-type(-n+2)", "cy") == 1350.0
  expect read_off(tab, ".readings", "circle.new_build:nth-of-type(-n+2)", "cy") == 1270.0

  // The axis has room for eight pairs, and the first is in question.
  expect tab.attribute(css(".readings .zone"), "width") == "12.5%"
  tab.click("Yes, exclude pair 1")
  expect tab.count(css(".readings circle.hollow")) == 2 and tab.count(css(".readings .zone")) == 0
}

test "a trial goes by its own confidence and unit" {
  tab = open_tab("/")
  tab.type("Confidence", "99%")
  tab.type("Timings are in", "Seconds")
  tab.click("Lock these in and begin")
  tab.type("Old build", "1000 ms")
  tab.type("New build", "1.1")
  tab.click("Record this pair")
  enter(tab, [(1.02, 1.09), (0.99, 1.105), (1.01, 1.085), (1.005, 1.12)])

  // At 95%, these same timings are enough for a verdict.
  expect figures(tab) == ["+9.45%", "+0.18% to +19.58%", "10 of 40"]
  expect tab.is_visible("Pair 6 of at most 20") and tab.is_visible("Old (s)")
}

test "an excluded pair is left out of the band, and out of each build's line" {
  tab = begin()
  enter(tab, samples.noisy[..4] + [(900.0, 1125.0)])
  exclude(tab, 5)
  expect band_ends_at_range(tab)

  for build in ["old_build", "new_build"] {
    first_dot = css(".readings circle.{build}:nth-of-type(-n+2)")
    place = ["cx", "cy"].map(name => number_in(tab.attribute(first_dot, name)))
    line = tab.attribute(css(".trace.{build}"), "points") else ""
    expect line.starts_with("{place[0]},{place[1]} ") and line.split(' ').list().size == 4
  }
}

test "a range that clears the threshold waits while exclusions have tipped the order" {
  tab = begin()
  var swapped = List<Int>()
  for at in 0..8 {
    (quicker, slower) = samples.slow_load[at / 2]
    if asks_for_old_first(tab) {
      enter(tab, [(quicker, slower)])
    } else {
      enter(tab, [(slower, quicker)])
      swapped.push(at + 1)
    }
  }

  for number in swapped { exclude(tab, number) }
  expect range(tab) == "+3.54% to +6.25%" and tab.is_visible("Pair 9 of at most 20")
  expect tab.texts(css(".standing > p")) == [
    "The range clears the 2% threshold, but can't decide while exclusions leave one build going first more often. A verdict needs the whole range on one side of the line.",
  ]
}

// Each measure's name, side, change, range and threshold.
fn ranges(tab: BrowserTab) -> List<Text> {
  tab.texts(css(".ranges :is(h3, .side, dd)")).chunks(5).map(it => it.join(" | "))
}

test "each measure's range is given against its own threshold, even beside a real verdict" {
  (threshold, paint) = each(
    (Threshold(5.0), "Paint | Below its threshold | 0.00% | −4.32% to +4.52% | 5%"),
    (Threshold(2.0), "Paint | Still open | 0.00% | −4.32% to +4.52% | 2%"),
  )
  tab = begin_with(samples.plan_with([("Paint", threshold), ("Load", 2.0)]))
  expect ranges(tab)[1] == "Load | Too few pairs | – | Wide open | 2%"
  enter_measures(tab, [samples.paint[..4], samples.slow_load])
  expect tab.is_visible("The slowdown is real.")
  expect figures(tab) == ["95%", "97.5%", "8 of 40"]
  expect ranges(tab) == [paint, "Load | Above its threshold | +4.89% | +2.64% to +7.18% | 2%"]
  expect tab.texts(css(".ranges .real h3")) == ["Load"]
}

test "the measure that keeps her running is pointed out, until it too is below its threshold" {
  tab = begin_with(samples.paint_and_load())
  enter_measures(tab, [samples.paint[..4], samples.steady_load])
  expect ranges(tab)[1] == "Load | Still open | −0.04% | −2.64% to +2.63% | 2%"
  expect tab.texts(css(".ranges .unresolved h3")) == ["Load"]
    and tab.is_visible("Pair 5 of at most 20")
  expect tab.has_text(css(".standing > p"), "The range for Load is still open")
  enter_measures(tab, [samples.paint[4..], samples.steady_load[4..]])
  expect ranges(tab) == [
    "Paint | Below its threshold | +0.05% | −1.88% to +2.02% | 5%",
    "Load | Below its threshold | −0.02% | −1.17% to +1.15% | 2%",
  ]

  // By itself, Load has all the risk to spend.
  alone = begin()
  enter(alone, samples.steady_load[..4])
  expect range(alone) == "−1.61% to +1.55%"
  expect alone.is_visible("Any slowdown is negligible.")
}

test "each measure has its own step and shortest timing" {
  tick: Tick? = each(none, some(16.0))
  (load, expected) = if tick is none {
    (1200.0, ["0.00%", "−0.89% to +0.90%", "5%", "0.00%", "−8.00% to +8.69%", "2%"])
  } else {
    (3008.0, ["0.00%", "−13.31% to +15.36%", "5%", "0.00%", "−0.53% to +0.53%", "2%"])
  }

  tab = begin_with(Plan { ..samples.paint_and_load(), tick })
  enter_measures(tab, [List.filled(4, (112.0, 112.0)), List.filled(4, (load, load))])
  expect tab.texts(css(".ranges dd")) == expected.map(it => Text(it))
    and tab.is_visible("Pair 5 of at most 20")
}

// Reads a mark in one row of the ranges off the first and last labels of that row's scale.
fn read_across(tab: BrowserTab, row: Int, mark: Str, attribute: Str) -> F64 {
  item = ".ranges li:nth-child({row})"
  labels = ["first", "last"].map(it => css("{item} .scale text:{it}-of-type"))
  values = labels.map(it => number_in(tab.texts(it)[0]))
  places = labels.map(it => number_in(tab.attribute(it, "x")))
  place = number_in(tab.attribute(css("{item} {mark}"), attribute))
  (values[0] + (values[1] - values[0]) * (place - places[0]) / (places[1] - places[0])).round_to(1)
}

test "each measure's marks are where the scales say that they should be" {
  tab = begin_with(samples.paint_and_load())
  enter_measures(tab, [samples.paint[..4], samples.slow_load])
  (row, threshold, low, change, high, first_old) =
    each((1, 5.0, -4.3, 0.0, 4.5, 401.0), (2, 2.0, 2.6, 4.9, 7.2, 1201.0))
  marks = [(".threshold", "x1"), (".range", "x1"), (".dot", "cx"), (".range", "x2")]
  expect marks.map(it => read_across(tab, row, it.0, it.1)) == [threshold, low, change, high]

  card = ".charts:nth-of-type({row})"
  expect [(".threshold", "y1"), (".range", "y1"), (".range", "y2")].map(
    it => read_off(tab, "{card} .funnel", it.0, it.1)
  ) == [threshold, low, high]
  expect read_off(tab, "{card} .readings", "circle.old_build:nth-of-type(-n+2)", "cy") == first_old

  // Each band changes color at its own threshold.
  gradient = tab.attribute(css("{card} linearGradient"), "id") else ""
  expect tab.count(css("#{gradient}")) == 1
    and tab.attribute(css("{card} .band"), "fill") == "url(#{gradient})"
}

test "a vast range is drawn without a panic, and doesn't hide another" {
  tab = begin_with(samples.paint_and_load())
  for at in 0..4 {
    enter_measures(tab, [
      [if at % 2 == 0 { (0.001, 1e9) } else { (1e9, 0.001) }],
      samples.steady_load[at..],
    ])
    tab.click("It's right, record it")
  }

  expect ranges(tab)[0] == "Paint | Still open | 0.00% | −100.00% to over +10,000% | 5%"
  ends = ["x1", "x2"].map(it => number_in(tab.attribute(css(".ranges li:last-child .range"), it)))
  expect ends[1] - ends[0] > 25.0

  // It can still be seen to start below its line.
  (low, line) = (css(".ranges li:first-child .range"), css(".ranges li:first-child .threshold"))
  expect number_in(tab.attribute(line, "x1")) - number_in(tab.attribute(low, "x1")) > 10.0
}

fn beside_noisy_blocking() -> BrowserTab {
  blocking: List<(F64, F64)> = [
    (51.0, 44.0), (38.0, 60.0), (47.0, 52.0), (62.0, 41.0), (44.0, 58.0),
  ]
  tab = begin_with(samples.plan_with([("Paint", 5.0), ("Blocking", 10.0)]))
  enter_measures(tab, [samples.paint, blocking], names: ["Paint", "Blocking"])
  tab
}

test "a noisy measure and a quiet one are each read off their own scale" {
  tab = beside_noisy_blocking()
  expect ranges(tab) == [
    "Paint | Below its threshold | +0.05% | −1.88% to +2.02% | 5%",
    "Blocking | Still open | +5.61% | −62.63% to +198.48% | 10%",
  ]

  marks = [(".threshold", "x1"), (".range", "x1"), (".range", "x2")]
  expect marks.map(it => read_across(tab, 1, it.0, it.1)) == [5.0, -1.9, 2.0]
  expect marks.map(it => read_across(tab, 2, it.0, it.1)) == [10.0, -62.6, 198.5]
}

test "beside a noisy measure, a range fills a quarter of its row and is clear of its line" {
  set_time_limit(120s)
  tab = beside_noisy_blocking()
  for width in [320, 390, 1280] {
    tab.resize(width, 800)
    [row, range, line] = ["", ".range", ".threshold"].map(
      it => tab.bounding_box(css(".ranges li:first-child {it}"))
    ) else panic("there are three boxes")
    expect range.width >= row.width / 4.0
    expect line.x - (range.x + range.width) >= row.width / 5.0
  }
}

test "even the longest labels of a scale stay apart, and on a phone's screen" {
  set_time_limit(120s)
  tab = begin_with(samples.plan_with([("Paint", 0.01), ("Load", 100.0)]))
  tab.resize(320, 800)
  for has_pair in [false, true] {
    if has_pair {
      enter_measures(tab, [[(10000.0, 9999.9)], [(1.0, 1000.0)]])
      tab.click("It's right, record it")
    }

    for row in [1, 2] {
      labels = tab.bounding_boxes(css(".ranges li:nth-child({row}) .scale text"))
      expect labels.size >= 2 and labels.all(it => it.x >= 0.0 and it.x + it.width <= 320.0)
      for at in 1..labels.size {
        expect labels[at - 1].x + labels[at - 1].width < labels[at].x
      }
    }
  }
}
