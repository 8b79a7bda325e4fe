// The page under its print styles, at the width of a sheet of paper. These tests need Chromium.
import json
import test_tabs { BrowserTab, css }
import ../rules/notebook { Notebook }
import ../rules/pair { Reading, Timings }
import ../rules/samples { plan_of }
import ../testing/shown { record, standings, verdict }
import ../testing/steps { open_notebook, open_widest }

with test_tabs

const saved: [u8] = embed "../golden/present_rule.json"

// In pixels, for A4 with margins of 2 cm.
const paper_width = 642

fn lay_on_paper(tab: BrowserTab) {
  tab.resize(paper_width, 970)
  tab.set_printing(true)
}

fn orders_and_dates_are_on_one_line(tab: BrowserTab) -> Bool {
  line = tab.bounding_box(css("tbody tr:first-child > :first-child span")).height
  tab.bounding_boxes(css("td:is(.order, .date) span")).all(it => it.height < 1.5 * line)
}

test "the printout has the verdict, the plan, and every timing, exclusion and answer" {
  set_time_limit(120s)
  tab = open_notebook(saved, "/?trial=3")
  lay_on_paper(tab)
  expect tab.texts(css("h1, .terms b")) == ["Warm-up confirmed", "2%", "40 runs", "95%"]
  expect verdict(tab) == [
    "The slowdown is real.",
    "The new build measured 9.45% slower. With 95% confidence, the true change is between +4.24% and +14.92%.",
    "All of that range is above the 2% threshold.",
    "This verdict depends on the exclusions, so read their reasons in the record.",
  ]
  expect record(tab) == [
    "After pair 4, the page asked about warm-up. The runs in pair 1 took 32% longer than the later ones. That was confirmed, so they were excluded.",
    "With the excluded pairs put back, the range would be −1.67% to +17.65%, which is on both sides of the threshold.",
  ]

  time = "Mar 1, 2027, 9:00 AM"
  expect tab.texts(css("tr")) == [
    "Pair Order Old (ms) New (ms) Change Recorded Standing",
    "1 old, new 1400 1380 −1.43% {time} Excluded after pair 4: The machine was warming up",
    "2 new, old 1000 1100 +10.00% {time} Counted",
    "3 old, new 1020 1090 +6.86% {time} Counted",
    "4 new, old 990 1105 +11.62% {time} Counted",
    "5 old, new 1010 1085 +7.43% {time} Counted",
    "6 old, new 1005 1120 +11.44% {time} Counted",
  ]
  expect tab.texts(css("figcaption")).size == 2 and tab.texts(css(".method p")).size == 4
  expect tab.is_visible(css(".funnel .band")) and tab.is_visible(css(".readings .trace"))
}

test "the printout has no buttons, links or notices" {
  set_time_limit(120s)
  tab = open_notebook(saved, "/?trial=3")
  tab.click("Copy the report")
  notice = "The report was copied, as Markdown."
  expect tab.is_visible(css("button, a")) and tab.is_visible(notice)
  tab.click("Print")
  lay_on_paper(tab)
  expect not tab.is_visible(css("button, a")) and not tab.is_visible(notice)
}

test "the warning about unreadable text isn't printed" {
  set_time_limit(120s)
  tab = open_notebook(saved, "/?trial=3")
  tab.store(:unsent, "slowdown-notebook.unread", "damaged")
  expect tab.is_visible(css(".alert"))
  lay_on_paper(tab)
  expect not tab.is_visible(css(".alert, button"))
}

test "each order and date is printed on one line, with no empty column beside them" {
  set_time_limit(120s)
  tab = open_notebook(saved, "/?trial={each(3, 9)}")
  lay_on_paper(tab)
  expect orders_and_dates_are_on_one_line(tab)
  (table, standing) = (tab.bounding_box(css("table")), tab.bounding_boxes(css("td.wrap"))[0])
  expect (standing.x + standing.width).is_near(table.x + table.width, 1.0)
}

test "the longest record fits the paper, even with 17-digit timings and the longest reasons" {
  set_time_limit(120s)
  var longest = Notebook()
  id = longest.start(plan_of(400), 1, Clock.now())
  timings = Timings { old_time: 1200.0999999046326, new_time: 1223.8999999761581 }
  longest.apply(id, :record(0, :counted([timings]), Clock.now()))
  for at in 1..200 {
    longest.apply(
      id,
      :record(
        at,
        :failed(
          [Reading { old_time: timings.old_time, new_time: timings.new_time }],
          "W".repeat(200),
        ),
        Clock.now(),
      ),
    )
  }

  tab = open_notebook(json.encode(longest), "/?trial=1")
  lay_on_paper(tab)
  expect standings(tab).size == 200
  expect not tab.overflows_horizontally(css("html, .ledger, .ledger :has(table), .ledger td"))
  expect orders_and_dates_are_on_one_line(tab)

  // A box that scrolled would end above the last row, and the paper would lose the rest.
  last_row = tab.bounding_box(css("tbody tr:last-child"))
  for around in tab.bounding_boxes(css("body :has(table)")) {
    expect last_row.y + last_row.height <= around.y + around.height
  }
}

test "six measures fit the paper with every timing, range and chart, and no buttons" {
  set_time_limit(5m)
  pair_count = each(3, 200)
  tab = open_widest(pair_count)
  lay_on_paper(tab)
  expect not tab.is_visible(css("button, a"))
  expect tab.texts(css("td.reading")).chunks(3).map(it => it.join(" "))
    == List.filled(6 * pair_count, Text("1200.0999999046326 1223.8999999761581 +1.98%"))
  expect [".ranges li", ".funnel", ".readings"].all(it => tab.count(css(it)) == 6)
  expect not tab.overflows_horizontally(css("html, .card, .ledger :has(table), .ledger td"))

  last_row = tab.bounding_box(css("tbody tr:last-child"))
  for around in tab.bounding_boxes(css("body :has(table)")) {
    expect last_row.y + last_row.height <= around.y + around.height
  }
}
