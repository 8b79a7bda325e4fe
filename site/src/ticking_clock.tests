// What the page makes of a clock that ticks, from the plan to the report.
import test_tabs { BrowserTab, css, open_tab }
import ./steps { begin }

with test_tabs

const question = "How often does the clock tick?"

fn terms(tab: BrowserTab) -> List<Text> { tab.texts(css(".terms b")) }

test "a tick that's out of range or isn't a number is refused, and no trial begins" {
  tab = open_tab("/")
  tab.type(question, each("0", "10001", "fast"))
  tab.press("enter")
  expect tab.is_visible("Give a number from 0.001 to 10000, with no comma, or leave it blank.")
  expect tab.is_disabled("Lock these in and begin")
  expect tab.stored(:unsent, "slowdown-notebook") is none
}

test "the tick is fixed with the plan, and “Change…” offers it again" {
  (answer, expected) = each(("0.001", "2% 40 runs 95% 0.001 ms"), ("", "2% 40 runs 95%"))
  tab = begin(tick: "15.625")
  tab.click("Change…")
  expect tab.value(question) == "15.625"
  tab.type(question, answer)
  tab.click("Lock these in and begin")
  expect terms(tab).join(" ") == expected
  tab.visit("/?trial=1")
  expect terms(tab) == ["2%", "40 runs", "95%", "15.625 ms"]
}

test "the tick is shown wherever its plan is" {
  plan = "a 2% threshold, 40 runs, 95% confidence and a clock tick of 16 ms."
  tab = begin(tick: "16")
  tab.click("Change…")
  tab.click("Lock these in and begin")
  expect tab.has_text(css(".disclosures"), "Trial 1 came first, with {plan}")
  tab.visit("/?trial=1")
  tab.click("Copy the report")
  expect tab.copied()?.contains("before any timing, with {plan}") == true
  tab.visit("/")
  expect tab.count(css(".trials small"), showing: "0 of 40 runs · 16 ms clock tick") == 2
}

test "the forecast says that it leaves a tick out" {
  note = "This forecast leaves out the clock tick of 16 ms, so a verdict may take more runs, or be out of reach."
  tab = open_tab("/")
  odds = tab.texts(css(".prospects b"))
  expect not tab.is_visible(note)
  tab.type(question, "16")
  expect tab.is_visible(note) and tab.texts(css(".prospects b")) == odds
}
