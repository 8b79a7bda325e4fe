import test_tabs { css, open_tab }

with test_tabs

test "the plan that she gives is fixed, and outlasts a reload" {
  tab = open_tab("/")
  tab.type("What changed?", " Lazy fonts ")
  tab.type("How small a slowdown matters?", "1.5%")
  tab.type("How many runs can you afford?", "25")
  expect tab.is_visible("That's 12 pairs of old and new, and a run to spare.")
  tab.type("Confidence", "99%")
  tab.click("Fix these and begin")
  tab.reload()
  expect tab.texts(css("h1")) == ["Lazy fonts"]
  expect tab.texts(css(".terms b")) == ["1.5%", "25 runs", "99%"]
}

test "a trial can't begin without a threshold and a budget" {
  (question, answer, hint) = each(
    (
      "How small a slowdown matters?",
      "0",
      "Give a percentage from 0.01 to 100, with at most two decimals.",
    ),
    ("How many runs can you afford?", "", "Give a whole number from 10 to 400."),
  )
  tab = open_tab("/")
  tab.type(question, answer)
  expect tab.is_visible(hint) and tab.is_disabled("Fix these and begin")
}

test "an address with no trial says so" {
  tab = open_tab(each("/?trial=7", "/?trial=x"))
  expect tab.is_visible("That trial isn't here")
  tab.click("Start a trial")
  expect tab.is_visible("Fix these and begin")
}
