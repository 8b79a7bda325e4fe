import test_tabs { css }
import ../rules/samples
import ../steps { begin, enter }

with test_tabs

test "a real slowdown ends the interview early" {
  tab = begin()
  enter(tab, samples.slower)
  expect tab.texts(css(".verdict h2, .verdict > p")) == [
    "The slowdown is real.",
    "The new build measured 9.45% slower. With 95% confidence, the true change is between +4.24% and +14.92%.",
    "All of that range is above the 2% threshold.",
  ]
  expect tab.is_visible("Verdict after 5 pairs") and not tab.is_visible("Record this pair")
}

test "a negligible slowdown isn't described as no change" {
  tab = begin()
  enter(tab, samples.unchanged)
  expect tab.texts(css(".verdict h2, .verdict > p")) == [
    "Any slowdown is negligible.",
    "The new build measured 0.10% slower. With 95% confidence, the true change is between −1.03% and +1.25%.",
    "All of that range is below the 2% threshold. A smaller slowdown is still possible.",
  ]
}

test "running out of runs is unresolved, and says that it proves nothing" {
  tab = begin(runs: 10)
  enter(tab, samples.noisy)
  expect tab.texts(css(".verdict h2, .verdict > p")) == [
    "The question is unresolved.",
    "The budget of 10 runs ran out first. That is not evidence that nothing changed.",
    "The new build measured 0.16% faster. With 95% confidence, the true change is between −11.20% and +12.26%.",
    "The range lies on both sides of the 2% threshold.",
  ]
}
