import test_tabs { css }
import ../rules/samples
import ../steps { begin, begin_with, enter, enter_paint_and_load }

with test_tabs

test "a slow first pair brings a question about warm-up, which has to be answered" {
  tab = begin()
  enter(tab, samples.cold_start)
  tab.press("enter")
  tab.reload()
  expect tab.is_visible("Was the machine still warming up?")
    and not tab.is_visible("Record this pair")
  expect tab.is_visible("The runs in pair 1 took 30% longer than the later ones.")
  tab.click(each("Yes, exclude pair 1", "No or not sure, keep pair 1"))
  expect tab.is_visible("Pair 5 of at most 20")
}

test "heat is asked about even after the last pair, before the verdict" {
  tab = begin(runs: 10)
  enter(tab, samples.noisy[..3] + [(1200.0, 1220.0), (1225.0, 1195.0)])
  expect tab.is_visible("Is the machine getting hot?")
  expect tab.is_visible("The runs in pairs 4 and 5 took 20% longer than the earlier ones.")
  tab.click("Yes, exclude pairs 4 and 5")
  expect tab.is_visible("The question is unresolved.")
}

test "the question and its record name the first measure that drifts" {
  (first_paint, drift) = each(
    ((401.0, 403.0), "The runs in pair 1 took 25% longer in Load than the later ones."),
    ((451.0, 453.0), "The runs in pair 1 took 13% longer in Paint than the later ones."),
  )
  tab = begin_with(samples.paint_and_load())
  enter_paint_and_load(
    tab,
    [first_paint] + samples.paint[1..4],
    [(1501.0, 1504.0)] + samples.steady_load[1..4],
  )
  expect tab.is_visible("Was the machine still warming up?") and tab.is_visible(drift)
  tab.click(each("Yes, exclude pair 1", "No or not sure, keep pair 1"))
  expect tab.is_visible("Pair 5 of at most 20") and tab.has_text(css(".disclosures"), drift)
}
