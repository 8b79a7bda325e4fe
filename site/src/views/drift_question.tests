import test_tabs { css }
import ../rules/samples
import ../testing/shown { copied_report, range, record, standings }
import ../testing/steps { begin, begin_with, enter, enter_measures, exclude, stop_early }

with test_tabs

test "a slow first pair brings a question about warm-up, which has to be answered" {
  tab = begin()
  enter(tab, samples.cold_start)
  tab.press("enter")
  tab.reload()
  expect tab.is_visible("Was the machine still warming up?")
    and not tab.is_visible("Record this pair")
  expect tab.is_visible(
    "In pair 1, compared with pairs 2 to 4, the old build took 35% longer and the new build took 26% longer."
  )
  tab.click(each("Yes, exclude pair 1", "No or not sure, keep pair 1"))
  expect tab.is_visible("Pair 5 of at most 20")
}

test "heat is asked about even after the last pair, before the verdict" {
  tab = begin(runs: 10)
  enter(tab, samples.noisy[..3] + [(1200.0, 1220.0), (1225.0, 1195.0)])
  expect tab.is_visible("Is the machine getting hot?")
  expect tab.is_visible(
    "In pairs 4 and 5, compared with pairs 1 to 3, the old build took 21% longer and the new build took 19% longer."
  )
  tab.click("Yes, exclude pairs 4 and 5")
  expect tab.is_visible("The question is unresolved.")
}

test "the question and its record name the first measure that drifts" {
  (first_paint, drift) = each(
    (
      (401.0, 403.0),
      "For Load in pair 1, compared with pairs 2 to 4, the old build took 25% longer and the new build took 25% longer.",
    ),
    (
      (451.0, 453.0),
      "For Paint in pair 1, compared with pairs 2 to 4, the old build took 12% longer and the new build took 13% longer.",
    ),
  )
  tab = begin_with(samples.paint_and_load())
  enter_measures(tab, [
    [first_paint] + samples.paint[1..4],
    [(1501.0, 1504.0)] + samples.steady_load[1..4],
  ])
  expect tab.is_visible("Was the machine still warming up?") and tab.is_visible(drift)
  tab.click(each("Yes, exclude pair 1", "No or not sure, keep pair 1"))
  expect tab.is_visible("Pair 5 of at most 20") and tab.has_text(css(".disclosures"), drift)
}

test "the question gives each build's own change, and so do the record and the report ever after" {
  (old_times, old_change) =
    each(((1203.0, 1199.0), "changed by 0%"), ((1140.0, 1142.0), "was 5% quicker"))
  compared = "In pairs 4 and 5, compared with pairs 1 to 3, the old build {old_change} and the new build took 16% longer."
  tab = begin()
  enter(tab, samples.just_short[..3] + [(old_times.0, 1400.0), (old_times.1, 1405.0)])
  expect tab.is_visible("Is the machine getting hot?") and tab.is_visible(compared)
  expect tab.has_text(css(".asking"), "Heat or warm-up would slow both builds.")
  tab.click("Yes, exclude pairs 4 and 5")
  exclude(tab, 1)
  stop_early(tab)
  tab.reload()
  line = "After pair 5, the page asked about heat. {compared} That was confirmed, so pairs 4 and 5 were excluded."
  expect tab.is_visible(line) and copied_report(tab).contains(line)
}

test "after a no, the next question names just the pairs that it compares" {
  tab = begin()
  enter(tab, [
    (1501.0, 1534.0), (1499.0, 1528.0), (1201.0, 1226.0), (1203.0, 1222.0), (1198.0, 1227.0),
  ])
  expect tab.is_visible(
    "In pairs 1 and 2, compared with pairs 3 to 5, the old build took 25% longer and the new build took 25% longer."
  )
  tab.click("No or not sure, keep pairs 1 and 2")
  enter(tab, [(1261.0, 1283.0), (1258.0, 1288.0)])
  expect tab.is_visible("Is the machine getting hot?")
  expect tab.is_visible(
    "In pairs 6 and 7, compared with pairs 3 to 5, the old build took 5% longer and the new build took 5% longer."
  )
}

test "a pair that's already excluded is left out of the question, and keeps its own reason" {
  (answer, decision, expected_range, slow_standing) = each(
    (
      "Yes, exclude pairs 1 to 3",
      "That was confirmed, so pairs 1 and 3 were excluded.",
      "Wide open",
      "Excluded after pair 6: The machine was warming up",
    ),
    (
      "No or not sure, keep pairs 1 to 3",
      "That wasn't confirmed, so pairs 1 and 3 were kept.",
      "+1.26% to +2.80%",
      "Counted",
    ),
  )
  tab = begin()
  enter(tab, [(1501.0, 1534.0), (1499.0, 1528.0), (1502.0, 1530.0)])
  exclude(tab, 2, reason: "I ran the wrong build")
  enter(tab, [(1201.0, 1226.0), (1203.0, 1222.0), (1198.0, 1227.0)])
  compared = "In pairs 1 and 3, compared with pairs 4 to 6, the old build took 25% longer and the new build took 25% longer."
  expect tab.is_visible("Was the machine still warming up?") and tab.is_visible(compared)

  tab.click(answer)
  expect record(tab)[0] == "After pair 6, the page asked about warm-up. {compared} {decision}"
  expect range(tab) == expected_range
  expect standings(tab)[..3]
    == [slow_standing, "Excluded after pair 3: I ran the wrong build", slow_standing]
}
