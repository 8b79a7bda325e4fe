import test_tabs { css, open_tab, role }
import ../rules/plan { Plan }
import ../rules/samples
import ../testing/shown { asks_for_old_first }
import ../testing/steps { begin, begin_with, enter, enter_measures, type_measure }

with test_tabs

test "each two pairs are asked for in opposite orders, which a reload doesn't change" {
  tab = begin()
  var orders = List<Bool>()
  for timings in samples.noisy[..4] {
    orders.push(asks_for_old_first(tab))
    tab.reload()
    expect orders.last() == asks_for_old_first(tab)
    expect tab.attribute(css("#run-1"), "aria-label")
      == if asks_for_old_first(tab) { "Old build" } else { "New build" }
    enter(tab, [timings])
  }

  expect orders[0] != orders[1] and orders[2] != orders[3]
  expect tab.is_visible("Pair 5 of at most 20")
}

test "a pair can be entered from the keyboard alone" {
  tab = begin()
  for _ in 0..2 {
    for field in [css("#run-1"), css("#run-2")] {
      expect tab.is_focused(field) and tab.value(field) == ""
      tab.type(field, "1000")
      tab.press("enter")
    }
  }

  expect tab.is_visible("Pair 3 of at most 20")
}

test "half a pair isn't recorded, but outlasts a reload" {
  tab = begin()
  tab.type("Old build", "1234.5")
  tab.click("Record this pair")
  expect tab.is_focused("New build")
  tab.reload()
  expect tab.is_visible("Pair 1 of at most 20")
  expect tab.value("Old build") == "1234.5" and tab.value("New build") == ""
}

test "half a pair that the release before measures saved is still there" {
  tab = begin()
  tab.store(:unsent, "slowdown-drafts", `[[1,{"position":0,"old_text":"","new_text":"1.2 s"}]]`)
  tab.reload()
  expect tab.value("Old build") == "" and tab.value("New build") == "1.2 s"
}

test "a timing that can't be read is explained" {
  tab = begin()
  tab.type("Old build", "1000")
  tab.type("New build", each("0", "fast", "1,250"))
  tab.click("Record this pair")
  expect tab.has_text(role(:alert), "Give a time above zero")
    and tab.is_visible("Pair 1 of at most 20")
}

test "a likely typo is queried, and a second click doesn't wave it through" {
  tab = begin()
  enter(tab, [(1000.0, 1010.0), (1000.0, 10100.0)])
  tab.click("Record this pair")
  expect tab.is_visible("Pair 2 of at most 20")
  tab.click("It's right, record it")
  expect tab.is_visible("Pair 3 of at most 20")
}

test "a pair is recorded once, even by a double click and a second tab" {
  set_time_limit(120s)
  tab = begin()
  other = open_tab("/?trial=1")
  tab.type("Old build", "1000")
  other.type("New build", "1010")
  tab.double_click("Record this pair")
  other.click("Record this pair")
  expect tab.is_visible("Pair 2 of at most 20") and other.is_visible("Pair 2 of at most 20")
}

test "every measure of the first run is asked for, and then of the second" {
  tab = begin_with(samples.paint_and_load())
  for _ in 0..2 {
    (first, second) = if asks_for_old_first(tab) { ("old", "new") } else { ("new", "old") }
    for label in ["Paint, {first}", "Load, {first}", "Paint, {second}", "Load, {second}"] {
      expect tab.is_focused("{label} build") and tab.value("{label} build") == ""
      tab.type("{label} build", "1000")
      tab.press("enter")
    }
  }

  expect tab.is_visible("Pair 3 of at most 20")
}

test "a pair isn't recorded until every measure can be read, and what's typed outlasts a reload" {
  labels = ["Paint, old build", "Paint, new build", "Load, old build", "Load, new build"]
  var texts: List<Text> = ["401", "403", "1201", "1399"]
  missing = each(0..4)
  texts[missing] = each("", "1,250")
  tab = begin_with(samples.paint_and_load())
  for at, label in labels { tab.type(label, texts[at]) }
  tab.click("Record this pair")
  expect tab.is_focused(labels[missing])
  tab.reload()
  expect tab.is_visible("Pair 1 of at most 20") and labels.map(it => tab.value(it)) == texts
}

test "each measure is checked for typos against its own timings, and each suspect is named" {
  (paint, load, names) =
    each(("1120", "3008", "Paint"), ("112", "300", "Load"), ("3008", "112", "Paint and Load"))
  tab = begin_with(Plan { ..samples.paint_and_load(), tick: 16.0 })
  enter_measures(tab, [List.filled(4, (112.0, 112.0)), List.filled(4, (3008.0, 3008.0))])
  type_measure(tab, "Paint", "112", paint)
  type_measure(tab, "Load", "3008", load)
  tab.click("Record this pair")
  expect tab.is_visible("Pair 5 of at most 20")
  expect tab.texts(css(".caution p")) == [
    "In {names}, a timing is over twice or under half what I expected. Is it a typo? A recorded timing can't be edited.",
  ]
  tab.click("It's right, record it")
  expect tab.is_visible("Pair 6 of at most 20")
}

test "two tabs can type different measures of the same pair" {
  tab = begin_with(samples.paint_and_load())
  other = open_tab("/?trial=1")
  tab.type("Paint, old build", "401")
  other.type("Load, old build", "1201")
  tab.type("Load, new build", "1263")
  other.type("Paint, new build", "403")
  tab.click("Record this pair")
  other.click("Record this pair")
  expect tab.is_visible("Pair 2 of at most 20") and other.is_visible("Pair 2 of at most 20")
}
