import test_tabs { css, open_tab, role }
import ../rules/samples
import ../steps { asks_for_old_first, begin, enter }

with test_tabs

test "each two pairs are asked for in opposite orders, which a reload doesn't change" {
  tab = begin()
  var orders = List<Bool>()
  for timings in samples.noisy[..4] {
    orders.push(asks_for_old_first(tab))
    tab.reload()
    expect orders.last() == asks_for_old_first(tab)
    expect tab.attribute(css("#run-1"), "aria-label")
      == if asks_for_old_first(tab) { "Old build" } else { "New build" }
    enter(tab, [timings])
  }

  expect orders[0] != orders[1] and orders[2] != orders[3]
  expect tab.is_visible("Pair 5 of at most 20")
}

test "a pair can be entered from the keyboard alone" {
  tab = begin()
  for _ in 0..2 {
    for field in [css("#run-1"), css("#run-2")] {
      expect tab.is_focused(field) and tab.value(field) == ""
      tab.type(field, "1000")
      tab.press("enter")
    }
  }

  expect tab.is_visible("Pair 3 of at most 20")
}

test "half a pair isn't recorded, but outlasts a reload" {
  tab = begin()
  tab.type("Old build", "1234.5")
  tab.click("Record this pair")
  expect tab.is_focused("New build")
  tab.reload()
  expect tab.is_visible("Pair 1 of at most 20")
  expect tab.value("Old build") == "1234.5" and tab.value("New build") == ""
}

test "half a pair that the build before measures saved is still there" {
  tab = begin()
  tab.store(:unsent, "slowdown-drafts", `[[1,{"position":0,"old_text":"","new_text":"1.2 s"}]]`)
  tab.reload()
  expect tab.value("Old build") == "" and tab.value("New build") == "1.2 s"
}

test "a timing that can't be read is explained" {
  tab = begin()
  tab.type("Old build", "1000")
  tab.type("New build", each("0", "fast", "1,250"))
  tab.click("Record this pair")
  expect tab.has_text(role(:alert), "Give a time above zero")
    and tab.is_visible("Pair 1 of at most 20")
}

test "a likely typo is queried, and a second click doesn't wave it through" {
  tab = begin()
  enter(tab, [(1000.0, 1010.0), (1000.0, 10100.0)])
  tab.click("Record this pair")
  expect tab.is_visible("Pair 2 of at most 20")
  tab.click("It's right, record it")
  expect tab.is_visible("Pair 3 of at most 20")
}

test "a pair is recorded once, even by a double click and a second tab" {
  set_time_limit(120s)
  tab = begin()
  other = open_tab("/?trial=1")
  tab.type("Old build", "1000")
  other.type("New build", "1010")
  tab.double_click("Record this pair")
  other.click("Record this pair")
  expect tab.is_visible("Pair 2 of at most 20") and other.is_visible("Pair 2 of at most 20")
}
