// The page never shows a timing that a reload would lose without saying so.
import test_tabs { BrowserTab, css, open_blank_tab, open_tab }
import ./rules/samples { just_short }
import ./steps { begin, enter }

with test_tabs

fn warns(tab: BrowserTab) -> Bool { tab.is_visible(css(".unsaved[role=alert]")) }

fn report(tab: BrowserTab) -> Text {
  tab.click(css(".unsaved button", showing: "Download"))
  tab.downloads().last()?.text() else panic("nothing was downloaded")
}

fn has_pairs(text: Str, pairs: [(F64, F64)]) -> Bool {
  pairs.all(it => text.contains("| {it.0.to_fixed(0)} | {it.1.to_fixed(0)} |"))
}

fn asks_before_reload(tab: BrowserTab) -> Bool {
  before = tab.browser_messages().size
  tab.reload()
  tab.browser_messages()[before..] == ["Leave site?"]
}

test "pairs that can't be saved are warned of, and their report is offered with no verdict" {
  can_save = each(false, true)
  tab = open_tab("/")
  tab.set_storage_full(not can_save)
  tab.click("Lock these in and begin")
  for timings in just_short[..4] {
    enter(tab, [timings])
    expect warns(tab) == not can_save
  }

  if not can_save {
    expect has_pairs(report(tab), just_short[..4])
    expect report(tab).lines()[2] == "**There's no verdict yet.**"
  }

  expect tab.is_visible("Your timings stay in this browser.") == can_save
  tab.click("Stop early…")
  expect tab.screen().contains("close the page") == can_save
  expect asks_before_reload(tab) == not can_save
}

// Pair 1 of trial 2 is saved, and pair 2 isn't.
fn run_out_of_room() -> BrowserTab {
  _ = begin()
  tab = begin()
  enter(tab, just_short[..1])
  tab.set_storage_full(true)
  enter(tab, just_short[1..2])
  expect warns(tab)
  tab.set_storage_full(false)
  tab
}

test "the warning goes once there's room, and a later pair has saved the earlier ones" {
  tab = run_out_of_room()
  enter(tab, just_short[2..3])
  expect not warns(tab) and not asks_before_reload(tab)
  expect tab.is_visible("Pair 4 of at most 20")
}

test "the warning stays in a tab that can't save over what another has done meanwhile" {
  tab = run_out_of_room()
  other = open_tab("/")
  for label in ["Delete trial 1", "Delete"] { other.click(label) }
  enter(tab, just_short[2..3])
  expect warns(tab) and has_pairs(report(tab), just_short[..3])
  expect open_tab("/?trial=1").is_visible("That trial isn't here")
}
