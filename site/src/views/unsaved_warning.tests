// The page never shows a timing that a reload would lose without saying so.
import json
import random
import test_tabs { BrowserTab, css, open_tab }
import ../rules/notebook { Notebook }
import ../rules/samples { just_short }
import ../testing/shown { copied_report }
import ../testing/steps { begin, delete_trial, enter, exclude, fail_pair }

with test_tabs

fn warns(tab: BrowserTab) -> Bool { tab.is_visible(css(".unsaved[role=alert]")) }

fn downloaded_report(tab: BrowserTab) -> Text {
  test_tabs.wait(1s)  // Chromium drops the eleventh download in a second.
  before = tab.downloads().size
  tab.click(css(".unsaved button", showing: "Download"))
  tab.downloads().get(before)?.text() else panic("nothing was downloaded")
}

fn has_pairs(text: Str, pairs: [(F64, F64)]) -> Bool {
  pairs.all(it => text.contains("| {it.0.to_fixed(0)} | {it.1.to_fixed(0)} |"))
}

fn asks_before_reload(tab: BrowserTab) -> Bool {
  before = tab.browser_messages().size
  tab.reload()
  tab.browser_messages()[before..] == ["Leave site?"]
}

test "pairs that can't be saved are warned of, and their report is offered with no verdict" {
  can_save = each(false, true)
  tab = open_tab("/")
  tab.set_storage_full(not can_save)
  tab.click("Lock these in and begin")
  for timings in just_short[..4] {
    enter(tab, [timings])
    expect warns(tab) == not can_save
  }

  if not can_save {
    expect has_pairs(downloaded_report(tab), just_short[..4])
    expect downloaded_report(tab).lines()[2] == "**There's no verdict yet.**"
  }

  expect tab.is_visible("Your timings stay in this browser.") == can_save
  tab.click("Stop early…")
  expect tab.screen().contains("close the page") == can_save
  expect asks_before_reload(tab) == not can_save
}

// Pair 1 of trial 2 is saved, and pair 2 isn't.
fn run_out_of_room() -> BrowserTab {
  _ = begin()
  tab = begin()
  enter(tab, just_short[..1])
  tab.set_storage_full(true)
  enter(tab, just_short[1..2])
  expect warns(tab)
  tab.set_storage_full(false)
  tab
}

test "the warning goes once there's room, and a later pair has saved the earlier ones" {
  tab = run_out_of_room()
  enter(tab, just_short[2..3])
  expect not warns(tab) and not asks_before_reload(tab)
  expect tab.is_visible("Pair 4 of at most 20")
}

test "the warning stays in a tab that can't save over what another has done meanwhile" {
  tab = run_out_of_room()
  delete_trial(open_tab("/"), 1)
  enter(tab, just_short[2..3])
  expect warns(tab) and has_pairs(downloaded_report(tab), just_short[..3])
  expect open_tab("/?trial=1").is_visible("That trial isn't here")
}

test "what another tab types meanwhile doesn't keep the warning up" {
  tab = run_out_of_room()
  open_tab("/?trial=1").type("Old build", "999")
  enter(tab, just_short[2..3])
  expect not warns(tab) and not asks_before_reload(tab)
  expect tab.is_visible("Pair 4 of at most 20")
}

test "a verdict that couldn't be saved is in the report, and can be saved once there's room" {
  tab = begin()
  tab.set_storage_full(true)
  enter(tab, samples.slower)
  expect copied_report(tab) == downloaded_report(tab)
  tab.click("Try to save")
  expect warns(tab) and tab.is_visible("It still couldn't be saved.")
  tab.set_storage_full(false)
  tab.click("Try to save")
  expect not warns(tab) and not asks_before_reload(tab)
  expect tab.is_visible("The slowdown is real.")
}

test "every screen offers the report of each trial that's unsaved, and moving between them asks nothing" {
  tab = run_out_of_room()
  tab.set_storage_full(true)
  expect tab.texts(css(".unsaved b")) == ["Trial 2 isn't saved as it stands."]
  for label in ["Is the slowdown real?", "Lock these in and begin"] { tab.click(label) }
  enter(tab, samples.cold_start)
  tab.click("Your trials (3)")
  expect tab.texts(css(".unsaved b")) == ["2 trials aren't saved as they stand."]
  tab.click("Copy the unsaved reports")
  written = downloaded_report(tab)
  expect tab.copied() == written and has_pairs(written, just_short[..2] + samples.cold_start)
  expect written.contains("The page is asking why.") and not written.contains("Trial 1 was fixed")
  expect tab.browser_messages().is_empty()
}

test "the download has each unsaved trial in order, with what's typed, and no practice's truth" {
  tab = open_tab("/")
  tab.set_storage_full(true)
  tab.click("Lock these in and begin")
  enter(tab, just_short[..1])
  tab.type("Old build", "1209")
  first = downloaded_report(tab)
  expect first.contains(
    "Pair 2 hasn't been recorded. What has been typed doesn't count yet: “1209” for the old build."
  )

  for label in ["Is the slowdown real?", "A cold start", "Simulate this pair"] { tab.click(label) }
  second = downloaded_report(tab).strip_prefix("{first}\n") else panic("trial 1 isn't first")
  expect second.starts_with("# Practice: A cold start\n")
  expect second.contains("These timings were simulated.") and not second.contains("true change")
  expect tab.downloads().map(it => it.name) == ["slowdown-trial-1.md", "slowdown-trials.md"]
}

test "a deletion that couldn't be saved is warned of too" {
  tab = run_out_of_room()
  open_tab("/").click("Lock these in and begin")
  tab.click("Your trials (2)")
  delete_trial(tab, 2)
  expect tab.texts(css(".unsaved :is(b, button)"))
    == ["Your latest change isn't saved.", "Try to save"]
}

test "the warning stays in view on a phone, clear of the field that has the focus, and isn't printed" {
  set_time_limit(120s)
  tab = begin()
  tab.resize(320, 568)
  tab.set_storage_full(true)
  for timings in just_short[..4] {
    enter(tab, [timings])
    box = tab.bounding_box(css(".unsaved"))
    expect box.y >= 0.0 and box.y + box.height <= tab.bounding_box(css("#run-1")).y
  }

  tab.focus("Exclude pair 4")
  expect tab.bounding_box(css(".unsaved")).y == 0.0
  expect not tab.overflows_horizontally(css("html, .unsaved"))
  tab.set_printing(true)
  expect not warns(tab)
}

type Move =
  | type_half
  | record
  | give_up
  | exclude
  | fill
  | free
  | retry
  | damage
  | erase
  | start_elsewhere

fn make(move: Move, tab: BrowserTab, step: Int, key: Str) {
  (short, long) = (F64(1000 + step), F64(1100 - step))
  match move {
    :type_half => tab.type("Old build", "{7000 + step}")
    :record => enter(tab, [if step % 2 == 0 { (short, long) } else { (long, short) }])
    :give_up => fail_pair(tab)
    :exclude => if tab.is_visible("Exclude pair 1") { exclude(tab, 1) }
    :fill | :free => tab.set_storage_full(move == :fill)
    :retry => if warns(tab) { tab.click("Try to save") }
    :damage => tab.store(:unsent, key, "damaged")
    :erase => tab.store(:unsent, key, none)
    :start_elsewhere => {
      text = tab.stored(:unsent, "slowdown-notebook") else return
      var saved = json.try_decode<Notebook>(text) else return
      _ = saved.start(samples.plan_of(10), 1, Clock.now())
      tab.store(:unsent, "slowdown-notebook", json.encode(saved))
    }
  }
}

// The trial's title and record, and whatever has been typed.
fn evidence_in(tab: BrowserTab) -> List<Text> {
  shown = tab.texts(css("h1, td.reading, td.wrap"))
  if not tab.is_visible("Record this pair") { return shown }
  shown + [tab.value("Old build"), tab.value("New build")]
}

test "there's a warning just when a reload would lose something, and its report has all of that" {
  set_time_limit(5m)
  var rng = random.new(each(1..=10))
  (tab, reloaded) = (begin(), open_tab("/"))
  for step in 0..16 {
    if not tab.is_visible("Record this pair") { break }
    move = Move.all[rng.below(Move.all.size)]
    make(move, tab, step, if rng.below(2) == 0 { "slowdown-notebook" } else { "slowdown-drafts" })
    reloaded.visit("/?trial=1")
    shown = evidence_in(tab)
    expect (step, move, warns(tab)) == (step, move, shown != evidence_in(reloaded))
    if warns(tab) {
      written = downloaded_report(tab)
      expect shown.filter(it => not written.contains(it)) == []
    }
  }

  was_warned = warns(tab)
  expect asks_before_reload(tab) == was_warned
}
