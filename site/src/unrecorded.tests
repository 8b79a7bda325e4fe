// A timing takes minutes to get, so one that she has typed never goes without a word.
import test_tabs { css }
import ./rules/samples
import ./steps { begin, enter }

with test_tabs

test "stopping early doesn't hide a pair that was typed" {
  tab = begin()
  enter(tab, samples.noisy[..2])
  tab.type("Old build", "1111")
  tab.type("New build", "1.777 s")
  tab.click("Stop early…")
  tab.click("I ran out of time")
  tab.click("Stop as unresolved")
  expect tab.texts(css(".disclosures li")) == [
    "The trial ended before pair 3 was recorded. What had been typed doesn't count: “1111” for the old build and “1.777 s” for the new build.",
  ]
}

test "giving up on a pair warns of a timing that can't be kept" {
  tab = begin()
  tab.type("Old build", "1,250")
  tab.click("A run failed…")
  expect tab.texts(css("dialog .caution")) == [
    "“1,250” can't be read as a timing, so it won't be in the record. To keep it, cancel and correct it.",
  ]
}
