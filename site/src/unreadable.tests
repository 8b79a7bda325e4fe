import test_tabs { BrowserTab, css }
import ./steps { begin, enter }

with test_tabs

const notebook = "slowdown-notebook"

fn stored(tab: BrowserTab) -> List<Text> {
  tab.stored_keys(:unsent).filter_map(key => tab.stored(:unsent, key))
}

test "a damaged notebook is offered as it was, through saves and reloads, until she says yes" {
  tab = begin()
  enter(tab, [(1500.0, 1510.0)])
  damaged = (tab.stored(:unsent, notebook) else "").replace(":1500", ":-1500")
  tab.store(:unsent, notebook, damaged)
  tab.visit("/")
  tab.click("Lock these in and begin")
  enter(tab, [(200.0, 210.0)])
  tab.reload()

  warning = "Some trials saved in this browser couldn't be read."
  expect tab.is_visible(warning)
  tab.click("Download the text")
  expect tab.downloads().map(it => (it.name, it.text()))
    == [("slowdown-notebook-unread.txt", damaged)]

  before = stored(tab)
  tab.click("Discard the text…")
  tab.click("Cancel")
  expect tab.is_visible(warning) and stored(tab) == before

  tab.click("Discard the text…")
  tab.click("Discard")
  expect stored(tab) == before.filter(it => it != damaged)
  for _ in 0..2 {
    expect not tab.is_visible(warning) and tab.texts(css("td.reading")) == ["200", "210", "+5.00%"]
    tab.reload()
  }
}
