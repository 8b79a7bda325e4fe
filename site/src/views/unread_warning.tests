import test_tabs { BrowserTab, css, open_tab }
import ../testing/steps { begin, enter }

with test_tabs

const notebook = "slowdown-notebook"
const drafts = "slowdown-drafts"

fn stored(tab: BrowserTab) -> List<Text> {
  tab.stored_keys(:unsent).filter_map(key => tab.stored(:unsent, key))
}

test "a damaged notebook is offered as it was, through saves and reloads, until she says yes" {
  tab = begin()
  enter(tab, [(1500.0, 1510.0)])
  damaged = (tab.stored(:unsent, notebook) else "").replace(":1500", ":-1500")
  tab.store(:unsent, notebook, damaged)
  tab.visit("/")
  tab.click("Lock these in and begin")
  enter(tab, [(200.0, 210.0)])
  tab.reload()

  warning = "Some trials saved in this browser couldn't be read."
  expect tab.is_visible(warning)
  tab.click("Download the text")
  expect tab.downloads().map(it => (it.name, it.text()))
    == [("slowdown-notebook-unread.txt", damaged)]

  before = stored(tab)
  tab.click("Discard the text…")
  tab.click("Cancel")
  expect tab.is_visible(warning) and stored(tab) == before

  tab.click("Discard the text…")
  tab.click("Discard")
  expect stored(tab) == before.filter(it => it != damaged)
  for _ in 0..2 {
    expect not tab.is_visible(warning) and tab.texts(css("td.reading")) == ["200", "210", "+5.00%"]
    tab.reload()
  }
}

test "a yes keeps the trials that the tab still shows, even if they couldn't be saved" {
  is_full = each(true, false)
  tab = begin()
  enter(tab, [(200.0, 210.0)])
  tab.type("Old build", "123")
  for key in [notebook, drafts] { tab.store(:unsent, key, "damaged") }
  if is_full {
    tab.reload()
    tab.set_storage_full(true)
    save_both(tab)
    enter(tab, [(200.0, 210.0)])
    tab.type("Old build", "123")
    tab.set_storage_full(false)
  }

  expect stored(tab) == ["damaged", "damaged"]
  for _ in 0..2 {
    tab.click(css(".alert:first-child button", text: "Discard the text…"))
    tab.click("Discard")
  }

  tab.reload()
  expect tab.count(css(".alert")) == 0 and not stored(tab).has("damaged")
  expect tab.texts(css("td.reading")) == ["200", "210", "+5.00%"]
    and tab.value("Old build") == "123"
}

test "a yes discards just the text that was asked about, whatever another tab does meanwhile" {
  tab = open_tab("/")
  tab.store(:unsent, notebook, "first")
  tab.click("Discard the text…")
  other = begin()
  other.store(:unsent, notebook, "second")
  tab.click("Discard")
  expect not stored(tab).has("first")
  expect other.count(css(".alert")) == 1 and download(other, 0) == "second"
}

test "a tab that hadn't heard of the damage warns of it as soon as it saves" {
  tab = begin()
  tab.store(:unsent, each(notebook, drafts), "damaged", is_heard: false)
  enter(tab, [(200.0, 210.0)])
  expect download(tab, 0) == "damaged"
}

test "a tab that missed a new notebook doesn't take it for the damaged one" {
  tab = begin()
  sound = tab.stored(:unsent, notebook)
  tab.store(:unsent, notebook, "damaged")
  tab.reload()
  tab.store(:unsent, "{notebook}.unread", "damaged", is_heard: false)
  tab.store(:unsent, notebook, sound, is_heard: false)
  tab.click("Discard the text…")
  tab.click("Discard")
  expect tab.count(css(".alert")) == 0 and tab.stored(:unsent, notebook) == sound
}

type Move = damage_notebook(u8) | damage_drafts(u8) | save | reload | discard(u8, Bool)

// Most moves load a page, which is slow.
type Moves = List<Move> where it.size <= 8

const damage: List<Text> = ["", `{"entries":[[1,`, "\u{feff} é\r\n熱\u{0} "]

test "whatever can't be read is offered in every tab, until she discards that very text" (
  moves: Moves,
) {
  set_time_limit(5m)
  (tab, other) = (open_tab("/?trial=1"), open_tab("/?trial=1"))
  var kept = List<Text>()
  for at, move in moves {
    match move {
      :damage_notebook(pick) | :damage_drafts(pick) => {
        // Damage on top of damage would lose the first through no fault of the page's.
        key = if move is :damage_notebook(_) { notebook } else { drafts }
        if tab.stored(:unsent, key) is some(text) and kept.has(text) { save_both(tab) }
        kept.push(damage[pick % damage.size] + "?".repeat(at))
        tab.store(:unsent, key, kept.last())
      }
      :save => save_both(tab)
      :reload => tab.reload()
      :discard(pick, is_yes) => if not kept.is_empty() {
        place = pick % kept.size
        offered = download(tab, place)
        tab.click(css(".alert:nth-child({place + 1}) button", text: "Discard the text…"))
        tab.click(if is_yes { "Discard" } else { "Cancel" })
        if is_yes { kept.retain(it => it != offered) }
        expect stored(tab).has(offered) == not is_yes
      }
    }

    expect tab.count(css(".alert")) == kept.size and other.count(css(".alert")) == kept.size
  }

  expect List.filled_by(kept.size, place => download(other, place)).sorted() == kept.sorted()
}

fn save_both(tab: BrowserTab) {
  tab.click("Is the slowdown real?")
  tab.click("Lock these in and begin")
  tab.type("Old build", "1")
}

fn download(tab: BrowserTab, place: Int) -> Text {
  tab.click(css(".alert:nth-child({place + 1}) button", text: "Download the text"))
  tab.downloads().last()?.text() else panic("nothing was downloaded")
}
