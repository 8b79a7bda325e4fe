// The steps that many page tests take.
import test_tabs { BrowserTab, css, open_tab }

pub fn begin(runs: Int = 40, tick: Str = "") -> BrowserTab {
  tab = open_tab("/")
  tab.type("What changed?", "Lazy fonts")
  tab.type("How many runs can you afford?", "{runs}")
  if tick != "" { tab.type("How often does the clock tick?", tick) }
  tab.click("Lock these in and begin")
  tab
}

// Opens `address` in a browser that has saved this notebook.
pub fn open_notebook(saved: [u8], address: Str) -> BrowserTab {
  tab = open_tab("/")
  tab.store(:unsent, "slowdown-notebook", saved.utf8_lossy())
  tab.visit(address)
  tab
}

pub fn enter(tab: BrowserTab, pairs: [(F64, F64)]) {
  for (old_time, new_time) in pairs {
    tab.type("Old build", "{old_time}")
    tab.type("New build", "{new_time}")
    tab.click("Record this pair")
  }
}

pub fn asks_for_old_first(tab: BrowserTab) -> Bool {
  tab.texts(css(".interview h2")) == ["Run the old build, then the new one."]
}

// Reads a mark's height off a chart as a person would, from the two lowest labels on its axis.
pub fn read_off(tab: BrowserTab, chart: Str, mark: Str, attribute: Str) -> F64 {
  labels = tab.texts(css("{chart} .y-tick"))
  places = labels.map(label => number_in(tab.attribute(css("{chart} .y-tick", text: label), "y")))
  place = number_in(tab.attribute(css("{chart} {mark}"), attribute))
  (first, second) = (number_in(labels[0]), number_in(labels[1]))
  (first + (second - first) * (place - places[0]) / (places[1] - places[0])).round_to(1)
}

pub fn number_in(text: Text?) -> F64 {
  (text else "").replace("%", "").replace("−", "-").to_float() else panic("that isn't a number")
}
