// The steps that many page tests take.
import test_tabs { BrowserTab, css, open_tab }

pub fn begin(runs: Int = 40) -> BrowserTab {
  tab = open_tab("/")
  tab.type("What changed?", "Lazy fonts")
  tab.type("How many runs can you afford?", "{runs}")
  tab.click("Fix these and begin")
  tab
}

pub fn enter(tab: BrowserTab, pairs: [(F64, F64)]) {
  for (old_time, new_time) in pairs {
    tab.type("Old build", "{old_time}")
    tab.type("New build", "{new_time}")
    tab.click("Record this pair")
  }
}

pub fn asks_for_old_first(tab: BrowserTab) -> Bool {
  tab.texts(css(".interview h2")) == ["Run the old build, then the new one."]
}
