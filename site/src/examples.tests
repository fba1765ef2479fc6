// The sheets that several of the page tests start from.
import test_tabs { BrowserTab, open_tab }

pub fn open_example(how_sure: Str) -> BrowserTab {
  tab = open_tab("/")
  tab.type("How sure", how_sure)
  tab
}

// The example, with no limit on very light cans or on overfull ones.
pub fn open_plain(how_sure: Str) -> BrowserTab {
  tab = open_tab("/")
  for field in [
    "Very light is under",
    "Very light cans allowed",
    "Overfull is over",
    "Overfull cans allowed",
  ] {
    tab.type(field, "")
  }

  tab.type("How sure", how_sure)
  tab
}
