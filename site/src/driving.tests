// Steps that several page tests take.
import json
import test_tabs { BrowserTab, css, open_blank_tab, open_tab }
import ./notebook { Notebook }

// Opens a notebook's crib sheet for a load of 15' 6", with a margin of 3".
pub fn open_notebook(book: Notebook, browser: Str = "tab") -> BrowserTab {
  tab = open_tab("/", browser: browser)
  tab.store(:unsent, "notebook", json.encode(book))
  tab.type("Load height", "15 6")
  tab.type("Margin", "3")
  tab
}

// Fills in a trip on the example's first route. Each mark is a button's label.
pub fn start_trip(tab: BrowserTab, pole: Str, marks: [Str]) {
  tab.visit("/trips/new?route=1")
  tab.type("Pole height", pole)
  for mark in marks { tab.click(mark) }
}

pub fn log_trip(tab: BrowserTab, pole: Str, marks: [Str]) {
  start_trip(tab, pole, marks)
  tab.click("Save trip")
}

// What the crib sheet says to do at each obstacle.
pub fn orders(tab: BrowserTab) -> List<Text> {
  tab.visit("/")
  tab.texts(css(".order"))
}

// The heading of the dialog that's open, and then what it says will be lost.
pub fn question(tab: BrowserTab) -> List<Text> { tab.texts(css("dialog h2, dialog p")) }

// Opens a notebook's crib sheet as a first visit has it, for 15' 0" with a margin of 6".
pub fn open_saved(book: Notebook, has_touch_screen: Bool = false) -> BrowserTab {
  tab = open_blank_tab()
  if has_touch_screen { tab.add_touch_screen() }
  tab.visit("/")
  tab.store(:unsent, "notebook", json.encode(book))
  tab
}

// The heading of the sheet's summary, if there's a sheet.
pub fn verdict(tab: BrowserTab) -> Text? { tab.texts(css(".sign h2")).first() }
