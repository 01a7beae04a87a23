// Steps that several page tests take. A page test's first day is March 1, 2027.
import json
import test_tabs { BrowserTab, css, open_blank_tab }
import ./notebook { Notebook }

// This isn't taken from store.stet, so that the tests fail if drivers' notebooks are left behind.
const notebook_key = "notebook"

// Saves as another tab would. A tab that's frozen in the background doesn't hear of it.
pub fn store_text(tab: BrowserTab, text: Str, is_heard: Bool = true) {
  tab.store(:unsent, notebook_key, text, is_heard: is_heard)
}

pub fn store_book(tab: BrowserTab, book: Notebook, is_heard: Bool = true) {
  store_text(tab, json.encode(book), is_heard: is_heard)
}

pub fn stored_text(tab: BrowserTab) -> Text? { tab.stored(:unsent, notebook_key) }

pub fn stored_book(tab: BrowserTab) -> Notebook {
  json.decode<Notebook>(stored_text(tab) else panic("no notebook has been saved"))
}

// Opens a notebook's crib sheet as a first visit has it, for 15' 0" with a margin of 6".
pub fn open_notebook(
  book: Notebook,
  browser: Str = "tab",
  has_touch_screen: Bool = false,
) -> BrowserTab {
  tab = open_blank_tab(browser: browser)
  if has_touch_screen { tab.add_touch_screen() }
  tab.visit("/")
  store_book(tab, book)
  tab
}

// The load is 15' 6", with a margin of 3".
pub fn open_needing_15_9(book: Notebook, browser: Str = "tab") -> BrowserTab {
  tab = open_notebook(book, browser: browser)
  tab.type("Load height", "15 6")
  tab.type("Margin", "3")
  tab
}

// The chooser only opens from a press, and any question that follows belongs to that button.
pub fn choose_file(tab: BrowserTab, button: Str, contents: [u8]) {
  tab.add_file("backup.json", "application/json", contents)
  tab.click(button)
  tab.type(button, "backup.json")
}

// Fills in a trip on the example's first route. Each mark is a button's label.
pub fn start_trip(tab: BrowserTab, pole: Str, marks: [Str]) {
  tab.visit("/trips/new?route=1")
  tab.type("Pole height", pole)
  for mark in marks { tab.click(mark) }
}

pub fn log_trip(tab: BrowserTab, pole: Str, marks: [Str]) {
  start_trip(tab, pole, marks)
  tab.click("Save trip")
}

// What the crib sheet says to do at each obstacle.
pub fn orders(tab: BrowserTab) -> List<Text> {
  tab.visit("/")
  tab.texts(css(".order"))
}

// The heading of the dialog that's open, and then what it says will be lost.
pub fn question(tab: BrowserTab) -> List<Text> { tab.texts(css("dialog h2, dialog p")) }

// The heading of the sheet's summary, if there's a sheet.
pub fn verdict(tab: BrowserTab) -> Text? { tab.texts(css(".sign h2")).first() }
