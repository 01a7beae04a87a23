// Steps that several page tests take.
import test_tabs { BrowserTab, css }

// Fills in a trip on the example's first route. Each mark is a button's label.
pub fn start_trip(tab: BrowserTab, pole: Str, marks: [Str]) {
  tab.visit("/trips/new?route=1")
  tab.type("Pole height", pole)
  for mark in marks { tab.click(mark) }
}

pub fn log_trip(tab: BrowserTab, pole: Str, marks: [Str]) {
  start_trip(tab, pole, marks)
  tab.click("Save trip")
}

// What the crib sheet says to do at each obstacle.
pub fn orders(tab: BrowserTab) -> List<Text> {
  tab.visit("/")
  tab.texts(css(".order"))
}
