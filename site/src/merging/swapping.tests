// What the page tests of merging share. Today is March 1, 2027.
import json
import test_tabs { BrowserTab, css }
import ../driving { choose_file }
import ../notebook { Notebook }
import ../records { Trip }
import ../samples { ash, birch, main_route, named, named_trip, notebook_of }

pub fn base_trip() -> Trip {
  named_trip("Base", "2027-01-10", 192, [(ash, 1, :pass), (birch, 1, :pass)])
}

// The backup that both drivers begin from, with the trips that one has logged since.
pub fn base_with(trips: [Trip]) -> Notebook {
  notebook_of(
    [named(ash, "Ash"), named(birch, "Birch")],
    routes: [main_route([ash, birch])],
    trips: [base_trip()] + trips,
  )
}

pub fn offer_text(tab: BrowserTab, text: [u8]) {
  tab.visit("/settings")
  choose_file(tab, "Merge a backup", text)
}

pub fn offer(tab: BrowserTab, theirs: Notebook) { offer_text(tab, json.encode(theirs).bytes) }

// Each of the preview's counts that isn't zero, followed by its names.
pub fn additions(tab: BrowserTab) -> List<Text> { tab.texts(css(".tally:not(.muted) :is(h3, li)")) }

pub fn upsets(tab: BrowserTab) -> List<Text> { tab.texts(css(".upset")) }
