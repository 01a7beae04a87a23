import json
import test_tabs { css, open_tab, role }
import ../driving {
  choose_file, log_trip, open_needing_15_9, orders, store_book, stored_book, stored_text,
}
import ../evidence { TripId }
import ../example { example_notebook }
import ../records { Settings, Trip }
import ../samples { ash, birch, day, named, named_trip, notebook_of, on, route, trip }
import ./swapping { additions, base_with, offer, offer_text, upsets }

with test_tabs

fn with_our_pass() -> Notebook {
  base_with([named_trip("Ours", "2027-02-01", 194, [(ash, 1, :pass)])])
}

fn with_their_strike() -> Notebook {
  base_with([named_trip("Theirs", "2027-02-20", 188, [(ash, 1, :strike)])])
}

test "their strike reaches our sheet when we press Merge, and not before" {
  tab = open_needing_15_9(with_our_pass())
  offer(tab, with_their_strike())
  expect tab.texts(css(".tally h3")) == [
    "1 new trip",
    "0 new obstacles",
    "0 new routes",
    "0 new stops on our routes",
    "0 new lanes at our obstacles",
  ]
  expect tab.texts(css(".tally li")) == ["Theirs, Feb 20, 2027"]
  expect upsets(tab) == ["New conflict in lane 1 of Ash"]
  expect not tab.is_visible("Nothing new")
  tab.click("Cancel")
  expect stored_book(tab) == with_our_pass()
  expect orders(tab) == ["Take lane 1", "Take lane 1"]

  offer(tab, with_their_strike())
  tab.click("Merge")
  expect tab.is_visible("Backup merged.") and tab.count(css("dialog")) == 0
  expect stored_book(tab).trips.size == 3
  expect orders(tab) == ["Go around", "Take lane 1"]
  expect tab.count(css(".stop:first-child .conflict")) == 1

  offer(tab, with_their_strike())
  expect tab.is_visible("Nothing new") and not tab.is_visible(role(:button, "Merge"))
}

test "their repaving cancels our pass of that day, and our settings stay" {
  var theirs =
    base_with([Trip { ..trip(on("2027-01-10"), 192, [], repaved: [birch]), id: TripId(7) }])
  theirs.settings = Settings { units: :meters, rigid_days: 30 }
  tab = open_needing_15_9(base_with([]))
  offer(tab, theirs)
  expect upsets(tab) == ["Repaving cancels our pass at Birch"]
  tab.click("Merge")
  expect orders(tab) == ["Take lane 1", "Survey first"]
  expect tab.texts(css(".bounds")) == [`at least 16' 0"`, "unknown"]
}

test "a backup from before there was merging can be merged" {
  text = json.encode(with_their_strike())
  expect text.contains(`,"aliases":[]`)
  tab = open_needing_15_9(with_our_pass())
  offer_text(tab, text.replace(`,"aliases":[]`, "").bytes)
  tab.click("Merge")
  expect orders(tab) == ["Go around", "Take lane 1"]
}

test "a backup with nothing new can still teach us a pair" {
  tab = open_needing_15_9(notebook_of([named(1, "Ash")], routes: [route([1])]))
  offer(tab, notebook_of([named(2, "Ash Street", aliases: [1])]))
  expect tab.is_visible("Nothing new")
  tab.click("Merge")
  offer(tab, notebook_of([named(2, "Ash Street")]))
  expect tab.is_visible("Nothing new") and not tab.is_visible(role(:button, "Merge"))
}

test "a file that's damaged, from the future or of the example is refused with its reason" {
  whole = json.encode(with_their_strike())
  tab = open_needing_15_9(with_our_pass())
  for (text, why) in [
    (whole[..whole.size / 2], "isn't a notebook backup"),
    (
      json.encode(base_with([named_trip("Early", "2027-03-02", 192, [])]))[..],
      "“Early” is dated in the future",
    ),
    (json.encode(example_notebook(day(0)))[..], "a backup of the made-up example"),
  ] {
    offer_text(tab, text.bytes)
    expect tab.has_text(css(".toast"), why) and tab.count(css("dialog")) == 0
    expect stored_book(tab) == with_our_pass()
  }
}

test "nothing is merged into the example" {
  tab = open_tab("/")
  offer(tab, with_their_strike())
  expect tab.has_text(css(".toast"), "merged into the made-up example")
  expect tab.count(css("dialog")) == 0 and stored_text(tab) is none
}

test "after another tab's change, Merge shows the preview afresh, and a half-written trip stays" {
  tab = open_needing_15_9(with_our_pass())
  tab.visit("/trips/new")
  tab.type("Remarks", "Half written")
  offer(tab, with_their_strike())

  other = open_tab("/trips/new?route=1")
  other.type("Date", "2027-02-25")
  other.type("Pole height", "15 0")
  other.click("Touched lane 1 at Birch")
  other.click("Save trip")
  before = stored_text(tab)

  tab.click("Merge")
  expect stored_text(tab) == before
  expect tab.has_text(role(:alert), "this notebook has changed")
  expect additions(tab) == ["1 new trip", "Theirs, Feb 20, 2027"]
  expect upsets(tab) == ["New conflict in lane 1 of Ash"]
  tab.click("Merge")
  expect stored_book(tab).trips.size == 4
  expect orders(tab) == ["Go around", "Go around"]
  tab.visit("/trips/new")
  expect tab.value("Remarks") == "Half written"
}

test "a tab that missed a change doesn't merge over it" {
  tab = open_needing_15_9(base_with([]))
  offer(tab, with_their_strike())
  store_book(tab, with_our_pass(), is_heard: false)
  tab.click("Merge")
  expect stored_book(tab) == with_our_pass()
  tab.click("Merge")
  expect stored_book(tab).trips.size == 3
}

test "of two tabs that merge one file, the second finds nothing new" {
  (first, second) = (open_needing_15_9(with_our_pass()), open_tab("/"))
  for tab in [first, second] { offer(tab, with_their_strike()) }
  for tab in [first, second] { tab.click("Merge") }
  expect second.is_visible("Nothing new") and stored_book(second).trips.size == 3
}

test "if another tab has opened the example meanwhile, the preview gives way to a refusal" {
  tab = open_needing_15_9(with_our_pass())
  offer(tab, with_their_strike())
  store_book(tab, example_notebook(day(0)))
  tab.click("Merge")
  expect tab.has_text(css(".toast"), "merged into the made-up example")
  expect tab.count(css("dialog")) == 0 and stored_book(tab) == example_notebook(day(0))
}

test "a merge that the browser couldn't keep isn't called done" {
  tab = open_needing_15_9(with_our_pass())
  offer(tab, with_their_strike())
  tab.set_storage_full(true)
  tab.click("Merge")
  expect not tab.is_visible("Backup merged.")
  expect tab.has_text(role(:alert), "couldn't save your latest changes")
}

test "a merge keeps a trip that the browser couldn't save earlier" {
  tab = open_needing_15_9(base_with([]))
  tab.set_storage_full(true)
  log_trip(tab, "15", ["Touched lane 1 at Birch"])
  tab.click("Settings")
  choose_file(tab, "Merge a backup", json.encode(with_their_strike()).bytes)
  tab.set_storage_full(false)
  tab.click("Merge")
  expect orders(tab) == ["Go around", "Go around"]
}

// A year of daily passes under 25 bridges. Its ids follow `offset`.
fn busy_year(offset: Int, pole: Int) -> Notebook {
  ids = List.filled_by(25, index => offset + index + 1)
  trips = List.filled_by(365, number => Trip {
    ..trip(number, pole, ids.map(id => (id, 1, :pass))),
    id: TripId(offset + number),
  })

  notebook_of(ids.map(id => named(id, "Bridge {id - offset}")), routes: [route(ids)], trips: trips)
}

test "two drivers' years of daily trips can be merged" {
  set_time_limit(120s)
  tab = open_needing_15_9(busy_year(0, 180))
  expect tab.count(css(".order", text: "Survey first")) == 25
  offer(tab, busy_year(1000, 190))
  expect tab.texts(css(".tally h3"))[..2] == ["365 new trips", "0 new obstacles"]
  tab.click("Merge")
  tab.click("Crib sheet")
  expect tab.count(css(".order", text: "Take lane 1")) == 25
}
