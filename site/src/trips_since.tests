// The crib sheet's date. Today is March 1, 2027, and the load needs 15' 9".
import json
import test_tabs { BrowserTab, css, open_tab }
import ./calendar { Calendar, FakeCalendar, sleep_for_days }
import ./driving { log_trip, open_needing_15_9, stored_text }
import ./notebook { Notebook }
import ./records { Obstacle, Route, Trip }
import ./samples { main_route, named, notebook_of, on, trip }

with test_tabs

// "Main" passes under Ash, which has two lanes, and then Birch.
fn ash_and_birch(more: [Trip] = []) -> Notebook {
  trips: List<Trip> = [
    trip(on("2026-12-01"), 204, [(1, 1, :pass), (2, 1, :pass)]),
    trip(on("2027-01-30"), 192, [(1, 2, :pass)]),
    trip(on("2027-02-20"), 180, [(2, 1, :pass)]),
  ]

  notebook_of(
    [Obstacle { ..named(1, "Ash"), lanes: 2 }, named(2, "Birch")],
    routes: [main_route([1, 2])],
    trips: trips + more,
  )
}

fn open_since(date: Str, more: [Trip] = []) -> BrowserTab {
  tab = open_needing_15_9(ash_and_birch(more: more))
  tab.type("Trips since", date)
  tab
}

fn expect_every_trip(tab: BrowserTab) {
  expect tab.texts(css(".order")) == ["Take lane 1", "Take lane 1"]
  expect tab.texts(css(".bounds")) == [`at least 17' 0"`, `at least 16' 0"`, `at least 17' 0"`]
  expect tab.count(css(".survey li")) == 0
}

fn expect_no_date(tab: BrowserTab) {
  expect_every_trip(tab)
  expect tab.value("Trips since") == ""
  expect tab.texts(css(".sign p")) == [
    `2 of 2 obstacles previously cleared. With this margin, past passes cover loads up to 16' 9", set by Ash.`,
  ]
}

test "with no date, or the first trip's, the sheet goes by every trip" {
  tab = open_needing_15_9(ash_and_birch())
  expect_no_date(tab)
  tab.type("Trips since", "2026-12-01")
  expect_every_trip(tab)
}

test "a date leaves older passes out of the lanes, the drawing, the summary and the survey list" {
  tab = open_since("2027-01-30")
  expect tab.texts(css(".order")) == ["Take lane 2", "Survey first"]
  expect tab.texts(css(".lane")) == [
    "Lane 1 unknown Not proven No pass since Jan 30, 2027",
    `Lane 2 at least 16' 0" Previously cleared Cleared at 16' 0", 30 days ago`,
    `Lane 1 at least 15' 0" Not proven Needs a higher pole`,
  ]
  expect tab.count(css(".span .room")) == 2 and tab.texts(css(".lane-number.picked")) == ["2"]
  expect tab.texts(css(".sign h2")) == ["Survey 1 place before you go"]
  expect tab.texts(css(".sign p")) == [
    `1 of 2 obstacles previously cleared by trips since Jan 30, 2027. With this margin, past passes cover loads up to 14' 9", set by Birch.`,
  ]
  expect tab.texts(css(".survey li")) == ["2. Birch Lane 1: Needs a higher pole"]
}

test "the printed heading has the date, if there is one" {
  tab = open_needing_15_9(ash_and_birch())
  tab.set_printing(true)
  expect tab.texts(css(".print-only")) == [`Main · load 15' 6" · margin 3" · as of Mar 1, 2027`]
  tab.set_printing(false)
  tab.type("Trips since", "2027-01-30")
  tab.set_printing(true)
  expect tab.texts(css(".print-only"))
    == [`Main · load 15' 6" · margin 3" · trips since Jan 30, 2027 · as of Mar 1, 2027`]
}

test "the date can be as late as today, and no later" {
  tab = open_since("2027-01-31")
  expect tab.texts(css(".order")) == ["Survey first", "Survey first"]
  expect tab.texts(css(".survey li")) == [
    "1. Ash Lane 1: No pass since Jan 31, 2027 Lane 2: No pass since Jan 31, 2027",
    "2. Birch Lane 1: Needs a higher pole",
  ]

  tab.type("Trips since", "2027-03-01")
  expect tab.texts(css(".bounds")) == ["unknown", "unknown", "unknown"]
  expect not tab.is_visible("Choose today or an earlier day.")

  for later in ["2027-03-02", "9999-12-31"] {
    tab.type("Trips since", later)
    expect tab.count(css(".sign, .profile, .survey, .stop, .print-only")) == 0
    expect tab.is_visible("Choose today or an earlier day.")
  }
}

test "a trip that's logged afterward counts, and the date stays" {
  tab = open_since("2027-01-30")
  log_trip(tab, "15 9", ["Cleared lane 1 at Birch"])
  tab.click("Crib sheet")
  expect tab.value("Trips since") == "2027-01-30"
  expect tab.texts(css(".order")) == ["Take lane 2", "Take lane 1"]
  expect tab.texts(css(".stop:nth-child(2) .bounds")) == [`at least 15' 9"`]
}

test "repaving still cancels a recent pass" {
  tab = open_since("2027-01-30", more: [trip(on("2027-02-10"), 192, [], repaved: [1])])
  expect tab.texts(css(".order")) == ["Survey first", "Survey first"]
  expect tab.texts(css(".stop:nth-child(1) .lane small"))
    == ["No pass since Jan 30, 2027", "Repaved since"]
}

test "the age limits still apply" {
  var book = ash_and_birch()
  book.settings.rigid_days = 20
  tab = open_needing_15_9(book)
  tab.type("Trips since", "2027-01-30")
  expect tab.texts(css(".order")) == ["Recheck lane 2", "Survey first"]
  expect tab.texts(css(".needed li:first-child"))
    == ["1. Ash Lane 2: Pass has gone stale Lane 1: No pass since Jan 30, 2027"]
}

const older_notes = "Older notes still count where they rule this load out or are in a conflict."

test "a date doesn't hide an older strike that a recent pass contradicts" {
  tab = open_since("2027-01-30", more: [trip(on("2026-12-15"), 182, [(1, 2, :strike)])])
  expect tab.texts(css(".order")) == ["Survey first", "Survey first"]
  expect tab.texts(css(".lane"))[1]
    == `Lane 2 at most 15' 2" Too low Touched at 15' 2", 2 months ago`
  expect tab.texts(css(".conflict")) == [
    `Conflict in lane 2: cleared at 16' 0" on Jan 30, 2027, but touched at 15' 2" on Dec 15, 2026. The lower figure governs.`,
  ]
  expect tab.count(css(".span .solid")) == 1 and tab.has_text(css(".sign p"), older_notes)
}

test "an older strike that's in no conflict shows only while it rules the load out" {
  tab = open_since("2027-01-30", more: [trip(on("2026-12-15"), 198, [(1, 2, :strike)])])
  expect tab.texts(css(".bounds"))[1] == `at least 16' 0"`
  expect not tab.has_text(css(".sign p"), older_notes)

  tab.type("Load height", "16 3")
  expect tab.texts(css(".lane"))[1]
    == `Lane 2 16' 0" to 16' 6" Too low Touched at 16' 6", 2 months ago`
  expect tab.has_text(css(".sign p"), older_notes)
}

test "a recent strike's conflict with an older pass stays visible" {
  strike = trip(on("2027-02-25"), 198, [(2, 1, :strike)])
  tab = open_since("2027-01-30", more: [strike])
  expect tab.count(css(".conflict")) == 1 and tab.has_text(css(".sign p"), older_notes)
  tab.type("Trips since", "2026-12-01")
  expect tab.count(css(".conflict")) == 1 and not tab.has_text(css(".sign p"), older_notes)
}

test "the date doesn't reach the notebook, an obstacle's page or a backup" {
  tab = open_since("2027-01-30")
  expect stored_text(tab) == json.encode(ash_and_birch())
  tab.visit("/obstacles/1")
  expect tab.texts(css(".figure")) == [`at least 17' 0"`, `at least 16' 0"`]
  tab.click("Settings")
  tab.click("Download a backup")
  expect tab.downloads()[0].body == json.encode(ash_and_birch()).bytes
}

test "the date outlasts a reload and a change of units, until it's cleared" {
  tab = open_since("2027-01-30")
  tab.reload()
  expect tab.value("Trips since") == "2027-01-30"
  for units in ["Meters", "Feet and inches"] {
    tab.click("Settings")
    tab.type("Units", units)
    tab.click("Crib sheet")
    expect tab.value("Trips since") == "2027-01-30"
    expect tab.texts(css(".order")) == ["Take lane 2", "Survey first"]
  }

  tab.click("Clear the date")
  expect_no_date(tab)
  tab.reload()
  expect_no_date(tab)
}

test "the date stays on another route, and doesn't save the example" {
  tab = open_tab("/")
  tab.type("Trips since", "2027-01-30")
  tab.type("Route", "Port to Millbrook substation")
  expect tab.value("Trips since") == "2027-01-30"
  expect tab.has_text(css(".sign p"), "trips since Jan 30, 2027")
  expect stored_text(tab) is none
}

test "a load and margin from before there was a date come back" {
  tab = open_needing_15_9(ash_and_birch())
  tab.click("Trips")
  tab.store(:local, "plan", `{"route":1,"height":43180,"margin":1016}`)
  tab.reload()
  tab.click("Crib sheet")
  expect ["Load height", "Margin", "Trips since"].map(field => tab.value(field))
    == [`14' 2"`, `4"`, ""]
}

test "a date in the future is still refused after a reload, and doesn't hold back the load" {
  tab = open_since("2027-01-30")
  tab.type("Trips since", "2027-03-02")
  tab.type("Load height", "14 2")
  tab.reload()
  expect (tab.value("Load height"), tab.value("Trips since")) == (`14' 2"`, "2027-03-02")
  expect tab.is_visible("Choose today or an earlier day.") and tab.count(css(".stop")) == 0
}

test "a load that can't be read doesn't hold back the date" {
  tab = open_since("2027-01-30")
  tab.type("Load height", "tall")
  tab.type("Trips since", "2027-02-01")
  tab.reload()
  expect (tab.value("Load height"), tab.value("Trips since")) == ("", "2027-02-01")
}

test "a year that's only half typed counts as no date, and can be cleared" {
  tab = open_since("0027-01-30")
  expect_every_trip(tab)
  tab.click("Clear the date")
  expect_no_date(tab)
  tab.reload()
  expect_no_date(tab)
  expect tab.value("Load height") == `15' 6"`
}

test "tomorrow's date is allowed once it comes" with Calendar = FakeCalendar {} {
  tab = open_since("2027-03-02")
  sleep_for_days(1)
  expect tab.texts(css(".bounds")) == ["unknown", "unknown", "unknown"]
  tab.reload()
  expect tab.value("Trips since") == "2027-03-02"
}

test "on a phone, the date fits, and one tap clears it" {
  set_time_limit(120s)
  tab = open_since("2027-01-30")
  tab.resize(320, 740)
  expect not tab.overflows_horizontally(css("html"))
  tab.tap("Clear the date")
  expect_no_date(tab)
}
