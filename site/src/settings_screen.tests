import test_tabs { css, open_tab }
import ./calendar { Calendar, FakeCalendar, sleep_for_days }
import ./driving { log_trip, orders }

with test_tabs

test "changing units changes no call, and the pole that's asked for is enough" {
  tab = open_tab("/")
  before = orders(tab)
  tab.click("Settings")
  tab.type("Units", "Meters")
  expect orders(tab) == before
  expect tab.texts(css(".stop:nth-child(2) .bounds"))
    == ["4.64 m to 5.00 m", "5.00 m to 5.18 m", "4.52 m"]
  expect tab.texts(css(".survey p")) == ["Set the pole to 4.73 m or higher."]
  log_trip(tab, "4.72", ["Cleared lane 1 at Miller's Crossing"])
  expect orders(tab)[4] == "Survey first"
  log_trip(tab, "4.73", ["Cleared lane 1 at Miller's Crossing"])
  expect orders(tab)[4] == "Take lane 1"
}

// The last high pass under the wires is 150 days old, and so is the one at the rail bridge.
test "wires go stale by their own limit, even in a tab that's left open"
    with Calendar = FakeCalendar {} {
  tab = open_tab("/settings")
  tab.type("Days until a wire or signal goes stale", "150")
  tab.press("enter")
  expect orders(tab)[5] == "Take lane 1"
  sleep_for_days(1)
  expect tab.texts(css(".order"))[2..6]
    == ["Take lane 1", "Take lane 2", "Survey first", "Recheck lane 1"]
}

test "a new notebook goes from nothing to a cleared route" {
  tab = open_tab("/")
  tab.click("Start my own notebook")
  tab.click("Replace")
  expect not tab.is_visible("Start my own notebook")
  tab.click("Add a route")
  tab.type("Name of a new route", "Depot run")
  tab.click("Add route")
  tab.type("Add an obstacle", "Old viaduct")
  tab.press("enter")
  tab.click("Save obstacle")
  expect orders(tab) == ["Survey first"]
  expect tab.has_text(css(".sign"), "Old viaduct has no pass that counts")
  tab.click("Log a trip on this route")
  tab.type("Pole height", "15 6")
  tab.click("Cleared lane 2 at Old viaduct")
  tab.click("Save trip")
  expect orders(tab) == ["Take lane 2"]
}
