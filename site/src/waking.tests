// A device that sleeps, while its date moves on and the page's timers don't.
import test_tabs { css }
import ./calendar { Calendar, FakeCalendar, sleep_for_days }
import ./driving { open_saved, three_bridges }
import ./swapping { stored_book }

with test_tabs

test "two seconds after waking, the sheet and a new trip go by the device's date"
    with Calendar = FakeCalendar {} {
  tab = open_saved(three_bridges(passed: "2026-03-02"))
  expect tab.count(css(".order", text: "Take lane 1")) == 3
  sleep_for_days(3)
  expect tab.count(css(".order", text: "Recheck lane 1")) == 3
  tab.set_printing(true)
  expect tab.has_text(css(".print-only"), "as of Mar 4, 2027")
  tab.set_printing(false)

  for link in ["Trips", "Log a trip"] { tab.click(link) }
  expect tab.value("Date") == "2027-03-04"
  tab.type("Route driven", "Main")
  tab.type("Pole height", "16")
  for control in ["Cleared lane 1 at Ash", "Save trip"] { tab.click(control) }
  expect stored_book(tab).trips.values().map(it => "{it.day}") == ["2026-03-02", "2027-03-04"]
}
