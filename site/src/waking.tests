// A device that sleeps, while its date moves on and the page's timers don't.
import test_tabs { css, open_blank_tab, open_tab, wait }
import ./calendar { Calendar, FakeCalendar, sleep_for_days }
import ./driving { open_notebook, stored_book }
import ./samples { three_bridges }

with test_tabs

test "two seconds after waking, the sheet and a new trip go by the device's date"
    with Calendar = FakeCalendar {} {
  tab = open_notebook(three_bridges(passed: "2026-03-02"))
  expect tab.count(css(".order", text: "Take lane 1")) == 3
  sleep_for_days(3)
  expect tab.count(css(".order", text: "Recheck lane 1")) == 3
  tab.set_printing(true)
  expect tab.has_text(css(".print-only"), "as of Mar 4, 2027")
  tab.set_printing(false)

  for link in ["Trips", "Log a trip"] { tab.click(link) }
  expect tab.value("Date") == "2027-03-04"
  tab.type("Route driven", "Main")
  tab.type("Pole height", "16")
  for control in ["Cleared lane 1 at Ash", "Save trip"] { tab.click(control) }
  expect stored_book(tab).trips.values().map(it => "{it.day}") == ["2026-03-02", "2027-03-04"]
}

type Screen = sheet | trips | obstacles | obstacle | routes | settings

table address_of(screen: Screen) -> Str {
  :sheet     => "/"
  :trips     => "/trips"
  :obstacles => "/obstacles"
  :obstacle  => "/obstacles/1"
  :routes    => "/routes"
  :settings  => "/settings"
}

type AwakeMs = Int where 0 <= it <= 10_000

// A clock that's put right can go back, too.
type DaysAsleep = Int where -400 <= it <= 400

test "two seconds after any sleep, a screen shows what it would if it were opened afresh" (
  screen: Screen,
  awake: AwakeMs,
  days: DaysAsleep,
  was_hidden: Bool,
) with Calendar = FakeCalendar {} {
  tab = open_notebook(three_bridges(passed: "2026-03-02"))
  tab.visit(address_of(screen))
  wait(Duration.from_ms(awake))
  if was_hidden { tab.hide() }
  sleep_for_days(days)
  if was_hidden { tab.show() }
  shown = tab.screen()
  tab.reload()
  expect shown == tab.screen()
}

test "a trip's form that's open keeps its date over a sleep" with Calendar = FakeCalendar {} {
  tab = open_tab("/trips/new")
  if each(false, true) { tab.type("Pole height", "16") }
  sleep_for_days(3)
  expect tab.value("Date") == "2027-03-01"
}

// A test starts at nine in the morning, in UTC.
test "today is the date in the device's own time zone" {
  (zone, date) = each(("Pacific/Honolulu", "2027-02-28"), ("America/Anchorage", "2027-03-01"))
  tab = open_blank_tab()
  tab.set_time_zone(zone)
  tab.visit("/trips/new")
  expect tab.value("Date") == date
}
