import test_tabs { BrowserTab, css, open_tab, role }
import ./calendar { Calendar, FakeCalendar, sleep_for_days }
import ./driving { store_book, stored_book, stored_text }

with test_tabs, Calendar = FakeCalendar {}

// Another tab takes these steps while this one is frozen in the background.
fn miss_change(tab: BrowserTab, address: Str, steps: fn(BrowserTab)) {
  other = open_tab(address, browser: "other")
  steps(other)
  store_book(tab, stored_book(other), is_heard: false)
}

test "renaming an obstacle doesn't undo another tab's change to it" {
  (first, second) = (open_tab("/obstacles/3"), open_tab("/obstacles/3"))
  for tab in [first, second] { tab.click("Edit") }
  first.type("Kind of obstacle", "Wire")
  second.type("Name", "Union crossing")
  for tab in [first, second] { tab.click("Save obstacle") }
  expect first.texts(css("hgroup p")) == ["Wire · Hwy 9 north, mile 6.8"]
  expect second.has_text(role(:alert), "changed in another tab")
}

test "a tab that missed a change doesn't take a stop off a route" {
  (name, picker) =
    (css(".route:first-child .heading input"), css(".route:first-child [role=combobox]"))
  tab = open_tab("/routes")
  miss_change(tab, "/routes", other => {
    other.type(picker, "quarry")
    other.press("enter")
  })

  tab.type(name, "Millbrook")
  tab.press("enter")
  expect tab.texts(css(".route:first-child .titled span")).last() == "Quarry conveyor"
  expect tab.has_text(css(".toast"), "changed in another tab")
  tab.type(name, "Millbrook")
  tab.press("enter")
  expect tab.is_visible("Take Quarry conveyor off Millbrook")
}

test "a tab that missed a change doesn't erase a strike" {
  tab = open_tab("/trips/18")
  miss_change(tab, "/trips/18", other => {
    other.click("Touched lane 1 at Ridge Road power line")
    other.click("Save trip")
  })

  before = stored_text(tab)
  tab.type("Remarks", "Windy")
  tab.click("Save trip")
  expect stored_text(tab) == before
  expect tab.has_text(role(:alert), "changed in another tab")
}

test "a tab that missed a change doesn't put an age limit back" {
  limit = "Days until a wire or signal goes stale"
  tab = open_tab("/settings")
  miss_change(tab, "/settings", other => {
    other.type(limit, "30")
    other.press("enter")
  })

  tab.type("Units", "Meters")
  expect (tab.value("Units"), tab.value(limit)) == ("meters", "30")
}

test "in the untouched example, a correction that's left open over midnight is saved" {
  tab = open_tab("/trips")
  tab.click("Control house to Windy Ridge")
  tab.type("Remarks", "Windy")
  sleep_for_days(1)
  tab.click("Save trip")
  expect tab.texts(role(:alert)) == []
  expect tab.texts(css("tbody tr:first-child small")) == ["Windy"]
}

type Interruption = midnight | reload | new_obstacle | new_setting

fn interrupt(tab: BrowserTab, interruption: Interruption) {
  address = tab.address()
  match interruption {
    :midnight => sleep_for_days(1)
    :reload => tab.reload()
    :new_obstacle => {
      tab.type("Add an obstacle", "Banner")
      tab.press("enter")
      if tab.is_visible("Save obstacle") { tab.click("Save obstacle") }
    }
    :new_setting => {
      tab.visit("/settings")
      tab.type("Units", "Meters")
      tab.visit(address)
    }
  }
}

test "with one tab open, nothing gets a correction refused or moves its date" {
  set_time_limit(120s)
  tab = open_tab("/trips/18")
  if each(false, true) { interrupt(tab, :midnight) }
  date = tab.value("Date")
  tab.type("Remarks", "Windy")
  for _ in 0..2 { interrupt(tab, each(Interruption.all)) }
  tab.click("Save trip")
  expect tab.texts(role(:alert)) == []
  trip = stored_book(tab).trips.get(TripId(18)) else panic("it's still there")
  expect (trip.remarks, "{trip.day}") == ("Windy", date)
}

test "the untouched example counts back from today again on the next visit" {
  tab = open_tab("/trips/18")
  tab.type("Remarks", "Windy")
  sleep_for_days(1)
  for control in ["Cancel", "Discard"] { tab.click(control) }
  tab.visit("/trips/18")
  expect tab.value("Date") == "2027-02-12" and stored_text(tab) is none
}
