// Trips that are dated after today, which in a page test is March 1, 2027.
import clock { FakeClock }
import test_tabs { css, wait }
import ./driving { open_needing_15_9, orders, store_book }
import ./model { World, page_day }
import ./samples { day, named_trip, on, one_bridge, trip }

with test_tabs

test "a trip from the future is named on every screen and on paper, until it's corrected" {
  repaving = trip(on("2027-03-01"), 192, [], repaved: [1])
  early = named_trip("Early run", "2027-03-10", 192, [(1, 1, :pass)])
  tab = open_needing_15_9(one_bridge([early, repaving]))
  named = "“Early run” is dated Mar 10, 2027"
  for address in [
    "/trips", "/trips/new", "/trips/424", "/obstacles", "/obstacles/1", "/routes", "/settings",
    "/nowhere", "/",
  ] {
    tab.visit(address)
    expect tab.has_text(css(".notice"), named)
  }

  tab.set_printing(true)
  expect tab.screen().contains(named)
  expect tab.texts(css(".order")) == ["Recheck lane 1"]
  expect tab.texts(css(".needed small")) == ["Lane 1: Pass is dated in the future"]
  tab.set_printing(false)

  tab.click(css(".notice a"))
  tab.type("Date", "2027-02-28")
  tab.click("Save trip")
  expect tab.count(css(".notice")) == 0
  expect orders(tab) == ["Survey first"]
}

test "the notice names the latest trip from the future, and counts the others" {
  todays = named_trip("First", "2027-03-01", 192, [(1, 1, :pass)])
  tab = open_needing_15_9(one_bridge([todays]))
  expect tab.count(css(".notice")) == 0
  later = [
    named_trip("Last", "2027-03-10", 192, [(1, 1, :pass)]),
    named_trip("Second", "2027-03-02", 192, [(1, 1, :pass)]),
  ]
  store_book(tab, one_bridge([todays] + later))
  expect tab.texts(css(".notice span")) == [
    "“Last” is dated Mar 10, 2027, which is in the future. Correct it, or check this device's date. 1 other trip is dated in the future too.",
  ]
}

test "there's a notice just while a trip of any kind is dated after today" (world: World) {
  book = world.notebook()
  ahead = book.trips.values().filter(it => it.day > day(page_day))
  tab = open_needing_15_9(book)
  expect tab.count(css(".notice")) == min(ahead.size, 1)
  if ahead.is_empty() { return }

  link = tab.attribute(css(".notice a"), "href")
  named = ahead.first_where(it => link == "/trips/{Int(it.id)}") else panic("it's another trip")
  expect tab.has_text(css(".notice"), "“{named.title}” is dated Mar 2, 2027")
  expect tab.has_text(css(".notice"), ". {ahead.size - 1} other trip") == (ahead.size > 1)
}

// A test usually starts at nine in the morning.
fn minute_to_midnight() -> FakeClock { FakeClock { ms: FakeClock().ms + (15h - 1m).ms() } }

test "the notice lasts until the trip's date comes round, in a tab that's left open"
    with Clock = minute_to_midnight() {
  tab = open_needing_15_9(one_bridge([named_trip("Early run", "2027-03-02", 192, [(1, 1, :pass)])]))
  wait(58s)
  expect tab.has_text(css(".notice"), "“Early run” is dated Mar 2, 2027")
  wait(4s)
  expect tab.count(css(".notice")) == 0
}

test "the notice's link opens its own trip, even from another trip's form" {
  tab = open_needing_15_9(one_bridge([
    named_trip("Early run", "2027-03-10", 192, [(1, 1, :pass)]),
    named_trip("Other", "2027-02-01", 192, [(1, 1, :pass)]),
  ]))
  tab.click("Trips")
  tab.click("Other")
  tab.click(css(".notice a"))
  expect (tab.value("Name of trip"), tab.value("Date")) == ("Early run", "2027-03-10")
}
