import test_tabs { css, open_blank_tab, open_tab }
import ./driving { open_notebook }
import ./samples { bridge, notebook_of, route, trip }

with test_tabs

const screens: [Str] = [
  "/", "/trips", "/trips/280", "/obstacles", "/obstacles/2", "/routes", "/settings",
]

test "an unknown address offers a way back" {
  tab = open_tab("/nowhere")
  tab.click("Back to the crib sheet")
  expect tab.address() == "/"
}

test "after one visit, every screen opens without a network" {
  tab = open_tab("/")
  tab.set_network(:offline)
  for address in screens {
    tab.visit(address)
    expect tab.count(css("h1")) == 1 and not tab.title().starts_with("Not found")
  }
}

test "every screen fits a phone" {
  set_time_limit(120s)
  tab = open_tab("/")
  tab.resize(360, 740)
  for address in screens {
    tab.visit(address)
    expect not tab.overflows_horizontally(css("html"))
  }
}

test "all of the title is inside the header, with a touch screen or without" {
  set_time_limit(120s)
  tab = open_blank_tab()
  if each(false, true) { tab.add_touch_screen() }
  tab.visit("/")
  for width in [360, 768, 769, 780, 810, 820, 832, 1024] {
    tab.resize(width, 900)
    (title, header) = (tab.bounding_box(css(".brand")), tab.bounding_box(css(".shell > header")))
    expect header.y <= title.y and title.y + title.height <= header.y + header.height
    expect header.x <= title.x and title.x + title.width <= header.x + header.width
    expect not tab.overflows_horizontally(css(".brand"))
  }
}

test "no screen breaks under random use" {
  set_time_limit(120s)
  for index, address in screens { open_tab(address, browser: "b{index}").run_random_steps(30) }
}

test "a year of daily trips on a long route still gives a crib sheet" {
  set_time_limit(120s)
  ids = List.filled_by(25, index => index + 1)
  trips = List.filled_by(365, number => {
    trip(number, 180 + number % 10, ids.map(id => (id, 2, :pass)))
  })

  book = notebook_of(ids.map(id => bridge(id, 3)), routes: [route(ids)], trips: trips)
  tab = open_notebook(book)
  expect tab.count(css(".order", text: "Take lane 2")) == 25
  tab.type("Trips since", "2026-12-31")
  expect tab.count(css(".lane small", text: "Needs a higher pole")) == 25
  tab.click("Clear the date")
  tab.type("Load height", "15 4")
  expect tab.count(css(".order", text: "Survey first")) == 25
}
