import test_tabs { BrowserTab, css, open_tab }
import ./driving { orders, start_trip }

with test_tabs

// The newest route is first on the screen.
const first_route = ".route:first-child"

fn stops(tab: BrowserTab) -> List<Text> { tab.texts(css("{first_route} .route-stop .titled span")) }

test "a new route is never called clear, until it has obstacles that were" {
  tab = open_tab("/routes")
  tab.type("Name of a new route", "Short cut")
  tab.click("Add route")
  tab.click("Crib sheet")
  tab.type("Route", "Short cut")
  expect tab.has_text(css(".empty"), "no obstacles yet") and tab.count(css(".sign")) == 0

  tab.click("Routes")
  for name in ["quarry", "dock"] {
    tab.type(css("{first_route} [role=combobox]"), name)
    tab.press("enter")
  }

  expect orders(tab) == ["Recheck lane 1", "Take lane 1"]
  expect tab.texts(css(".sign h2")) == ["Recheck 1 place before you go"]
}

test "stops can be reordered, and one that's taken off can be put back in its place" {
  tab = open_tab("/routes")
  tab.focus(css("{first_route} li:first-child button:not(.ghost)"))
  for key in ["space", "down", "space"] { tab.press(key) }
  reordered: List<Text> = [
    "Canal Street arch", "Dock Road signals", "School footbridge", "Substation feeder",
  ]
  expect stops(tab) == reordered
  tab.click("Take Dock Road signals off Port to Millbrook substation")
  expect stops(tab).size == 3
  tab.click("Undo")
  expect stops(tab) == reordered
}

test "a route can be renamed, but not to nothing" {
  tab = open_tab("/routes")
  for name in ["Millbrook", " "] {
    tab.type(css("{first_route} .heading input"), name)
    tab.press("enter")
    expect tab.value("Name of Millbrook") == "Millbrook"
  }
}

test "an obstacle that's met on a trip joins the route, unless the driver says not" {
  tab = open_tab("/")
  for joins in [false, true] {
    start_trip(tab, "15", [])
    tab.type("Add an obstacle", "feeder")
    tab.press("enter")
    tab.click("Touched lane 1 at Substation feeder")
    if not joins { tab.click(css("form > label > input[type=checkbox]")) }
    tab.click("Save trip")
    expect orders(tab)[7..] == if joins { ["Take lane 1", "Go around"] } else { ["Take lane 1"] }
  }
}
