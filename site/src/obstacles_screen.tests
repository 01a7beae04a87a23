import test_tabs { css, open_tab, role }
import ./driving { open_needing_15_9 }
import ./evidence { Kind }
import ./records { Lane, Trip }
import ./samples { bridge, notebook_of, on, one_bridge, route, trip }

with test_tabs

test "the obstacles whose evidence needs attention come first" {
  tab = open_tab("/obstacles")
  expect tab.texts(css("tbody tr:first-child td")) == [
    "Feed mill wires Route 52 east, mile 9.4",
    "Wire",
    `at least 16' 2" 14' 6" to 15' 2"`,
    "Conflict",
    "Feb 11, 2027",
  ]
  expect tab.texts(css("tbody .tag")) == [
    "Conflict", "Repaved since", "Stale", "Stale", "Stale", "Partly stale", "Partly stale",
    "No pass", "No pass", "Fresh",
  ]
}

test "the list puts all six conditions in order" {
  book = notebook_of([1, 2, 3, 4, 5, 6].map(id => bridge(id, 1)), routes: [route([1])], trips: [
    trip(0, 192, [3, 4, 5, 6].map(id => (id, 1, :pass))),
    trip(400, 180, [(1, 1, :pass), (3, 1, :pass), (6, 1, :strike)], repaved: [5]),
  ])
  tab = open_needing_15_9(book)
  tab.click("Obstacles")
  expect tab.texts(css("tbody .tag"))
    == ["Conflict", "Repaved since", "Stale", "Partly stale", "No pass", "Fresh"]
}

fn noted(kind: Kind, height: Int, date: Str) -> Trip { trip(on(date), height, [(1, 1, kind)]) }

// What one bridge is called in the list, and then in each lane of its own page.
data Called { list: Text, lanes: List<Text>, bounds: List<Text>, order: Text }

fn called(trips: [Trip], lanes: Lane = 1) -> Called {
  tab = open_needing_15_9(one_bridge(trips, lanes: lanes))
  order = tab.texts(css(".order"))[0]
  tab.click("Obstacles")
  list = tab.texts(css("tbody .tag"))[0]
  tab.click("Bridge 1")
  Called {
    list,
    lanes: tab.texts(css(".lane-card .tag")),
    bounds: tab.texts(css(".figure")),
    order,
  }
}

test "a fresh measurement doesn't freshen an old pass, or stand in for one" {
  (old_day, new_day) = ("2025-06-01", "2027-02-20")
  expect called([noted(:pass, 192, old_day), noted(:measurement, 196, new_day)])
    == Called { list: "Stale", lanes: ["Stale"], bounds: [`16' 4"`], order: "Recheck lane 1" }
  expect called([noted(:pass, 192, new_day), noted(:measurement, 196, old_day)])
    == Called { list: "Fresh", lanes: ["Fresh"], bounds: [`16' 4"`], order: "Take lane 1" }
  expect called([noted(:measurement, 196, new_day)])
    == Called { list: "No pass", lanes: ["No pass"], bounds: [`16' 4"`], order: "Survey first" }
}

test "a repaved lane that has only been measured since waits for a pass" {
  trips: List<Trip> = [
    noted(:pass, 192, "2027-01-10"),
    trip(on("2027-02-01"), 192, [], repaved: [1]),
    noted(:measurement, 193, "2027-02-20"),
  ]
  before = called(trips)
  expect (before.list, before.order) == ("Repaved since", "Survey first")
  after = called(trips + [noted(:pass, 180, "2027-02-25")])
  expect (after.list, after.order) == ("Fresh", "Survey first")
}

test "a lane with no pass doesn't hide one that's partly stale" {
  old_pass = noted(:pass, 192, "2025-06-01")
  lower = called([old_pass, noted(:pass, 180, "2027-02-20")], lanes: 2)
  expect lower.lanes == ["Partly stale", "No pass"] and lower.list == "Partly stale"
  level = called([old_pass, noted(:pass, 192, "2027-02-20")], lanes: 2)
  expect level.lanes == ["Fresh", "No pass"] and level.list == "No pass"
}

test "a new obstacle needs a name, and starts with nothing known" {
  tab = open_tab("/obstacles")
  tab.click("Add an obstacle")
  tab.click("Save obstacle")
  expect tab.has_text(role(:alert), "Give the obstacle a name.")
  tab.type("Name", " Cattle pass ")
  tab.type("Lanes", "3")
  tab.click("Save obstacle")
  tab.type(css("input[type=search]"), "cattle")
  expect tab.texts(css("tbody td"))
    == ["Cattle pass", "Bridge", "unknown unknown unknown", "No pass", "Never"]
}

test "an obstacle can be found or added in the middle of writing up a trip" {
  tab = open_tab("/trips/new")
  tab.type("Pole height", "16")
  tab.type("Add an obstacle", "4th st")
  tab.press("enter")
  tab.click("Cleared lane 2 at School footbridge")
  tab.type("Add an obstacle", "Banner")
  tab.press("enter")
  tab.click("Save obstacle")
  expect tab.address() == "/trips/new"
  tab.click("Touched lane 1 at Banner")
  tab.click("Save trip")
  expect tab.texts(css("tbody tr:first-child td"))[2..5] == [`16' 0"`, "1", "1"]
}
