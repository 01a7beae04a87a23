import test_tabs { css, open_tab, role }

with test_tabs

test "the obstacles whose evidence needs attention come first" {
  tab = open_tab("/obstacles")
  expect tab.texts(css("tbody tr:first-child td")) == [
    "Feed mill wires Route 52 east, mile 9.4",
    "Wire",
    `at least 16' 2" 14' 6" to 15' 2"`,
    "Conflict",
    "Feb 11, 2027",
  ]
  expect tab.texts(css("tbody .tag")) == [
    "Conflict", "Repaved since", "Stale", "Stale", "Stale", "Partly stale", "Partly stale",
    "Fresh", "Fresh", "Fresh",
  ]
}

test "a new obstacle needs a name, and starts with nothing known" {
  tab = open_tab("/obstacles")
  tab.click("Add an obstacle")
  tab.click("Save obstacle")
  expect tab.has_text(role(:alert), "Give the obstacle a name.")
  tab.type("Name", " Cattle pass ")
  tab.type("Lanes", "3")
  tab.click("Save obstacle")
  tab.type(css("input[type=search]"), "cattle")
  expect tab.texts(css("tbody td"))
    == ["Cattle pass", "Bridge", "unknown unknown unknown", "No pass", "Never"]
}

test "an obstacle can be found or added in the middle of writing up a trip" {
  tab = open_tab("/trips/new")
  tab.type("Pole height", "16")
  tab.type("Add an obstacle", "4th st")
  tab.press("enter")
  tab.click("Cleared lane 2 at School footbridge")
  tab.type("Add an obstacle", "Banner")
  tab.press("enter")
  tab.click("Save obstacle")
  expect tab.address() == "/trips/new"
  tab.click("Touched lane 1 at Banner")
  tab.click("Save trip")
  expect tab.texts(css("tbody tr:first-child td"))[2..5] == [`16' 0"`, "1", "1"]
}
