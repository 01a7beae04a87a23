import test_tabs { BrowserTab, css, open_tab, role }
import ./driving { log_trip, open_notebook, orders, start_trip, stored_book }
import ./heights { Units, foot, meter }
import ./samples { one_bridge, trip }

with test_tabs

test "surveying the listed places clears the route" {
  tab = open_tab("/")
  tab.click("Log a trip on this route")
  tab.type("Pole height", "15 6")
  tab.click("Cleared lane 2 at Miller's Crossing")
  tab.click("Cleared lane 1 at Quarry conveyor")
  tab.click("Save trip")
  expect tab.texts(css("tbody tr:first-child td"))
    == ["Port to Windy Ridge", "Mar 1, 2027", `15' 6"`, "2", "0", "0", "0"]
  expect orders(tab)[4..7] == ["Take lane 2", "Take lane 1", "Take lane 1"]
  expect tab.texts(css(".sign h2")) == ["Previously cleared all the way"]
}

test "a strike under an earlier pass is announced, and takes the lane away" {
  tab = open_tab("/")
  log_trip(tab, "15 6", ["Touched lane 1 at Ridge Road power line"])
  expect tab.has_text(css(".toast"), "conflicts with other notes at Ridge Road power line,")
  expect orders(tab)[7] == "Go around"
  expect tab.texts(css(".sign h2")) == ["No lane fits at Ridge Road power line"]
  expect tab.texts(css(".stop:last-child .conflict")) == [
    `Conflict in lane 1: cleared at 17' 0" on Nov 16, 2025, but touched at 15' 6" on Mar 1, 2027. The lower figure governs.`,
  ]
  expect tab.count(css(".conflict")) == 2
}

test "repaving cancels earlier passes in every lane, but not the same trip's" {
  tab = open_tab("/")
  log_trip(tab, "15 6", [
    "Newly repaved at Dock Road signals",
    "Cleared lane 2 at Dock Road signals",
  ])
  expect orders(tab)[0] == "Take lane 2"
  expect tab.texts(css(".stop:first-child .lane small"))
    == ["Repaved since", `Cleared at 15' 6", today`]
}

test "a pass that's logged late, from before a repaving, doesn't count" {
  tab = open_tab("/")
  start_trip(tab, "16", ["Cleared lane 1 at Miller's Crossing"])
  tab.type("Date", "2027-02-11")
  tab.click("Save trip")
  expect tab.has_text(css(".toast"), "Its passes at Miller's Crossing don't count")
  expect orders(tab)[4] == "Survey first"
}

test "a mark can be changed or taken back, and mistakes keep the form" {
  tab = open_tab("/")
  mark = "Cleared lane 1 at Exit 14 sign"
  log_trip(tab, "", [mark, mark])
  expect tab.has_text(role(:alert), "Mark at least one lane")
  tab.click(mark)
  expect not tab.is_visible(role(:alert))
  tab.click("Touched lane 1 at Exit 14 sign")
  tab.click("Save trip")
  expect tab.has_text(role(:alert), "Give the pole's height")
  tab.type("Pole height", "18")
  tab.type("Date", "2027-03-02")
  tab.click("Save trip")
  expect tab.has_text(role(:alert), "in the future")
  tab.type("Date", "2027-03-01")
  tab.double_click("Save trip")
  expect tab.count(css("tbody tr")) == 8
  expect tab.texts(css("tbody tr:first-child td"))[2..] == [`18' 0"`, "0", "1", "0", "0"]
}

test "correcting a trip replaces its notes" {
  tab = open_tab("/trips")
  tab.click("Control house to Windy Ridge")
  expect tab.value("Pole height") == `15' 2"`
  tab.click("Newly repaved at Miller's Crossing")
  tab.click("Add measurements at Exit 14 sign")
  tab.type("Measured in lane 2 at Exit 14 sign", "15 5")
  tab.click("Save trip")
  expect tab.count(css("tbody tr")) == 7
  expect orders(tab)[3..5] == ["Recheck lane 1", "Take lane 1"]
}

test "adding a remark keeps a conflict between two notes of that trip" {
  book =
    one_bridge([trip(400, 186, [(1, 1, :pass)]), trip(401, 190, [(1, 1, :pass), (1, 1, :strike)])])
  tab = open_notebook(book)
  expect orders(tab) == ["Recheck lane 1"]
  tab.visit("/trips/401")
  expect tab.texts(css(".entry > span, .entry [aria-pressed=true]"))
    == ["Lane 1", "Cleared", "Lane 1", "Touched"]
  tab.type("Remarks", "Windy")
  tab.click("Save trip")
  expect orders(tab) == ["Recheck lane 1"] and tab.count(css(".conflict")) == 1
}

test "leaving a half-written trip asks first" {
  tab = open_tab("/trips/new")
  tab.type("Route driven", "Port to Millbrook substation")
  tab.click("Touched lane 1 at School footbridge")
  tab.click("Cancel")
  tab.click("Keep writing")
  expect tab.attribute("Touched lane 1 at School footbridge", "aria-pressed") == "true"
  tab.click("Cancel")
  tab.click("Discard")
  expect tab.count(css("tbody tr")) == 7
}

test "a half-written trip outlasts a reload, until it's saved or discarded" {
  mark = "Touched lane 1 at Ridge Road power line"
  tab = open_tab("/")
  start_trip(tab, "15 6", [mark])
  tab.reload()
  expect (tab.value("Pole height"), tab.attribute(mark, "aria-pressed")) == ("15 6", some("true"))
  expect tab.has_text(css("form > [role=status]"), "hasn't been saved")
  for ending in each(["Save trip"][..], ["Cancel", "Discard"][..]) { tab.click(ending) }
  tab.visit("/trips/new?route=1")
  expect tab.value("Pole height") == "" and not tab.is_visible(css("form > [role=status]"))
}

// Uses every control of the form, and gives what the notebook then shows.
fn write_up(tab: BrowserTab, after_each_step: fn()) -> List<Text> {
  for (field, text) in [
    ("Route driven", "Port to Millbrook substation"),
    ("Date", "2027-02-20"),
    ("Pole height", "15 7"),
    ("Name of trip", "Night run"),
    ("Remarks", "Windy"),
  ] {
    tab.type(field, text)
    after_each_step()
  }

  tab.type("Add an obstacle", "quarry")
  tab.press("enter")
  for control in [
    "Touched lane 1 at Quarry conveyor",
    css("form > label > input[type=checkbox]"),
    "Cleared lane 2 at School footbridge",
    "Newly repaved at Substation feeder",
  ] {
    after_each_step()
    tab.click(control)
  }

  tab.click("Add measurements at Dock Road signals")
  tab.type("Measured in lane 1 at Dock Road signals", "16 1")
  after_each_step()
  tab.click("Save trip")
  ["/trips", "/obstacles", "/routes"].map(address => {
    tab.visit(address)
    tab.screen()
  })
}

test "a reload at any point changes nothing that a form saves" {
  set_time_limit(120s)
  address = each("/trips/new", "/trips/new?obstacle=3", "/trips/62")
  (steady, reloaded) = (open_tab(address), open_tab(address, browser: "phone"))
  expected = write_up(steady, () => {})
  expect expected[0].contains("Night run")
  expect write_up(reloaded, () => reloaded.reload()) == expected
}

test "two tabs that each have a trip open both get theirs saved" {
  (first, second) = (open_tab("/"), open_tab("/"))
  start_trip(first, "15 6", ["Cleared lane 2 at Miller's Crossing"])
  start_trip(second, "15 6", ["Touched lane 1 at Ridge Road power line"])
  first.click("Save trip")
  second.click("Save trip")
  expect orders(first)[4..] == ["Take lane 2", "Take lane 1", "Recheck lane 1", "Go around"]
}

test "a correction doesn't overwrite one that another tab has made meanwhile" {
  (first, second) = (open_tab("/trips/18"), open_tab("/trips/18"))
  first.click("Touched lane 1 at Ridge Road power line")
  second.type("Remarks", "Windy")
  first.click("Save trip")
  second.click("Save trip")
  expect second.has_text(role(:alert), "changed in another tab")
  expect orders(first)[7] == "Go around"
}

test "a pole of 12 feet doesn't become 12 meters when another tab changes the units" {
  (writer, other) = (open_tab("/"), open_tab("/settings"))
  start_trip(writer, "12", ["Cleared lane 2 at Miller's Crossing"])
  other.type("Units", "Meters")
  writer.click("Save trip")
  expect orders(writer)[4] == "Survey first"
}

test "every height in a form is saved in the units that the form asked for" {
  (asked, size, later) = each((Units.feet, foot, Units.meters), (:meters, meter, :feet))
  figure = each(5, 12)  // These are the least and the most that are a height in both.
  (writer, other) = (open_tab("/"), open_tab("/settings"))
  other.type("Units", asked.label)
  start_trip(writer, "{figure}", [
    "Touched lane 1 at Exit 14 sign",
    "Add measurements at Exit 14 sign",
  ])
  writer.type("Measured in lane 2 at Exit 14 sign", "{figure}")
  other.type("Units", later.label)
  expect writer.is_visible("Read as {asked.show(figure * size)}")
  writer.click("Save trip")
  saved = stored_book(writer).trips.values().last() else panic("it has trips")
  expect saved.readings.map(it => Int(it.height)) == [figure * size, figure * size]
}
