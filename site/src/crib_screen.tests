// The example's answers were worked out by hand from the trips in example.stet.
import test_tabs { BrowserTab, css, open_tab }
import ./driving { open_notebook, verdict }
import ./model { Tile, World }
import ./samples { one_bridge, three_bridges, trip }
import ./words

with test_tabs

test "the example's crib sheet calls each obstacle in driving order" {
  tab = open_tab("/")
  expect tab.texts(css(".stop h3")) == [
    "Dock Road signals", "Canal Street arch", "Union rail bridge", "Exit 14 sign",
    "Miller's Crossing", "Feed mill wires", "Quarry conveyor", "Ridge Road power line",
  ]
  expect tab.texts(css(".order")) == [
    "Take lane 1", "Take lane 2", "Take lane 1", "Take lane 2",
    "Survey first", "Take lane 1", "Recheck lane 1", "Take lane 1",
  ]
}

test "each lane shows its bounds, its call and the note behind it" {
  tab = open_tab("/")
  expect tab.texts(css(".stop:nth-child(2) .lane")) == [
    `Lane 1 15' 3" to 16' 5" Not proven Needs a higher pole`,
    `Lane 2 16' 5" to 17' 0" Previously cleared Cleared at 16' 5", 2 months ago`,
    `Lane 3 14' 10" Too low Measured at 14' 10", 9 months ago`,
  ]
  expect tab.texts(css(".stop:nth-child(5) .lane small"))
    == ["Repaved since", "Needs a higher pole"]
}

test "a conflict is shown whatever the load" {
  tab = open_tab("/")
  for height in ["12", "15", "19"] {
    tab.type("Load height", height)
    [shown] = tab.texts(css(".conflict")) else panic("there's one conflict")
    expect shown.starts_with(`Conflict in lane 2: cleared at 16' 2" on `)
    expect shown.contains(`, but touched at 15' 2" on `)
  }
}

test "a conflict that's open names a pass from after the repaving" {
  book = one_bridge([
    trip(0, 204, [(1, 1, :pass)]),
    trip(1, 192, [(1, 1, :pass)], repaved: [1]),
    trip(2, 190, [(1, 1, :strike)]),
  ])
  tab = open_notebook(book)
  expect tab.texts(css(".conflict")) == [
    `Conflict in lane 1: cleared at 16' 0" on Jan 2, 2026, but touched at 15' 10" on Jan 3, 2026. The lower figure governs.`,
  ]
}

test "the margin counts, to the inch" {
  tab = open_tab("/")
  tab.type("Route", "Port to Millbrook substation")
  tab.type("Load height", "16")
  tab.type("Margin", "5")
  expect tab.texts(css(".order")) == ["Take lane 2", "Take lane 2", "Take lane 1", "Take lane 1"]
  tab.type("Margin", "6")
  expect tab.texts(css(".order"))
    == ["Recheck lane 1", "Survey first", "Survey first", "Survey first"]
  expect tab.texts(css(".stop:nth-child(3) .lane strong")) == ["Not proven", "Measured only"]
}

test "a height or margin that can't be read takes the sheet away, and comes back empty" {
  tab = open_tab("/")
  tab.type("Route", "Port to Millbrook substation")
  tab.type("Load height", "14 2")
  for (field, wrong, right) in [("Margin", "", "4"), ("Load height", "15.6", "14 2")] {
    tab.type(field, wrong)
    expect tab.count(css(".stop")) == 0
    tab.type(field, right)
  }

  tab.type("Load height", "tall")
  tab.reload()
  expect (tab.value("Load height"), tab.value("Margin")) == ("", `4"`)
  expect tab.count(css(".stop")) == 0
  tab.type("Load height", "14 2")
  expect tab.count(css(".stop")) == 4
}

// The hint under a field, and whether the field is marked invalid.
fn feedback(tab: BrowserTab, field: Str) -> (Text, Bool) {
  hint = tab.texts(css("[aria-label='{field}'] + small"))[0]
  (hint, tab.attribute(field, "aria-invalid") == "true")
}

test "a blank margin is marked invalid, but a load only once it's refused" {
  tab = open_notebook(three_bridges())
  for field in ["Load height", "Margin"] { tab.type(field, "") }
  expect feedback(tab, "Load height") == (`Write it like 15' 6" or 15 6`, false)
  expect feedback(tab, "Margin") == (`Write it like 6"`, true)
  expect tab.texts(css(".load-form .danger")) == [`Write it like 6"`]

  tab.type("Load height", "15.6")
  tab.type("Margin", "1'")
  expect feedback(tab, "Load height") == (`Write it like 15' 6" or 15 6`, true)
  expect feedback(tab, "Margin") == (`Read as 12"`, false)
  expect tab.texts(css(".load-form .danger")) == [`Write it like 15' 6" or 15 6`]
}

test "with no load, the slider starts from 15 feet" {
  tab = open_notebook(three_bridges())
  for load in ["16 9", ""] { tab.type("Load height", load) }
  tab.press_in("Try other heights", "right")
  expect tab.value("Load height") == `15' 1"`
  expect verdict(tab) == "Previously cleared all the way"
}

test "in meters, a load that's typed as 5 10 isn't taken for five feet ten" {
  tab = open_tab("/settings")
  tab.type("Units", "Meters")
  tab.click("Crib sheet")
  tab.type("Load height", "5 10")
  expect tab.texts(css(".sign h2")) == []
  tab.type("Load height", "5.10")
  expect tab.texts(css(".need strong")) == ["5.26 m"]
}

test "the outlined lane is the one to take, and the printout names the load" {
  tab = open_tab("/")
  expect tab.texts(css(".lane.picked .lane-head > :first-child"))
    == ["Lane 1", "Lane 2", "Lane 1", "Lane 2", "Lane 1", "Lane 1", "Lane 1"]
  expect not tab.is_visible(css(".print-only"))
  tab.set_printing(true)
  expect tab.texts(css(".print-only"))
    == [`Port to Windy Ridge · load 15' 0" · margin 6" · as of Mar 1, 2027`]
}

fn feet(inches: Int) -> Text { "{inches / 12}' {inches % 12}\"" }

fn bounds_of(tile: Tile) -> Text {
  match (tile.floor.map(feet), tile.ceiling.map(feet)) {
    (some(low), some(high)) => if low == high { low } else { "{low} to {high}" }
    (some(low), none) => "at least {low}"
    (none, some(high)) => "at most {high}"
    (none, none) => "unknown"
  }
}

test "the sheet, the obstacle's page and the list show what a plain model does" (world: World) {
  tiles = [world.tile(1), world.tile(2)]
  tab = open_notebook(world.notebook())
  expect tab.texts(css(".order")) == [words.order(world.order())]
  expect tab.texts(css(".lane strong")) == tiles.map(tile => Text(tile.status.label))

  for (address, bounds) in [("/", ".bounds"), ("/obstacles/1", ".figure")] {
    if tab.address() != address { tab.visit(address) }
    expect tab.texts(css(bounds)) == tiles.map(bounds_of)
    var shown = tab.texts(css(".conflict"))
    for index, tile in tiles {
      for clash in tile.clashes {
        text = shown.remove(0)
        expect text.starts_with("Conflict in lane {index + 1}: ")
        expect text.split_text(" at ").list()[1..].map(part => Text(part.cut_text(" on ").0))
          == [feet(clash.quoted), feet(clash.lower)]
        expect text.contains("repaved since") == clash.is_settled
      }
    }

    expect shown.is_empty()
  }

  expect tab.texts(css(".lane-card .tag")) == [1, 2].map(lane => Text(world.condition(lane).label))
  tab.click("Obstacles")
  expect tab.texts(css("tbody .tag")) == [world.most_pressing().label]
}
