// What the crib sheet's fields come back with. `type` goes key by key, over what was there.
import test_tabs { BrowserTab, css, open_tab }
import ./driving { open_notebook, verdict }
import ./notebook { Notebook }
import ./records { Route, RouteId }
import ./samples { ash, route, three_bridges }

with test_tabs

fn fields(tab: BrowserTab) -> List<Text> {
  ["Load height", "Margin", "Trips since"].map(field => tab.value(field))
}

fn switch_units(tab: BrowserTab, units: Str) {
  tab.click("Settings")
  tab.type("Units", units)
  tab.click("Crib sheet")
}

test "a refused load comes back empty, beside the margin that was typed after it" {
  tab = open_notebook(three_bridges())
  for load in ["16 9", "16.75"] { tab.type("Load height", load) }
  tab.type("Margin", "9")
  for screen in ["Trips", "Crib sheet"] { tab.click(screen) }
  expect fields(tab) == ["", `9"`, ""] and verdict(tab) is none
  tab.reload()
  expect fields(tab) == ["", `9"`, ""] and verdict(tab) is none
  tab.type("Load height", "16 4")
  expect verdict(tab) == "Survey 3 places before you go"
}

test "a refused margin comes back empty, even after a change of units" {
  tab = open_notebook(three_bridges())
  tab.type("Load height", "16 9")
  tab.type("Trips since", "2026-12-01")
  tab.type("Margin", each("0.5 ft", "1/2 ft"))
  tab.reload()
  expect fields(tab) == [`16' 9"`, "", "2026-12-01"] and verdict(tab) is none
  for units in ["Meters", "Feet and inches"] {
    switch_units(tab, units)
    expect fields(tab) == [`16' 9"`, "", "2026-12-01"] and verdict(tab) is none
  }

  tab.type("Margin", "3")
  expect verdict(tab) == "Previously cleared all the way"
}

// A second route passes under Ash alone.
fn with_spur() -> Notebook {
  var book = three_bridges()
  book.save_route(Route { ..route([ash]), id: RouteId(2), name: "Spur" })
  book
}

test "once the chosen route is deleted, the sheet is the first route's, for the same load" {
  tab = open_notebook(with_spur())
  tab.type("Route", "Spur")
  tab.type("Load height", "16 9")
  expect verdict(tab) == "Survey 1 place before you go"
  for control in ["Routes", "Delete Spur", "Delete", "Crib sheet"] { tab.click(control) }
  expect (tab.value("Route"), tab.value("Load height")) == ("1", `16' 9"`)
  expect verdict(tab) == "Survey 3 places before you go"
}

test "the fields are read from what earlier versions of the page have stored" {
  figures = `"route":2,"height":51054,"margin":1016,"since":"2026-12-01"`
  (flags, load, margin) = each(
    ("", `16' 9"`, `4"`),
    (`,"is_height_blank":true,"is_margin_blank":false`, "", `4"`),
    (`,"is_height_blank":false,"is_margin_blank":true`, `16' 9"`, ""),
  )

  tab = open_notebook(with_spur())
  tab.click("Trips")
  tab.store(:local, "plan", "\{{figures}{flags}}")
  tab.visit("/")
  expect fields(tab) == [load, margin, "2026-12-01"] and tab.value("Route") == "2"
}

fn room_for(height: Height?, margin: Margin?) -> Int {
  json.encode(Remembered.of(none, height, margin, none)).size
}

test "a refusal needs no more storage than the figure before it" (height: Height, margin: Margin) {
  expect room_for(none, margin) <= room_for(height, margin)
  expect room_for(height, none) <= room_for(height, margin)
}

// What's typed, and what should come back. Most of the refused ones begin like a good one.
table TypedLoad | typed: Str | kept: Str {
  whole         | "16"       | `16' 0"`
  with_inches   | "16 9"     | `16' 9"`
  metric        | "4.7 m"    | "4.70 m"
  decimal       | "16.75"    | ""
  spare_inches  | "15 12"    | ""
  too_high      | "160"      | ""
  blank         | ""         | ""
}

table TypedMargin | typed: Str | kept: Str {
  zero            | "0"        | `0"`
  inches          | "9"        | `9"`
  decimal         | "0.5 ft"   | ""
  fraction        | "1/2 ft"   | ""
  too_wide        | "120"      | ""
  blank           | ""         | ""
}

type Entry = load(TypedLoad) | margin(TypedMargin) | spur | date
type Absence = other_screen | reload | new_tab | units_elsewhere

type Visit { entries: List<Entry>, then: Absence } where entries.size <= 4
type Visits = List<Visit> where it.size <= 3

test "each field comes back as it was left, or empty if it was refused" (visits: Visits) {
  set_time_limit(120s)
  var tab = open_notebook(with_spur())
  var load = `15' 0"`, margin = `6"`, since = "", stops = 3
  for visit in visits {
    for entry in visit.entries {
      match entry {
        :load(it) => {
          tab.type("Load height", it.typed)
          load = it.kept
        }
        :margin(it) => {
          tab.type("Margin", it.typed)
          margin = it.kept
        }
        :spur => {
          tab.type("Route", "Spur")
          stops = 1
        }
        :date => {
          since = "2026-12-01"
          tab.type("Trips since", since)
        }
      }
    }

    match visit.then {
      :other_screen => for screen in ["Trips", "Crib sheet"] { tab.click(screen) }
      :reload => tab.reload()
      :new_tab => {
        tab.close()
        tab = open_tab("/")
      }
      :units_elsewhere => {
        other = open_tab("/settings")
        for units in ["Meters", "Feet and inches"] { other.type("Units", units) }
        other.close()
      }
    }

    expect fields(tab) == [load, margin, since]
    expect tab.value("Route") == if stops == 1 { "2" } else { "1" }
    expect tab.count(css(".stop")) == if load == "" or margin == "" { 0 } else { stops }
  }
}
