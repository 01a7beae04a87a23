// What the crib sheet's fields come back with. `type` goes key by key, over what was there.
import test_tabs { BrowserTab, css }
import ./driving { open_saved, three_bridges, verdict }

with test_tabs

fn fields(tab: BrowserTab) -> List<Text> {
  ["Load height", "Margin", "Trips since"].map(field => tab.value(field))
}

fn switch_units(tab: BrowserTab, units: Str) {
  tab.click("Settings")
  tab.type("Units", units)
  tab.click("Crib sheet")
}

test "a refused load comes back empty, beside the margin that was typed after it" {
  tab = open_saved(three_bridges())
  for load in ["16 9", "16.75"] { tab.type("Load height", load) }
  tab.type("Margin", "9")
  for screen in ["Trips", "Crib sheet"] { tab.click(screen) }
  expect fields(tab) == ["", `9"`, ""] and verdict(tab) is none
  tab.reload()
  expect fields(tab) == ["", `9"`, ""] and verdict(tab) is none
  tab.type("Load height", "16 4")
  expect verdict(tab) == "Survey 3 places before you go"
}

test "a refused margin comes back empty, even after a change of units" {
  tab = open_saved(three_bridges())
  tab.type("Load height", "16 9")
  tab.type("Trips since", "2026-12-01")
  tab.type("Margin", each("0.5 ft", "1/2 ft"))
  tab.reload()
  expect fields(tab) == [`16' 9"`, "", "2026-12-01"] and verdict(tab) is none
  for units in ["Meters", "Feet and inches"] {
    switch_units(tab, units)
    expect fields(tab) == [`16' 9"`, "", "2026-12-01"] and verdict(tab) is none
  }

  tab.type("Margin", "3")
  expect verdict(tab) == "Previously cleared all the way"
}
