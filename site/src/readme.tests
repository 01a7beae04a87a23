// The example in README.md, step by step.
import test_tabs { css, open_tab }
import ./driving { verdict }

test "README.md's example goes from an empty notebook to a sheet" with test_tabs {
  tab = open_tab("/")
  for control in ["Start my own notebook", "Replace", "Add a route"] { tab.click(control) }
  tab.type("Name of a new route", "Main")
  tab.click("Add route")
  for name in ["Ash", "Birch"] {
    tab.type("Add an obstacle", name)
    tab.press("enter")
    tab.click("Save obstacle")
  }

  for link in ["Crib sheet", "Log a trip on this route"] { tab.click(link) }
  tab.type("Pole height", "16")
  for mark in ["Cleared lane 1 at Ash", "Touched lane 1 at Birch", "Cleared lane 2 at Birch"] {
    tab.click(mark)
  }

  for control in ["Save trip", "Crib sheet"] { tab.click(control) }
  tab.type("Load height", "15 6")
  tab.type("Margin", "6")
  expect verdict(tab) == "Previously cleared all the way"
  expect tab.texts(css(".stop h3, .order, .lane strong")) == [
    "Ash", "Take lane 1", "Previously cleared", "Not proven",
    "Birch", "Take lane 2", "Too low", "Previously cleared",
  ]

  tab.type("Load height", "15 7")
  expect verdict(tab) == "Survey 2 places before you go"
  expect tab.texts(css(".survey p")) == [`Set the pole to 16' 1" or higher.`]
}
