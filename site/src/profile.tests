import test_tabs { css, open_tab }

with test_tabs

// The example's bounds run from 14' 6" to 17', so its scale runs from 14' to 18'.
test "the drawing puts each bound and the load at its height" {
  tab = open_tab("/")
  expect tab.texts(css(".tick")) == [`15' 0"`, `16' 0"`, `17' 0"`]
  margin = tab.attribute(css(".margin"), "style") else ""
  expect margin.contains("bottom: 25%") and margin.contains("top: 62.5%")

  expect tab.attribute(css(".cargo"), "style") == "height: 25%;"

  // Lane 3 of the rail bridge has passed at 14' 6", long ago, and was touched at 15' 3".
  lane = ".span:nth-child(5) .column:nth-child(3)"
  expect tab.attribute(css("{lane} .room.stale"), "style") == "height: 12.5%;"
  expect tab.attribute(css("{lane} .solid"), "style") == "bottom: 31.3%;"

  // Lane 1 of the signals passed at 17' long ago, and at 16' 2" lately.
  first = ".span:nth-child(3) .column:nth-child(1)"
  expect tab.attribute(css("{first} .stale"), "style") == "height: 75%;"
  expect tab.attribute(css("{first} .fresh"), "style") == "height: 54.2%;"

  // Repaving has left lane 1 of Miller's Crossing with no known room.
  expect tab.count(css(".span:nth-child(7) .room")) == 1
  expect tab.texts(css(".lane-number.picked")) == ["1", "2", "1", "2", "1", "1", "1"]
}

test "the slider sets the load's height" {
  tab = open_tab("/")
  tab.type("Try other heights", "176")
  expect tab.value("Load height") == `14' 8"`
  expect tab.texts(css(".need strong")) == [`15' 2"`]
}
