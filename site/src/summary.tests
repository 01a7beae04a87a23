import test_tabs { css, open_tab }
import ./driving { open_notebook, verdict }
import ./samples { ash, cedar, on, three_bridges, trip }

with test_tabs

test "the sign counts what's cleared, and says how tall a load could be" {
  tab = open_tab("/")
  expect tab.texts(css(".need strong")) == [`15' 6"`]
  expect tab.texts(css(".sign h2")) == ["Survey 2 places before you go"]
  expect tab.texts(css(".sign p")) == [
    `7 of 8 obstacles previously cleared, with 1 conflict on record. With this margin, past passes cover loads up to 14' 8", set by Miller's Crossing.`,
  ]

  for (height, headline) in [
    ("14 8", "Previously cleared all the way"),
    ("14 9", "Survey 2 places before you go"),
    ("16 6", "No lane fits at 3 places"),
  ] {
    tab.type("Load height", height)
    expect tab.texts(css(".sign h2")) == [headline]
  }
}

test "the survey list gives the pole's height, and a reason for each lane" {
  tab = open_tab("/")
  expect tab.texts(css(".survey p")) == [`Set the pole to 15' 6" or higher.`]
  expect tab.texts(css(".needed li")) == [
    "5. Miller's Crossing Lane 1: Repaved since Lane 2: Needs a higher pole",
    "7. Quarry conveyor Lane 1: Pass has gone stale Lane 2: Needs a higher pole",
  ]
  expect tab.texts(css(".optional li")) == ["4. Exit 14 sign Lane 1: Pass has gone stale"]
}

test "two blocked places are named, and so is one that has no pass that counts" {
  var book = three_bridges()
  book.save_trip(trip(on("2027-02-19"), 186, [(ash, 1, :strike), (cedar, 1, :strike)]))
  tab = open_notebook(book)
  expect verdict(tab) == "No lane fits at Ash and Cedar"
  expect tab.texts(css(".sign p")) == [
    "1 of 3 obstacles previously cleared, with 2 conflicts on record. Ash has no pass that counts, for any load.",
  ]
  expect tab.texts(css(".order")) == ["Go around", "Take lane 1", "Go around"]
}
