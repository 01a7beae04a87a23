import test_tabs { css, open_tab, role }
import ./driving { open_notebook, orders }
import ./samples { three_bridges }

with test_tabs

test "an obstacle shows each lane's bounds, and what each note counts for" {
  tab = open_tab("/")
  tab.click("Miller's Crossing")
  expect tab.texts(css(".figure")) == [`at most 17' 0"`, `at least 15' 2"`]
  expect tab.texts(css("tbody tr")) == [
    `Feb 11, 2027 Cleared 2 15' 2" Fresh Control house to Windy Ridge`,
    "Feb 11, 2027 Repaved All Control house to Windy Ridge",
    `Oct 2, 2026 Cleared 1 16' 2" Canceled by repaving Nacelle to Windy Ridge`,
    `May 25, 2026 Cleared 2 15' 3" Canceled by repaving Boiler to the feed mill`,
    `Jan 15, 2026 Cleared 1 15' 9" Canceled by repaving Tower base to Windy Ridge`,
    `Nov 16, 2025 Touched 1 17' 0" Upper limit Survey for the tower sections`,
    `Sep 7, 2025 Cleared 2 14' 6" Canceled by repaving Crane house to Windy Ridge`,
  ]
}

// The scale runs from 14' to 18'. Lane 1 was touched at 17', passed twice, and was then repaved.
test "a lane's history draws the bounds as they stood after each trip" {
  tab = open_tab("/obstacles/5")
  steps = [2, 3, 4, 5].map(place => ".lane-card:first-child .step:nth-child({place})")
  expect steps.map(step => tab.count(css("{step} .room"))) == [0, 1, 1, 0]
  expect tab.attribute(css("{steps[0]} .dot[data-kind=strike]"), "style") == "bottom: 75%;"
  expect tab.attribute(css("{steps[1]} .room"), "style") == "height: 43.8%;"
  expect tab.attribute(css("{steps[2]} .room"), "style") == "height: 54.2%;"
  expect tab.count(css("{steps[3]} .repaved")) == 1
}

test "a repaving can be logged with no pole, and leaves the conflict on show" {
  tab = open_tab("/obstacles/6")
  expect tab.count(css(".conflict:not(.settled)")) == 1
  tab.click("Log a finding here")
  tab.click("Newly repaved at Feed mill wires")
  tab.click("Save trip")
  expect orders(tab)[5] == "Survey first"
  expect tab.count(css(".conflict.settled")) == 1
}

test "a finding is logged for that obstacle alone, and needs no name or pole" {
  tab = open_notebook(three_bridges())
  for link in ["Birch", "Log a finding here"] { tab.click(link) }
  expect tab.value("Name of trip") == "Visit to Birch"
  expect tab.texts(css(".visit h3")) == ["Birch"]
  tab.type("Name of trip", "")
  tab.click("Add measurements at Birch")
  tab.type("Measured in lane 1 at Birch", "17 2")
  tab.click("Save trip")
  expect tab.texts(css("tbody tr:first-child td"))[..3] == ["Trip", "Mar 1, 2027", "No pole"]
  tab.click("Crib sheet")
  expect tab.texts(css(".bounds"))[1] == `17' 2"`
}

test "an obstacle can gain a lane, but can't lose one that has notes" {
  tab = open_tab("/obstacles/2")
  tab.click("Edit")
  tab.type("Lanes", "2")
  tab.click("Save obstacle")
  expect tab.has_text(role(:alert), "A lane that has notes can't be removed.")
  tab.type("Lanes", "4")
  tab.click("Save obstacle")
  expect tab.texts(css(".figure")) == [`15' 3" to 16' 5"`, `16' 5" to 17' 0"`, `14' 10"`, "unknown"]
}

test "a lane whose best pass is old is drawn as stale above its fresh one" {
  tab = open_tab("/obstacles/8")
  expect tab.texts(css(".lane-card .tag")) == ["Partly stale"]
  expect tab.attribute(css(".now .stale"), "style") == "height: 75%;"
  expect tab.attribute(css(".now .fresh"), "style") == "height: 54.2%;"
}
