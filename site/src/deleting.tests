import test_tabs { css, open_tab, role }
import ./driving { open_notebook, orders, question, start_trip }
import ./evidence { Kind }
import ./samples { one_bridge, trip }

with test_tabs

test "deleting a trip warns of its strikes, and then takes its notes away" {
  tab = open_tab("/trips/18")
  tab.click("Delete trip")
  expect tab.has_text(css("dialog"), "a lane may look clearer than it is")
  tab.press("escape")
  tab.click("Delete trip")
  tab.click("Delete")
  expect tab.count(css("tbody tr")) == 6
  expect orders(tab)[4] == "Take lane 1" and tab.count(css(".conflict")) == 0
}

test "deleting a trip warns just if it has a strike, a measurement or a repaving" {
  var kinds = List<Kind>()
  for kind in Kind.all {
    if each(false, true) { kinds.push(kind) }
  }

  repaved: List<Int> = if each(false, true) { [1] } else { [] }
  tab = open_notebook(one_bridge([
    trip(400, 192, kinds.map(kind => (1, 1, kind)), repaved: repaved),
  ]))
  tab.visit("/trips/400")
  tab.click("Delete trip")
  loss = if kinds.has(:strike) or kinds.has(:measurement) or repaved.has(1) {
    "Its strikes, measurements and repavings go too, so a lane may look clearer than it is."
  } else {
    "Its passes will no longer count."
  }

  expect question(tab) == ["Delete Day 400?", loss]
}

// Five of the example's trips cleared a lane of this bridge.
test "deleting an obstacle names it, and says truly that its notes go too" {
  cleared = css("tbody td:nth-child(4)")
  tab = open_tab("/trips")
  expect tab.texts(cleared) == ["8", "4", "8", "5", "7", "4", "8"]
  tab.visit("/obstacles/3")
  tab.click("Delete obstacle")
  expect question(tab)
    == ["Delete Union rail bridge?", "Its notes go too, and no crib sheet will warn of it again."]
  tab.click("Delete")
  tab.click("Trips")
  expect tab.texts(cleared) == ["7", "4", "7", "4", "6", "4", "7"]
}

test "deleting an obstacle takes it off its routes, and deleting a route keeps the obstacles" {
  tab = open_tab("/obstacles/2")
  tab.click("Delete obstacle")
  tab.click("Delete")
  expect orders(tab).size == 7
  tab.click("Routes")
  tab.click("Delete Port to Windy Ridge")
  expect question(tab) == ["Delete Port to Windy Ridge?", "Its obstacles and their notes are kept."]
  tab.click("Delete")
  expect orders(tab).size == 3
  tab.click("Obstacles")
  expect tab.count(css("tbody tr")) == 9
}

test "a trip that names an obstacle which another tab deleted can be mended and saved" {
  (writer, deleter) = (open_tab("/"), open_tab("/obstacles/2"))
  gone = "Cleared lane 1 at Canal Street arch"
  start_trip(writer, "16", [gone, "Cleared lane 1 at Quarry conveyor"])
  deleter.click("Delete obstacle")
  deleter.click("Delete")
  writer.click("Save trip")
  expect writer.has_text(role(:alert), "has since been removed")
  writer.click(gone)
  writer.click("Save trip")
  expect writer.count(css("tbody tr")) == 8
}
