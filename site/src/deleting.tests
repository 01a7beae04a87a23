import test_tabs { css, open_tab, role }
import ./driving { orders, start_trip }

with test_tabs

test "deleting a trip warns of its strikes, and then takes its notes away" {
  tab = open_tab("/trips/18")
  tab.click("Delete trip")
  expect tab.has_text(css("dialog"), "a lane may look clearer than it is")
  tab.press("escape")
  tab.click("Delete trip")
  tab.click("Delete")
  expect tab.count(css("tbody tr")) == 6
  expect orders(tab)[4] == "Take lane 1" and tab.count(css(".conflict")) == 0
}

test "deleting an obstacle takes it off its routes, and deleting a route keeps the obstacles" {
  tab = open_tab("/obstacles/2")
  tab.click("Delete obstacle")
  tab.click("Delete")
  expect orders(tab).size == 7
  tab.click("Routes")
  tab.click("Delete Port to Windy Ridge")
  tab.click("Delete")
  expect orders(tab).size == 3
  tab.click("Obstacles")
  expect tab.count(css("tbody tr")) == 9
}

test "a trip that names an obstacle which another tab deleted can be mended and saved" {
  (writer, deleter) = (open_tab("/"), open_tab("/obstacles/2"))
  gone = "Cleared lane 1 at Canal Street arch"
  start_trip(writer, "16", [gone, "Cleared lane 1 at Quarry conveyor"])
  deleter.click("Delete obstacle")
  deleter.click("Delete")
  writer.click("Save trip")
  expect writer.has_text(role(:alert), "has since been removed")
  writer.click(gone)
  writer.click("Save trip")
  expect writer.count(css("tbody tr")) == 8
}
