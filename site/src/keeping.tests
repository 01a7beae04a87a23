import test_tabs { BrowserTab, css, open_tab, role }
import ./driving { choose_file, log_trip, open_notebook, orders, question, store_text, stored_text }
import ./records { Settings }
import ./samples { ash, day, on, one_bridge, three_bridges, trip }

with test_tabs

fn open_backup(tab: BrowserTab, bytes: [u8]) {
  tab.visit("/settings")
  choose_file(tab, "Open a backup", bytes)
}

test "a backup carries the notebook to another browser" {
  (office, cab) = (open_tab("/"), open_tab("/", browser: "phone"))
  log_trip(office, "15", ["Touched lane 1 at Ridge Road power line"])
  office.click("Settings")
  office.click("Download a backup")
  open_backup(cab, office.downloads()[0].body)
  expect cab.has_text(css("dialog"), "which has 8 trips and 10 obstacles?")
  cab.click("Replace")
  expect orders(cab)[7] == "Go around"
}

test "starting an empty notebook counts what the example has" {
  tab = open_tab("/settings")
  tab.click("Start an empty notebook")
  expect question(tab) == [
    "Start an empty notebook?",
    "It replaces the one that's here, which has 7 trips and 10 obstacles.",
  ]
}

test "an empty notebook keeps the settings, and nothing else" {
  var book = three_bridges()
  book.settings = Settings { units: :meters, rigid_days: 30 }
  tab = open_notebook(book)
  for control in ["Settings", "Start an empty notebook", "Replace"] { tab.click(control) }
  expect tab.texts(css("h1")) == ["Three steps to your first crib sheet"]
  tab.click("Settings")
  expect tab.value("Units") == "meters"
  expect tab.value("Days until a bridge or gantry goes stale") == "30"
  tab.visit("/trips/{on("2026-12-31")}")
  expect tab.is_visible("This trip isn't in the notebook.")
  tab.visit("/obstacles/{ash}")
  expect tab.is_visible("This obstacle isn't in the notebook.")
}

test "every way to replace a notebook counts the one that will be lost" {
  tab = open_notebook(one_bridge([1, 2].map(on_day => trip(on_day, 192, [(1, 1, :pass)]))))
  tab.click("Settings")
  match each("Start an empty notebook", "Open the example", "Open a backup") {
    "Open a backup" => open_backup(tab, json.encode(example_notebook(day(0))).bytes)
    button => tab.click(button)
  }

  expect question(tab)[1] == "It replaces the one that's here, which has 2 trips and 1 obstacle."
}

test "a file that's damaged or from the future changes nothing" {
  tab = open_tab("/")
  before = orders(tab)
  future = json.encode(example_notebook(day(900)))
  for (text, complaint) in [
    (future[..200], "isn't a notebook backup"),
    (future[..], "in the future"),
  ] {
    open_backup(tab, text.bytes)
    expect tab.has_text(css(".toast"), complaint)
    expect orders(tab) == before
  }
}

test "a trip that the browser couldn't keep isn't called saved" {
  tab = open_tab("/")
  log_trip(tab, "15", ["Cleared lane 1 at Quarry conveyor"])
  expect tab.is_visible("Trip saved.")
  tab.set_storage_full(true)
  log_trip(tab, "15", ["Cleared lane 1 at Quarry conveyor"])
  expect not tab.is_visible("Trip saved.")
  expect tab.has_text(role(:alert), "couldn't save your latest changes")
}

test "a saved notebook that can't be read is offered for download" {
  tab = open_tab("/")
  store_text(tab, "garbled")
  tab.reload()
  tab.click("Download it")
  expect tab.downloads()[0].body == "garbled".bytes
}

type Change = units | trip | fresh_start | backup

test "a saved notebook that can't be read can still be downloaded after any change" {
  offer = "Download the unreadable notebook"
  tab = open_tab("/settings")
  expect not tab.is_visible(offer)
  store_text(tab, "garbled")
  tab.reload()
  change = each(Change.all)
  match change {
    :units => tab.type("Units", "Meters")
    :trip => log_trip(tab, "15", ["Cleared lane 1 at Quarry conveyor"])
    :fresh_start => tab.click("Start an empty notebook")
    :backup => open_backup(tab, json.encode(Notebook()).bytes)
  }

  if change is :fresh_start | :backup { tab.click("Replace") }
  expect stored_text(tab) != "garbled"
  tab.click("Settings")
  if each(false, true) { tab.reload() }
  tab.click(offer)
  expect tab.downloads()[0].body == "garbled".bytes
}

test "a trip that was begun in the example doesn't follow into one's own notebook" {
  tab = open_tab("/trips/new")
  tab.type("Route driven", "Port to Windy Ridge")
  tab.click("Start my own notebook")
  tab.click("Replace")
  tab.visit("/trips/new")
  expect tab.count(css(".visit")) == 0
}
