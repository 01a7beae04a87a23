// A tab that couldn't save, beside one that could. These go by links, since `visit` reloads.
import clock { FakeRandom }
import json
import test_tabs { BrowserTab, css, open_tab }
import ./driving { choose_file, open_notebook, store_text, stored_book, stored_text, verdict }
import ./notebook { Notebook }
import ./records { Trip }
import ./samples { three_bridges, trip }

with test_tabs

const warning =
  "Another tab has changed the notebook. Download your changes, reload, and merge them."

fn log(tab: BrowserTab, title: Str, pole: Str, mark: Str) {
  for link in ["Trips", "Log a trip"] { tab.click(link) }
  tab.type("Route driven", "Main")
  tab.type("Name of trip", title)
  tab.type("Pole height", pole)
  for control in [mark, "Save trip", "Crib sheet"] { tab.click(control) }
}

fn notices(tab: BrowserTab) -> List<Text> { tab.texts(css(".notice span")) }

fn saved_titles(tab: BrowserTab) -> List<Text> {
  stored_book(tab).trips.values().map(it => it.title).sorted()
}

// Tab A has a trip that it couldn't save, and there's now room for one.
fn after_failed_save() -> (BrowserTab, BrowserTab) {
  (a, b) = (open_notebook(three_bridges()), open_tab("/"))
  a.set_storage_full(true)
  log(a, "Pass", "16", "Cleared lane 1 at Ash")
  a.set_storage_full(false)
  expect a.has_text(css(".notice"), "couldn't save your latest changes")
  expect verdict(a) == "Previously cleared all the way"
  (a, b)
}

test "a tab that couldn't save shows no sheet after another's strike, until it has merged" {
  (a, b) = after_failed_save()
  log(b, "Strike", "15", "Touched lane 1 at Birch")
  expect verdict(a) is none and a.count(css(".stop")) == 0
  for screen in ["Trips", "Obstacles", "Routes", "Settings", "Crib sheet"] {
    a.click(screen)
    expect notices(a) == [warning]
  }

  expect a.has_text(css(".notice small"), "won't carry over age limits, renaming or deleting")
  a.click("Download them")
  a.reload()
  a.visit("/settings")
  choose_file(a, "Merge a backup", a.downloads()[0].body)
  a.click("Merge")
  expect saved_titles(a) == ["Day 364", "Pass", "Strike"]
  for tab in [a, b] {
    tab.click("Crib sheet")
    expect tab.texts(css(".order")) == ["Take lane 1", "Go around", "Take lane 1"]
    expect notices(tab) == []
  }
}

test "a tab that's behind says why it has no sheet, and won't replace the notebook" {
  (a, b) = after_failed_save()
  log(b, "Strike", "15", "Touched lane 1 at Birch")
  saved = stored_text(b)
  expect a.is_visible("There's no crib sheet, since this tab may be missing a strike.")
  for control in ["Settings", each("Start an empty notebook", "Open the example"), "Replace"] {
    a.click(control)
  }

  expect a.is_visible("Nothing was replaced. {warning}")
  expect a.address() == "/settings" and stored_text(a) == saved
}

test "a tab is no longer behind once the other has undone its change" {
  (a, b) = after_failed_save()
  b.click("Settings")
  b.type("Units", "Meters")
  expect notices(a) == [warning]
  b.type("Units", "Feet and inches")
  expect verdict(a) == "Previously cleared all the way"
  log(a, "Second", "16", "Cleared lane 1 at Birch")
  expect notices(a) == [] and saved_titles(a) == ["Day 364", "Pass", "Second"]
}

test "a tab is no longer behind once it has undone its own unsaved change" {
  (a, b) = (open_notebook(three_bridges()), open_tab("/settings"))
  a.click("Settings")
  a.set_storage_full(true)
  a.type("Units", "Meters")
  a.set_storage_full(false)
  log(b, "Strike", "15", "Touched lane 1 at Birch")
  expect notices(a) == [warning]
  a.type("Units", "Feet and inches")
  a.click("Crib sheet")
  expect notices(a) == [] and verdict(a) == "No lane fits at Birch"
}

test "if no other tab has changed the notebook, a tab saves everything once there's room" {
  (a, b) = after_failed_save()
  b.type("Margin", "4")
  b.reload()
  log(a, "Second", "16", "Cleared lane 1 at Birch")
  expect notices(a) == []
  a.reload()
  expect saved_titles(a) == ["Day 364", "Pass", "Second"]
}

fn replace_by_backup(tab: BrowserTab, title: Str) {
  var book = three_bridges()
  book.save_trip(Trip { ..trip(0, 192, [(1, 1, :pass)]), title })
  tab.click("Settings")
  choose_file(tab, "Open a backup", json.encode(book).bytes)
  for control in ["Replace", "Crib sheet"] { tab.click(control) }
}

test "a tab that missed the other's change finds out when it tries to save" {
  (a, _) = after_failed_save()
  theirs = json.encode(three_bridges(passed: "2027-01-01"))
  store_text(a, theirs, is_heard: false)
  if each(false, true) {
    replace_by_backup(a, "Backup")
  } else {
    log(a, "Second", "16", "Cleared lane 1 at Birch")
  }

  expect notices(a) == [warning] and verdict(a) is none
  expect stored_text(a) == theirs
}

type Deed = strike | pass | backup
data Turn { is_first_tab: Bool, deed: Deed, has_room: Bool }
type Turns = List<Turn> where it.size <= 4

// A notebook is the titles of its trips. `unsaved` is a tab's own, while it has one.
data TabModel { unsaved: List<Text>? = none, is_behind: Bool = false }

// Generated random numbers would be the same in both tabs, and so would their trips' ids.
test "whatever two tabs do, a sheet has every saved strike, and neither overwrites the other" (
  turns: Turns,
) with Random = FakeRandom() {
  set_time_limit(120s)
  tabs = [open_notebook(three_bridges()), open_tab("/")]
  var saved: List<Text> = ["Day 364"]
  var models = [TabModel {}, TabModel {}]
  for number, turn in turns {
    (me, other) = if turn.is_first_tab { (0, 1) } else { (1, 0) }
    title = "{turn.deed.name} {number}"
    tabs[me].set_storage_full(not turn.has_room)
    match turn.deed {
      :strike => log(tabs[me], title, "15", "Touched lane 1 at Birch")
      :pass => log(tabs[me], title, "16", "Cleared lane 1 at Ash")
      :backup => replace_by_backup(tabs[me], title)
    }

    tabs[me].set_storage_full(false)
    var titles: List<Text> = ["Day 364"]
    if turn.deed != :backup { titles = models[me].unsaved else saved }
    titles.push(title)
    if models[me].is_behind {
      if turn.deed != :backup { models[me].unsaved = titles }
    } else if turn.has_room {
      saved = titles
      models[me].unsaved = none
      models[other].is_behind = models[other].unsaved is not none
    } else {
      models[me].unsaved = titles
    }

    expect saved_titles(tabs[0]) == saved.sorted()
    for index, model in models {
      has_strike = (model.unsaved else saved).any(it => it.starts_with("strike"))
      birch = if has_strike { "Go around" } else { "Take lane 1" }
      expect tabs[index].texts(css(".stop:nth-child(2) .order"))
        == if model.is_behind { [] } else { [birch] }
      expect notices(tabs[index]).has(warning) == model.is_behind
    }
  }

  for index, model in models {
    titles = model.unsaved else continue
    tabs[index].click("Download them")
    download = tabs[index].downloads().last() else panic("there's no download")
    expect json.decode<Notebook>(download.text()).trips.values().map(it => it.title) == titles
  }
}
