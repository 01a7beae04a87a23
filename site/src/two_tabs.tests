// A tab that couldn't save, beside one that could. These go by links, since `visit` reloads.
import json
import test_tabs { BrowserTab, css, open_tab, role }
import ./driving { open_saved, orders, three_bridges, verdict }
import ./swapping { offer_text, stored_book }

with test_tabs

const warning =
  "Another tab has changed the notebook. Download your changes, reload, and merge them."

fn log(tab: BrowserTab, title: Str, pole: Str, mark: Str) {
  for link in ["Trips", "Log a trip"] { tab.click(link) }
  tab.type("Route driven", "Main")
  tab.type("Name of trip", title)
  tab.type("Pole height", pole)
  for control in [mark, "Save trip", "Crib sheet"] { tab.click(control) }
}

fn notices(tab: BrowserTab) -> List<Text> { tab.texts(css(".notice span")) }

fn saved_titles(tab: BrowserTab) -> List<Text> {
  stored_book(tab).trips.values().map(it => it.title).sorted()
}

// Tab A has a trip that it couldn't save, and there's now room for one.
fn after_failed_save() -> (BrowserTab, BrowserTab) {
  (a, b) = (open_saved(three_bridges()), open_tab("/"))
  a.set_storage_full(true)
  log(a, "Pass", "16", "Cleared lane 1 at Ash")
  a.set_storage_full(false)
  expect a.has_text(css(".notice"), "couldn't save your latest changes")
  expect verdict(a) == "Previously cleared all the way"
  (a, b)
}

test "a tab that couldn't save shows no sheet after another's strike, until it has merged" {
  (a, b) = after_failed_save()
  log(b, "Strike", "15", "Touched lane 1 at Birch")
  expect verdict(a) is none and a.count(css(".stop")) == 0
  for screen in ["Trips", "Obstacles", "Routes", "Settings", "Crib sheet"] {
    a.click(screen)
    expect notices(a) == [warning]
  }

  a.click("Download them")
  a.reload()
  offer_text(a, a.downloads()[0].body)
  a.click("Merge")
  expect saved_titles(a) == ["Day 364", "Pass", "Strike"]
  for tab in [a, b] {
    tab.click("Crib sheet")
    expect tab.texts(css(".order")) == ["Take lane 1", "Go around", "Take lane 1"]
    expect notices(tab) == []
  }
}

test "if no other tab has changed the notebook, a tab saves everything once there's room" {
  (a, b) = after_failed_save()
  b.type("Margin", "4")
  b.reload()
  log(a, "Second", "16", "Cleared lane 1 at Birch")
  expect notices(a) == []
  a.reload()
  expect saved_titles(a) == ["Day 364", "Pass", "Second"]
}
