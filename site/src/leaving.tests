// Leaving a screen with the cursor still in a field that has no Save button.
import test_tabs { BrowserTab, css, open_tab }
import ./driving { open_saved, orders, three_bridges }
import ./swapping { stored_book }

with test_tabs

const bridge_days = "Days until a bridge or gantry goes stale"

fn start_typing(screen: Str, field: Str, text: Str) -> BrowserTab {
  tab = open_saved(three_bridges())
  tab.click(screen)
  tab.type(field, text)
  tab
}

test "an age limit outlasts Back and a reload" {
  tab = start_typing("Settings", bridge_days, "30")
  if each(false, true) { tab.reload() }
  tab.back()
  expect tab.count(css(".order", text: "Recheck lane 1")) == 3
}

test "a route's new name outlasts Back" {
  tab = start_typing("Routes", "Name of Main", "North")
  tab.back()
  expect tab.texts(css(".load-form option")) == ["North"]
}

test "a refused limit leaves the old one, and not a part of what was typed" {
  tab = start_typing("Settings", bridge_days, "9999")
  match each("tab", "back", "reload") {
    "tab" => tab.press("tab")
    "back" => tab.back()
    else => tab.reload()
  }

  tab.click("Settings")
  expect tab.value(bridge_days) == "365"
}
