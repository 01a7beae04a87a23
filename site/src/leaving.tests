// Leaving a screen with the cursor still in a field that has no Save button.
import test_tabs { BrowserTab, css, open_tab, wait }
import ./driving { open_notebook, stored_book }
import ./samples { three_bridges }

with test_tabs

const bridge_days = "Days until a bridge or gantry goes stale"

fn start_typing(screen: Str, field: Str, text: Str) -> BrowserTab {
  tab = open_notebook(three_bridges())
  tab.click(screen)
  tab.type(field, text)
  tab
}

// The page takes a moment over it, and a test's clock only moves while the test waits.
fn go_back(tab: BrowserTab) {
  tab.back()
  wait(50ms)
}

test "an age limit outlasts Back and a reload" {
  tab = start_typing("Settings", bridge_days, "30")
  if each(false, true) { tab.reload() }
  go_back(tab)
  expect tab.count(css(".order", text: "Recheck lane 1")) == 3
}

test "a route's new name outlasts Back" {
  tab = start_typing("Routes", "Name of Main", "North")
  go_back(tab)
  expect tab.texts(css(".load-form option")) == ["North"]
}

test "a refused limit leaves the old one, and not a part of what was typed" {
  tab = start_typing("Settings", bridge_days, "9999")
  match each("tab", "back", "reload") {
    "tab" => tab.press("tab")
    "back" => go_back(tab)
    else => tab.reload()
  }

  tab.click("Settings")
  expect tab.value(bridge_days) == "365"
}

table Field | screen: Str | label: Str                               | before: Str {
  bridge    | "Settings"  | bridge_days                              | "365"
  wire      | "Settings"  | "Days until a wire or signal goes stale" | "180"
  name      | "Routes"    | "Name of Main"                           | "Main"
}

// A phone may kill a tab that's out of sight, and tell it nothing.
type Exit = enter | tab_key | link | back | forward | reload | address | close | hide

fn leave(tab: BrowserTab, exit: Exit) {
  match exit {
    :enter => tab.press("enter")
    :tab_key => tab.press("tab")
    :link => tab.click("Trips")
    :back => tab.back()
    :forward => tab.forward()
    :reload => tab.reload()
    :address => tab.visit("/trips")
    :close => tab.close()
    :hide => tab.hide()
  }
}

fn saved_values(tab: BrowserTab) -> List<Text> {
  book = stored_book(tab)
  ["{book.settings.rigid_days}", "{book.settings.sagging_days}", book.routes.values()[0].name]
}

test "however a screen is left, all of a valid entry is saved, and none of a refused one" {
  set_time_limit(120s)
  (field, exit) = (each(Field.all), each(Exit.all))
  (typed, is_valid) = if field == :name {
    each(("North", true), (" ", false))
  } else {
    each(("30", true), ("9999", false), ("30 days", false))
  }

  (tab, witness) = (open_notebook(three_bridges()), open_tab("/"))
  for screen in [field.screen, "Obstacles"] { tab.click(screen) }
  go_back(tab)
  tab.type(field.label, typed)
  expect saved_values(witness) == ["365", "180", "Main"]
  leave(tab, exit)
  wait(50ms)
  if exit is :link | :back | :forward { expect tab.texts(css("h1")) != [field.screen] }
  expect saved_values(witness)
    == Field.all.map(it => Text(if it == field and is_valid { typed } else { it.before }))
}

test "an entry that can't be saved isn't lost without a warning" {
  field = each(Field.all)
  tab = start_typing(field.screen, field.label, "30")
  tab.set_storage_full(true)
  if each(false, true) {
    go_back(tab)
    expect tab.has_text(css(".notice"), "couldn't save your latest changes")
  } else {
    tab.reload()
    expect tab.browser_messages() == ["Leave site?"]
  }
}

test "the browser doesn't ask about an entry that was saved" {
  field = each(Field.all)
  tab = start_typing(field.screen, field.label, "30")
  tab.reload()
  expect tab.browser_messages() == [] and saved_values(tab).has("30")
}
