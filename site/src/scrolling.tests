// Scrolling a crib sheet with a finger.
import test_tabs { BrowserTab, css }
import ./driving { open_notebook, verdict }
import ./samples { three_bridges }

with test_tabs

const slider = "Try other heights"

fn open_narrow(has_touch_screen: Bool) -> BrowserTab {
  tab = open_notebook(three_bridges(), has_touch_screen: has_touch_screen)
  tab.resize(390, 844)
  tab.type("Load height", "16 9")
  tab.reload()
  tab
}

// Swipes up by 250 pixels from a point of the target, and says whether the page scrolled.
fn swipe(tab: BrowserTab, target: Str, along: F64) -> Bool {
  box = tab.bounding_box(target)
  (x, y) = (box.width * along, box.height / 2.0)
  tab.finger_down(target, x, y)
  tab.finger_move(target, x, y - 250.0)
  tab.finger_up()
  tab.bounding_box(target).y < box.y
}

fn expect_same_load(tab: BrowserTab) {
  expect tab.value("Load height") == `16' 9"`
  expect verdict(tab) == "Survey 3 places before you go"
}

// A laptop can have a touch screen, though it tells the page that it has a mouse.
test "a swipe from the slider scrolls the page, and leaves the load alone" {
  set_time_limit(120s)
  is_phone = each(true, false)
  tab = open_narrow(is_phone)
  if is_phone and not tab.is_visible(slider) { return }
  expect swipe(tab, slider, each(0.2, 0.5, 0.67))  // The last is its knob.
  expect_same_load(tab)
  tab.reload()
  expect_same_load(tab)
}

test "on a desk, the slider's left arrow takes an inch off the load" {
  tab = open_notebook(three_bridges())
  tab.type("Load height", "16 9")
  tab.press_in(slider, "left")
  expect tab.value("Load height") == `16' 8"`
}

test "after a swipe, the knob is where it was, and a mouse or a key still moves it" {
  set_time_limit(120s)
  tab = open_narrow(false)
  expect swipe(tab, slider, 0.2) and tab.value(slider) == "201"
  tab.scroll_by(css("main"), 0.0, -1000.0)
  is_by_mouse = each(true, false)
  if is_by_mouse { tab.click(slider) } else { tab.press_in(slider, "left") }
  expect tab.value("Load height") == if is_by_mouse { `15' 6"` } else { `16' 8"` }
}

// The controls are found on the page, so this covers one that's added later.
test "no swipe changes the sheet, whichever control it starts on and however it slants" {
  set_time_limit(120s)
  tab = open_narrow(each(true, false))
  (main, before) = (css("main"), tab.screen())
  corner = tab.bounding_box(main)
  for box in tab.bounding_boxes(css("main :is(input, select, button)")) {
    for (along, slant) in [(0.1, 0.0), (0.9, 0.2), (0.1, 1.0)] {
      (x, y) = (box.x - corner.x + box.width * along, box.y - corner.y + box.height / 2.0)
      tab.finger_down(main, x, y)
      tab.finger_move(main, x + slant * (corner.width / 2.0 - x), y - 40.0)
      tab.finger_up()
      tab.scroll_by(main, 0.0, -1000.0)
      expect_same_load(tab)
      expect tab.screen() == before
    }
  }
}
