import test_tabs { BrowserTab, wait }
import ../player {
  begin, click_map, click_pixel, color, leg_sizes, outcome, settle, summary, text_of,
}

with test_tabs

test "the first find can be reached with the keys alone" {
  set_time_limit(120s)
  tab = begin()
  for key in ["right", "right", "e", "right", "right", "right", "e", "right", "w", "backspace"] {
    tab.press(key)
  }

  expect summary(tab) == "After 8 hours she'll be in lasting shadow, with 10 charge."
  tab.press(",")
  expect text_of(tab, ".caption") == "In 7 hours: lasting shadow, 13 charge"
  tab.press("g")
  wait(2s)
  expect text_of(tab, ".carried small") == "In her bag"
}

test "the arrows belong to the slider or the tabs while those have the focus" {
  set_time_limit(120s)
  tab = begin()
  tab.press_in("Finds", "right")
  tab.press_in("Hours ahead", "right")
  tab.press("right")
  expect tab.value("Hours ahead") == "2" and tab.is_disabled("Walk")
  tab.press("w")
  expect summary(tab) == "After 2 hours she'll be in sunlight, with 24 charge."
}

test "an Escape that's held as it closes a dialog doesn't go on to clear the plan" {
  set_time_limit(120s)
  tab = begin()
  click_map(tab, 8, -2)
  tab.click("How to play")
  tab.key_down("escape")
  wait(500ms)
  tab.key_repeat("escape")
  tab.key_up("escape")
  expect not tab.is_visible("Step outside")
  expect summary(tab) == "After 8 hours she'll be in lasting shadow, with 10 charge."
}

fn start_afresh(tab: BrowserTab) {
  tab.press("escape")
  tab.reload()
}

// What the page shows once a key has been held for this many repeats, with a step already planned.
fn screen_after(tab: BrowserTab, key: Str, repeats: Int) -> Text {
  tab.press("right")
  tab.key_down(key)
  for _ in 0..repeats { tab.key_repeat(key) }
  tab.key_up(key)
  tab.screen()
}

test "a held key repeats only if it adds up, so a switch is thrown just once" {
  set_time_limit(5m)
  tab = begin()
  tab.press("right")
  for (key, adds_up) in [("g", false), ("p", false), ("m", false), ("w", true), (".", true)] {
    start_afresh(tab)
    once = screen_after(tab, key, 0)
    start_afresh(tab)
    expect (screen_after(tab, key, 1) != once) == adds_up
  }
}

test "Shift and an arrow pan the map by five miles at the first zoom, and plan nothing" {
  set_time_limit(120s)
  tab = begin()
  for (key, east, south) in [("right", 5, 0), ("down", 0, 5), ("left", -5, 0), ("up", 0, -5)] {
    before = color(tab, east - 10, south - 7)
    expect color(tab, -10, -7) != before
    tab.press("shift+{key}")
    settle()
    expect color(tab, -10, -7) == before
  }

  expect tab.is_disabled("Walk")
}

test "F brings her back to the middle of the map" {
  set_time_limit(120s)
  tab = begin()
  tab.click("Show The Icebox")
  tab.press("f")
  click_pixel(tab, 112.0, -28.0)
  expect summary(tab) == "After 8 hours she'll be in lasting shadow, with 10 charge."
}

test "the step at the hour shown can be dragged by keys, as one change, or put back by Escape" {
  set_time_limit(120s)
  tab = begin()
  click_map(tab, 17, 17)
  for (last_key, legs) in [("escape", [17]), ("d", [17, 8])] {
    tab.type("Hours ahead", "8")
    tab.press("d")
    for key in ["c", "right", "right", "right", "right", "right", "right", "right", "right"] {
      tab.press(key)
    }

    expect outcome(tab) == "25 hours, 15 charge" and text_of(tab, ".footnote").contains("D drops")
    tab.press(last_key)
    expect leg_sizes(tab) == legs and not text_of(tab, ".footnote").contains("D drops")
  }

  expect outcome(tab) == "25 hours, 15 charge" and tab.value("Hours ahead") == "25"
  tab.press("backspace")
  expect leg_sizes(tab) == [17]
}

test "there's nothing to pick up in a plan with no step, so the arrows go on planning" {
  set_time_limit(120s)
  tab = begin()
  for key in ["d", "w", "d", "right"] { tab.press(key) }
  expect leg_sizes(tab) == [1, 1]
}
