import test_tabs { css }
import ./player { begin, begin_on_phone, click_map, click_wait, summary, text_of, walk }
import ./sight { expect_panels_apart, is_in_window }

with test_tabs

test "a first find comes home just as README.md says" {
  set_time_limit(120s)
  tab = begin()
  click_map(tab, 8, -2)
  click_map(tab, 0, 0)
  expect summary(tab) == "After 16 hours she'll be in sunlight, with 2 charge."
  click_wait(tab, 6)
  expect text_of(tab, ".leaving") == "She leaves in 6 hours."
  expect summary(tab) == "After 22 hours she'll be in sunlight, with 13 charge."
  walk(tab)
  expect text_of(tab, ".clock, .charge") == "Day 1, hour 22 | Charge 13 / 24"
  expect text_of(tab, ".lead strong") == "1 of 8 safe."
}

test "on a phone, the map and the Walk button fit on the screen together" {
  set_time_limit(120s)
  tab = begin()
  tab.resize(360, 700)
  walk_button = tab.bounding_box("Walk")
  expect not tab.overflows_horizontally(css("html")) and walk_button.y + walk_button.height < 700.0
  expect not tab.bounding_box(css(".suit")).overlaps(tab.bounding_box(css(".tools")))
}

// A wait of 3 hours at Stillwater gives the longest warning.
test "the map keeps its size as the plan changes, with the strip and Walk in sight" {
  set_time_limit(120s)
  (width, height, has_touch) =
    each((360, 700, true), (360, 700, false), (900, 700, false), (1120, 800, false))
  tab = if has_touch { begin_on_phone() } else { begin() }
  tab.resize(width, height)
  map = tab.bounding_box(css("#map"))
  click_map(tab, 8, -2)
  for key in ["w", "w", "w", ".", "w"] {
    tab.press(key)
    expect tab.bounding_box(css("#map")) == map and map.y == 0.0 and map.height > 370.0
    expect not tab.overflows_horizontally(css("html"))
    for target in ["Opening wait", css("#good-waits"), "Walk"] {
      box = tab.bounding_box(target)
      expect box.y > map.height and box.y + box.height < F64(height)
    }
  }
}

test "on a phone, a hint from far down the log brings the map back into sight" {
  set_time_limit(120s)
  tab = begin()
  tab.resize(360, 700)
  tab.click("Hint for The Icebox")
  expect tab.bounding_box(css("#map")).y >= 0.0
}

test "the page survives being used at random" {
  set_time_limit(5m)
  tab = begin()
  tab.run_random_steps(40)
  expect tab.count(css("#map")) == 1
}

test "a toast doesn't cover the dock" {
  set_time_limit(120s)
  tab = begin()
  click_map(tab, 8, -2)
  walk(tab)
  for width in [360, 900, 1280] {
    tab.resize(width, 700)
    expect not tab.bounding_box(css(".toast")).overlaps(tab.bounding_box(css(".dock")))
  }
}

test "on a phone that's held sideways, the map and all of the plan's controls are in sight" {
  set_time_limit(120s)
  (width, height) = each((667, 375), (844, 390), (932, 430))
  tab = begin_on_phone(width: width, height: height)
  map = tab.bounding_box(css("#map"))
  click_map(tab, 8, -2)
  for key in ["w", "w", "w"] { tab.press(key) }
  expect tab.bounding_box(css("#map")) == map and map.height == F64(height)
  for box in tab.bounding_boxes(css("#map, .stage button, .dock button, .dock p")) {
    expect is_in_window(box, width, height)
  }

  expect_panels_apart(tab)
}
