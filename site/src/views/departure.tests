import test_tabs { BrowserTab, css, wait }
import ../player {
  begin, begin_on_phone, click_map, click_wait, good_waits, hints_saved, leg_sizes, no_plan,
  outcome, plan_round_trip, point_at_wait, round_trip, suit, summary, text_of, undo_all, wait_cell,
  walk, way_there,
}

with test_tabs

const strip = "Opening wait"

fn is_marked(tab: BrowserTab, hours: Int, mark: Str) -> Bool {
  tab.count(css(".waits .{mark}:nth-child({hours + 1})")) == 1
}

test "any wait can be chosen, each is one change, and the good ones stay the same" {
  set_time_limit(120s)
  tab = begin()
  plan_round_trip(tab)
  for (hours, expected) in [
    (0, "16 hours, 2 charge"),
    (6, "22 hours, 13 charge"),
    (2, "Her suit would be empty after 17 hours."),
    (2, "Her suit would be empty after 17 hours."),
  ] {
    click_wait(tab, hours)
    expect outcome(tab) == expected and good_waits(tab) == "Good waits: 0, 4 to 51, and 57 to 59."
    expect is_marked(tab, hours, "present") and tab.count(css(".waits .present")) == 1
    expect tab.value("Hours ahead") == "{16 + hours}"
  }

  for expected in ["22 hours, 13 charge", "16 hours, 2 charge"] {
    tab.click("Undo")
    expect outcome(tab) == expected
  }

  tab.click("Clear")
  tab.click("Wait 1 h")
  tab.press("]")
  expect tab.count(css(".waits")) == 0 and outcome(tab) == "1 hour, 24 charge"
}

test "a route that's drawn past an empty suit can be walked after the right wait" {
  set_time_limit(120s)
  tab = begin()
  click_map(tab, 17, 17)
  expect summary(tab) == "Her suit would be empty after 15 hours."
  expect good_waits(tab) == "Good waits: 3 to 8, 10 to 12, 19, and 25 to 48."

  // Sundial Hill is 34 miles east and 31 south, and each of these pans by five.
  for way in ["right", "right", "down", "down", "down", "down"] { tab.press("shift+{way}") }
  click_map(tab, 24, 11)
  expect summary(tab) == "Her suit would be empty after 15 hours."
  expect good_waits(tab) == "Good waits: 35 to 48."
  click_wait(tab, 37)
  expect outcome(tab) == "71 hours, 24 charge"
  walk(tab)
  tab.click("Refuges")
  expect text_of(tab, ".refuge .place") == "The Lander | Ember Crest | Sundial Hill"
  expect suit(tab).starts_with("Day 2, hour 11") and hints_saved(tab) == 0
}

test "a wait that leaves her no way to safety isn't good, and there may be none that is" {
  set_time_limit(120s)
  tab = begin()
  click_map(tab, 26, 6)
  expect good_waits(tab) == "Good waits: 0 to 2."
  click_wait(tab, 3)
  expect summary(tab).starts_with("After 29 hours")
    and summary(tab).ends_with("She can't get to safety from there.")

  tab.click("Clear")
  click_map(tab, 15, -20)
  expect good_waits(tab) == "There are no good waits." and tab.count(css(".waits .good")) == 0
}

test "the good waits go by her present hour and charge, and are just those with no warning" {
  set_time_limit(5m)
  tab = begin()
  plan_round_trip(tab)
  walk(tab)
  plan_round_trip(tab)
  expect good_waits(tab) == "Good waits: 17 to 35, 41 to 44, and 48 to 59."
  for hours in 0..60 {
    expect is_marked(tab, hours, "good") == outcome(tab).ends_with("charge")
    if hours == 22 { expect outcome(tab) == "38 hours, 7 charge" }
    tab.press("]")
  }

  expect text_of(tab, ".leaving") == "She leaves in 59 hours."
    and tab.is_disabled("Leave an hour later")
}

test "sliding along the strip previews each wait, and only the last is chosen or saved" {
  set_time_limit(120s)
  (ending, legs) = each(("let go", [6, 8, 8]), ("go back", [8, 8]), ("escape", [8, 8]))
  tab = begin()
  plan_round_trip(tab)
  point_at_wait(tab, 0)
  tab.pointer_down()
  for hours in [2, 50, 6] { point_at_wait(tab, hours) }
  expect outcome(tab) == "22 hours, 13 charge" and leg_sizes(tab) == [8, 8]

  if ending == "go back" { point_at_wait(tab, 0) }
  if ending == "escape" { tab.press("escape") }
  tab.pointer_up()
  expect leg_sizes(tab) == legs and tab.is_enabled("Walk")
  undone: List<Text> = [round_trip, way_there, no_plan]
  expect undo_all(tab) == undone[3 - legs.size..]
}

test "a finger can tap the strip or slide along it, and the arrows beside it go by one hour" {
  set_time_limit(120s)
  tab = begin_on_phone()
  plan_round_trip(tab)
  for (from, to) in [(40, 40), (20, 5)] {
    (x, y) = wait_cell(tab, from)
    tab.finger_down(strip, x, y)
    if to != from { tab.finger_move(strip, wait_cell(tab, to).0, y) }
    tab.finger_up()
    expect leg_sizes(tab) == [to, 8, 8]
  }

  tab.tap("Leave an hour later")
  expect outcome(tab) == "22 hours, 13 charge" and undo_all(tab).size == 5
}

test "the arrow keys belong to the strip while it has the focus, and a reload keeps the wait" {
  set_time_limit(120s)
  tab = begin()
  plan_round_trip(tab)
  for key in ["end", "left", "["] { tab.press_in(strip, key) }
  tab.reload()
  expect text_of(tab, ".leaving") == "She leaves in 57 hours." and leg_sizes(tab) == [57, 8, 8]
}

test "a wait that's longer than the strip isn't marked, and the strip's last can replace it" {
  set_time_limit(120s)
  tab = begin()
  tab.type("Hours ahead", "60")
  tab.click("Wait 60 h")
  tab.click("Wait 1 h")
  plan_round_trip(tab)
  expect text_of(tab, ".leaving") == "She leaves in 61 hours." and tab.count(css(".present")) == 0
  if each(true, false) { click_wait(tab, 59) } else { tab.press("[") }
  expect leg_sizes(tab) == [59, 8, 8]
}

test "choosing a wait stops her walk" {
  set_time_limit(120s)
  tab = begin()
  plan_round_trip(tab)
  tab.click("Walk")
  wait(800ms)
  tab.press("]")
  wait(2s)
  expect text_of(tab, ".clock") == "Day 1, hour 3" and leg_sizes(tab) == [1, 5, 8]
}

test "a click on the wait next to the chosen one chooses it" {
  set_time_limit(120s)
  tab = begin()
  tab.click("Hint for Stillwater")
  for (hours, expected) in [
    (47, "Her suit would be empty after 62 hours."),
    (48, "After 64 hours she'll be in sunlight, with 4 charge."),
    (49, "Her suit would be empty after 64 hours."),
  ] {
    click_wait(tab, hours)
    expect summary(tab) == expected
  }

  tab.click("Undo")
  expect text_of(tab, ".leaving") == "She leaves in 48 hours."
}

// They go by a few cells each way, at both ends of the strip and in its middle.
const waits_in_turn = [1, 2, 1, 0, 2, 5, 3, 30, 31, 33, 32, 30, 29, 29, 59, 58, 56, 57, 59]

test "at any size, a click or a tap anywhere in a cell chooses its wait, whichever was chosen" {
  set_time_limit(5m)
  is_finger = each(false, true)
  tab = if is_finger { begin_on_phone() } else { begin() }
  tab.press("right")
  for (width, height) in [(360, 553), (667, 375), (900, 700), (1280, 800), (2560, 1440)] {
    tab.resize(width, height)
    half = tab.bounding_box(css(".waits")).width / 120.0
    for i, hours in waits_in_turn {
      (middle, y) = wait_cell(tab, hours)
      x = middle + (half - 1.0) * F64(i % 3 - 1)
      if is_finger {
        tab.finger_down(strip, x, y)
        tab.finger_up()
      } else {
        tab.point_at(strip, x, y)
        tab.pointer_down()
        tab.pointer_up()
      }

      expect is_marked(tab, hours, "present")
    }
  }
}
