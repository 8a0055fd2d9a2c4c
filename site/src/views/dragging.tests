import test_tabs { BrowserTab, css, wait }
import ../player {
  begin, begin_drag, begin_on_phone, click_map, color, drag, good_waits, hints_saved, leg_sizes,
  no_plan, outcome, pixel, pixel_color, plan_round_trip, point_to, point_to_pixel, saved_legs,
  settle, summary, text_of, undo_all, way_there,
}
import ../rules/spot { Move }
import ../saves { save_of, waits }

with test_tabs

test "a step can be dragged to make a corner, and a corner dragged away again" {
  set_time_limit(120s)
  tab = begin()
  click_map(tab, 17, 17)
  before = good_waits(tab)
  begin_drag(tab, (8, 8), (12, 3))
  point_to(tab, 17, 9)
  expect outcome(tab) == "25 hours, 15 charge" and tab.count(css(".bar.planned")) == 26
  expect leg_sizes(tab) == [17]
  previewed = good_waits(tab)
  tab.pointer_up()
  expect outcome(tab) == "25 hours, 15 charge" and tab.value("Hours ahead") == "25"
  expect good_waits(tab) == previewed and previewed != before

  begin_drag(tab, (17, 9), (20, 5))
  tab.press("escape")
  point_to(tab, 21, 4)
  tab.pointer_up()
  expect outcome(tab) == "25 hours, 15 charge" and leg_sizes(tab) == [17, 8]

  // This is on the ▲, but on the ground that's next to its spot.
  begin_drag(tab, (17, 9), (17, 12))
  point_to_pixel(tab, 17.0 * 14.0 + 8.0, 17.0 * 14.0 + 4.0)
  tab.pointer_up()
  expect outcome(tab) == "Her suit would be empty after 15 hours." and leg_sizes(tab) == [17]
  tab.click("Undo")
  expect outcome(tab) == "25 hours, 15 charge"
  tab.reload()
  tab.click("Undo")
  expect outcome(tab).starts_with("17 hours") and leg_sizes(tab) == [17] and hints_saved(tab) == 0
}

test "a corner takes its wait along, and the legs beyond keep to their ground" {
  set_time_limit(120s)
  tab = begin()
  click_map(tab, 17, 9)
  tab.type("Hours ahead", "19")
  tab.click("Wait 2 h")
  click_map(tab, 17, 17)

  // This pans by 10 miles east and 20 south.
  for way in ["right", "right", "down", "down", "down", "down"] { tab.press("shift+{way}") }
  click_map(tab, 24, 11)
  expect outcome(tab) == "Her suit would be empty after 40 hours."
  last_leg = copy saved_legs(tab)[3]
  drag(tab, (7, -11), (8, -8))
  expect outcome(tab) == "42 hours, 9 charge" and leg_sizes(tab) == [18, 2, 5, 17]
  expect saved_legs(tab)[1] == [Move.wait, Move.wait] and saved_legs(tab)[3] == last_leg
}

// Both ways pass the spot that's 4 miles east and 1 north, at hours 4 and 12.
test "where the route crosses itself, the hour shown decides which step is taken" {
  set_time_limit(120s)
  tab = begin()
  plan_round_trip(tab)
  for (hour, legs) in [(7, [6, 4, 8]), (8, [8, 4, 6])] {
    tab.type("Hours ahead", "{hour}")
    drag(tab, (4, -1), (6, -6))
    expect leg_sizes(tab) == legs
    tab.click("Undo")
  }
}

type Mishap = off_the_map | back_again | escape | escape_at_once | along_the_leg

test "a drag that's canceled, or that changes no move, is no change" {
  set_time_limit(120s)
  tab = begin()
  ground = color(tab, -10, -7)
  click_map(tab, 0, -8)
  click_map(tab, 8, -2)
  for mishap in Mishap.all {
    tab.type("Hours ahead", "3")
    begin_drag(tab, (0, -4), if mishap == :escape_at_once { (0, -4) } else { (-5, -5) })
    match mishap {
      :off_the_map => point_to(tab, 0, 24)
      :back_again => point_to(tab, 0, -4)
      :escape | :escape_at_once => tab.press("escape")
      :along_the_leg => point_to(tab, 0, -6)
    }

    tab.pointer_up()
    expect leg_sizes(tab) == [8, 8]
    expect tab.value("Hours ahead") == if mishap == :along_the_leg { "16" } else { "3" }
  }

  expect undo_all(tab).size == 2
  settle()
  expect color(tab, -10, -7) == ground
}

fn touch(tab: BrowserTab, east: Int, south: Int, finger: Int = 1) {
  (x, y) = pixel(tab, east, south)
  tab.finger_down(css("#map"), x, y, finger: finger)
}

fn slide(tab: BrowserTab, east: Int, south: Int) {
  (x, y) = pixel(tab, east, south)
  tab.finger_move(css("#map"), x, y)
}

test "a finger drags the route, unless a second one lands or the touch is interrupted" {
  set_time_limit(120s)
  ending = each("lift", "finger on the map", "finger elsewhere", "interruption")
  tab = begin_on_phone()
  click_map(tab, 8, -2)
  touch(tab, 4, -1)
  slide(tab, 4, 6)
  expect summary(tab) != way_there
  match ending {
    "finger on the map" => touch(tab, -8, 3, finger: 2)
    "finger elsewhere" => tab.finger_down(css(".summary"), 9.0, 9.0, finger: 2)
    "interruption" => tab.cancel_touch()
    else => {}
  }

  expect (summary(tab) == way_there) == (ending != "lift")
  if ending.starts_with("finger") { tab.finger_up(finger: 2) }
  if ending != "interruption" { tab.finger_up() }
  expect leg_sizes(tab) == if ending == "lift" { [6, 8] } else { [8] }
}

test "a click on the route still adds a leg, and a drag on it pans while she walks" {
  set_time_limit(120s)
  tab = begin()
  click_map(tab, 8, -2)
  click_map(tab, 4, -1)
  expect leg_sizes(tab) == [8, 4]

  tab.click("Walk")
  drag(tab, (4, -1), (4, 4))
  wait(3s)
  expect text_of(tab, ".clock") == "Day 1, hour 12"

  // That's Stillwater's tick, which is now five miles further down the frame.
  expect pixel_color(tab, 8.0 * 14.0 - 1.0, 3.0 * 14.0 + 3.5).g > 150
}

test "another change of plan, or another tab's step, cancels a drag, and Walk drops it" {
  set_time_limit(120s)
  (key, legs) = each(("backspace", [2]), ("g", [3, 5, 2]), ("", [2, 2]))
  tab = begin()
  for south in [-2, -4] { click_map(tab, 2, south) }
  begin_drag(tab, (1, -1), (0, 3))
  if key.is_empty() {
    tab.store(:local, "expedition", save_of(waits(1)))
    expect summary(tab) == no_plan
  } else {
    tab.press(key)
  }

  point_to(tab, -5, 5)
  tab.pointer_up()
  expect leg_sizes(tab) == legs
}

test "a drag that shortens the timeline doesn't lose the hour that was shown" {
  set_time_limit(120s)
  tab = begin()
  click_map(tab, -31, 0)
  tab.type("Hours ahead", "85")
  begin_drag(tab, (-31, 0), (0, 0))
  expect summary(tab) == no_plan and tab.value("Hours ahead") == "60"
  tab.press("escape")
  expect tab.value("Hours ahead") == "85"
}

test "each corner has a square, and other steps don't" {
  set_time_limit(120s)
  tab = begin()
  for (east, south) in [(0, -4), (-4, -4), (-4, -6)] { click_map(tab, east, south) }
  settle()
  for (east, south, is_corner) in [(0, -4, true), (-4, -4, true), (-2, -4, false)] {
    paint = pixel_color(tab, 14.0 * F64(east) - 4.5, 14.0 * F64(south) - 4.0)
    expect (min(paint.r, paint.b) > 200) == is_corner
  }
}
