import test_tabs { BrowserTab, css }
import ../paints { empty_red, gold, lasting_violet, out_of_reach_gray, shadow_blue, white }
import ../player {
  begin, begin_on_phone, click_map, click_pixel, color, pixel_color, point_away, point_to,
  point_to_pixel, resume, settle, summary, text_of, walk,
}
import ../rules/sun { bearing }
import ../saves { save_of }
import ../sight { square_around }

with test_tabs

test "dragging the map moves the ground with the pointer, and plans nothing" {
  set_time_limit(120s)
  tab = begin()
  before = color(tab, -10, -7)
  point_to(tab, -10, -7)
  tab.pointer_down()
  point_to(tab, -10, -2)
  tab.pointer_up()
  point_away(tab)
  settle()
  expect color(tab, -10, -2) == before and color(tab, -10, -7) != before
  expect tab.is_disabled("Walk")
}

test "the wheel zooms in as far as 40 pixels a mile" {
  set_time_limit(120s)
  tab = begin()
  point_to(tab, 0, 0)
  for _ in 0..20 { tab.scroll_by(css("#map"), 0.0, -200.0) }
  click_pixel(tab, 160.0, 0.0)
  expect summary(tab) == "After 4 hours she'll be in shadow, with 20 charge."
}

test "each bead of a plan has the color of the light that she'll meet there" {
  set_time_limit(120s)
  tab = begin()
  click_map(tab, 8, -2)
  settle()
  expect color(tab, 2, 0) == gold
  expect color(tab, 5, -1) == shadow_blue
  expect color(tab, 7, -2) == lasting_violet
}

test "past the point where her suit would be empty, the route is gray, and so is the next leg" {
  set_time_limit(120s)
  tab = begin()
  click_map(tab, 8, -2)
  click_map(tab, 14, -8)
  click_map(tab, 14, -4)
  point_to(tab, 10, 0)
  settle()
  expect color(tab, 12, -6) == empty_red
  for (east, south) in [(13, -7), (14, -8), (14, -5)] {
    expect color(tab, east, south) == out_of_reach_gray
  }

  expect 100 < color(tab, 13, -3).r < 0x9a
}

test "a tap plans a walk, but a pinch or an interrupted touch doesn't" {
  set_time_limit(120s)
  (tab, map) = (begin(), css("#map"))
  tab.finger_down(map, 400.0, 300.0)
  tab.cancel_touch()
  tab.finger_down(map, 400.0, 300.0)
  tab.finger_down(map, 450.0, 300.0, finger: 2)
  tab.finger_move(map, 500.0, 300.0, finger: 2)
  tab.finger_up(finger: 2)
  tab.finger_up()
  expect summary(tab) == "Click or tap the map to plan a walk."
  tab.finger_down(map, 400.0, 300.0)
  tab.finger_up()
  expect tab.is_enabled("Walk")
}

// On moon 227, a find is 3 miles east of the lander, which is 11 pixels at this zoom.
test "on a phone that's zoomed out, a tap on the lander plans a walk there, and not to a find" {
  set_time_limit(120s)
  tab = resume(save_of([], moon: 227))
  tab.resize(360, 700)
  for key in ["-", "-", "-", "-", "-", "left"] { tab.press(key) }
  expect summary(tab) == "After 1 hour she'll be in shadow, with 22 charge."
  click_map(tab, 0, 0)
  expect summary(tab) == "After 2 hours she'll be in sunlight, with 23 charge."
}

test "a click on the lander's picture takes her home" {
  set_time_limit(120s)
  tab = begin()
  click_map(tab, 8, -2)
  click_pixel(tab, -25.0, -3.0)
  expect summary(tab) == "After 16 hours she'll be in sunlight, with 2 charge."
  walk(tab)
  expect text_of(tab, ".find.safe .place") == "Stillwater"
}

test "on a phone that's zoomed out, the lander's picture, its ▲ and a find can each be tapped" {
  set_time_limit(120s)
  tab = resume(save_of([], moon: 227))
  tab.resize(360, 700)
  for key in ["-", "-", "-", "-", "-", "left"] { tab.press(key) }
  frame = tab.bounding_box(css("#map"))
  for (east, south, outcome) in [
    (-25.0, -3.0, "After 2 hours she'll be in sunlight, with 23 charge."),
    (0.0, 0.0, "After 2 hours she'll be in sunlight, with 23 charge."),
    (11.25, 0.0, "After 5 hours she'll be in lasting shadow, with 15 charge."),
  ] {
    tab.finger_down(css("#map"), frame.width / 2.0 + east, frame.height / 2.0 + south)
    tab.finger_up()
    expect summary(tab) == outcome
    tab.click("Undo")
  }
}

// Some of the pixels that are painted in the lander's colors, to the west of her as she starts.
fn landers_pixels(tab: BrowserTab) -> List<(F64, F64)> {
  var painted = List<(F64, F64)>()
  for east in -42..-14 by 3 {
    for south in -15..9 by 3 {
      paint = pixel_color(tab, F64(east), F64(south))
      if paint == gold or min(paint.r, paint.b) > 200 { painted.push((F64(east), F64(south))) }
    }
  }

  painted
}

test "at any zoom, all of the lander's picture means its refuge, to a click and to the pointer" {
  set_time_limit(5m)
  (key, presses) = each(("-", 4), ("-", 1), ("+", 0), ("+", 3))
  tab = begin()
  tab.resize(360, 700)
  for _ in 0..presses { tab.press(key) }
  settle()
  painted = landers_pixels(tab)
  expect painted.size >= 12

  tab.press("right")
  for (east, south) in painted {
    click_pixel(tab, east, south)
    expect summary(tab) == "After 2 hours she'll be in sunlight, with 24 charge."
    tab.press("backspace")
  }

  // The white tag that gives her charge is centered over the end of the leg that's previewed.
  point_to_pixel(tab, painted[0].0, painted[0].1)
  settle()
  expect pixel_color(tab, -26.0, -31.0) == white and pixel_color(tab, 26.0, -31.0) == white
}

test "ground that was out of the frame while the sun moved has the right light when it's shown" {
  set_time_limit(120s)
  tab = begin()
  tab.type("Hours ahead", "35")
  settle()
  in_frame = color(tab, 0, 5)
  tab.type("Hours ahead", "0")
  settle()
  tab.click("Show The Icebox")
  tab.type("Hours ahead", "35")
  settle()
  tab.click("Find her")
  settle()
  expect color(tab, 0, 5) == in_frame and in_frame.r > 80
}

// From the find, a fourth step further into the dark would be her last.
test "the pointer previews a leg from the end of the plan, and marks where it would run out" {
  set_time_limit(120s)
  tab = begin()
  click_map(tab, 8, -2)
  point_to(tab, 14, -8)
  settle()
  expect color(tab, 11, -5).b > 150 and color(tab, 12, -6).r > 150 and color(tab, 12, -6).b < 120
  expect color(tab, 13, -6).r < 80
  point_away(tab)
  settle()
  expect color(tab, 12, -6).r < 80
}

test "the sun is drawn in the north at hour 0, and in the east at hour 15" {
  set_time_limit(120s)
  (tab, map) = (begin(), css("#map"))
  frame = tab.bounding_box(map)
  expect tab.color_at(map, frame.width / 2.0, 24.0) == gold
  tab.type("Hours ahead", "15")
  settle()
  expect tab.color_at(map, frame.width - 24.0, frame.height / 2.0) == gold
}

// Which pixels have its color, in a row through the middle of Stillwater's name.
fn letters_of_stillwater(tab: BrowserTab) -> List<Bool> {
  List.filled_by(24, i => {
    paint = pixel_color(tab, 8.0 * 14.0 - 12.0 + F64(i), -2.0 * 14.0 + 24.0)
    paint.g > 200 and paint.r < 150
  })
}

test "a name can be read through the route, the pointer's preview and her figure" {
  set_time_limit(120s)
  tab = begin()
  letters = letters_of_stillwater(tab)
  expect letters.count(is_inked => is_inked) >= 4
  for cover in ["preview", "route", "figure"] {
    match cover {
      "preview" => point_to(tab, 10, 0)
      "route" => click_map(tab, 8, 0)
      else => {
        tab.press("down")
        walk(tab)
      }
    }

    settle()
    now = letters_of_stillwater(tab)
    expect List.filled_by(24, i => letters[i] and now[i]) == letters
  }
}

// It's looked for along its bearing, from the edge of the frame inward.
test "on a phone, no panel hides the sun" {
  set_time_limit(120s)
  (tab, map) = (begin_on_phone(), css("#map"))
  frame = tab.bounding_box(map)
  for hour in [0, 3, 7, 30, 52, 56] {
    tab.type("Hours ahead", "{hour}")
    settle()
    (east, south) = (bearing(F64(hour)).sin(), -bearing(F64(hour)).cos())
    along = List
      .filled_by(22, i => 260.0 - 10.0 * F64(i))
      .map(reach => (frame.width / 2.0 + east * reach, frame.height / 2.0 + south * reach))
      .filter(((x, y)) => 0.0 < x < frame.width and 0.0 < y < frame.height)
    sun = along.first_where(((x, y)) => tab.color_at(map, x, y) == gold) else panic("no sun")
    core = square_around(sun.0, sun.1, 2.0)
    expect tab.bounding_boxes(css(".glass")).count(panel => panel.overlaps(core)) == 0
  }
}
