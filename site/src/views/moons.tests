import test_tabs { BoundingBox, BrowserTab, TestColor, css, wait }
import ../picture/camera { Camera }
import ../picture/point { Point }
import ../player {
  begin, begin_on_phone, click_map, color, land_on, resume, settle, suit, summary, text_of, walk,
}
import ../rules/spot { Mile, Spot }
import ../saves { finished_moon_1, one_step_from_the_end }
import ../sight { is_in_window }

with test_tabs

test "a whole expedition, from the landing to the chart" {
  set_time_limit(5m)
  tab = begin()
  tab.set_frame_rate(1)
  tab.click("Hint for Stillwater")
  for place in [
    "Stillwater", "The Hush", "Old Cellar", "Owl Hollow", "Lost Glove", "The Icebox", "Dim Harbor",
    "Moth's End",
  ] {
    expect not tab.is_visible("Every find is safe")
    tab.click("Hint for {place}")
    walk(tab)
  }

  expect tab.is_visible("Every find is safe")
  tally = tab.texts(css(".tally dd"))
  tab.click("See her chart")
  tab.click("Refuges")
  refuges = tab.count(css(".entries li"))
  tab.click("Crossings")
  expect tally[1..] == ["{refuges}", "{tab.count(css(".entries li"))}", "0", "8"]
  expect text_of(tab, ".charted") == "{tally[0]} charted"
  expect_whole_chart(tab)
}

// The chart is the largest square that fits the frame with 8 pixels to spare, so there's paper just
// inside that square's corners, and none beside them.
fn expect_whole_chart(tab: BrowserTab) {
  settle()
  frame = tab.bounding_box(css("#map"))
  half = min(frame.width, frame.height) / 2.0 - 8.0
  for (east, south) in [(-1.0, -1.0), (1.0, -1.0), (1.0, 1.0), (-1.0, 1.0)] {
    (x, y) = (frame.width / 2.0 + east * (half - 3.0), frame.height / 2.0 + south * (half - 3.0))
    (beside_x, beside_y) = if frame.width > frame.height {
      (x + 6.0 * east, y)
    } else {
      (x, y + 6.0 * south)
    }

    expect tab.color_at(css("#map"), x, y).r > 150
    expect tab.color_at(css("#map"), beside_x, beside_y).a == 0
  }

  expect frame.y >= 0.0
}

test "the ending shows the whole chart, though she finishes far to the south" {
  set_time_limit(120s)
  tab = resume(finished_moon_1)
  tab.resize(1280, 800)
  tab.click("See her chart")
  expect_whole_chart(tab)
}

test "the ending shows the whole chart on a phone that was scrolled to the log" {
  set_time_limit(120s)
  tab = begin()
  tab.resize(360, 700)
  tab.scroll_by(css("html"), 0.0, 400.0)
  expect tab.bounding_box(css("#map")).y < 0.0
  tab.store(:local, "expedition", finished_moon_1)
  settle()
  tab.click("See her chart")
  expect_clear_chart(tab, 360, 700)
}

test "the whole chart stays in the frame, even if she hadn't finished gliding to her refuge" {
  set_time_limit(120s)
  tab = begin()
  tab.store(:local, "expedition", finished_moon_1)
  tab.click("See her chart")
  expect_whole_chart(tab)
}

// Where the chart is in the window. It's found by looking for its top edge, above the frame's
// middle.
fn chart_box(tab: BrowserTab) -> BoundingBox {
  settle()
  frame = tab.bounding_box(css("#map"))
  (x, y) = (frame.width / 2.0, frame.height / 2.0)
  var half = 0.0, beyond = y
  while beyond - half > 0.5 {
    guess = (half + beyond) / 2.0
    if tab.color_at(css("#map"), x, y - guess).a == 255 { half = guess } else { beyond = guess }
  }

  BoundingBox {
    x: frame.x + x - half,
    y: frame.y + y - half,
    width: 2.0 * half,
    height: 2.0 * half,
  }
}

test "no panel covers the ending's chart, which is still large" {
  set_time_limit(120s)
  (width, height, least_across) = each((360, 700, 300.0), (1280, 800, 576.0))
  tab = resume(finished_moon_1)
  tab.resize(width, height)
  tab.click("See her chart")
  chart = chart_box(tab)
  expect chart.width >= least_across
  expect tab.bounding_boxes(css(".glass")).count(panel => panel.overlaps(chart)) == 0
}

test "on a touch phone, the ending's chart stays large while the plan has a step" {
  set_time_limit(120s)
  tab = begin_on_phone()
  tab.store(:local, "expedition", finished_moon_1)
  tab.tap("See her chart")
  before = chart_box(tab)
  tab.press("up")
  expect chart_box(tab) == before and before.width >= 300.0 and is_in_window(before, 360, 700)
  expect_whole_chart(tab)

  tab.scroll_by(css("html"), 0.0, 75.0)
  for target in [css("#map"), "Opening wait", "Walk"] {
    expect is_in_window(tab.bounding_box(target), 360, 700)
  }

  tab.tap("Opening wait")
  expect text_of(tab, ".leaving") == "She leaves in 30 hours."
  tab.tap("Walk")
  wait(10s)
  expect text_of(tab, ".clock") == "Day 8, hour 58"
}

test "a window that has room for a large chart keeps the strip and Walk in sight too" {
  set_time_limit(120s)
  (width, height) = each((390, 844), (700, 640), (1280, 800))
  tab = resume(finished_moon_1)
  tab.resize(width, height)
  tab.click("See her chart")
  tab.press("up")
  expect_clear_chart(tab, width, height)
  expect chart_box(tab).width >= 300.0
}

// Names and marks may stick out past the paper, so the whole canvas has to be clear.
fn expect_clear_chart(tab: BrowserTab, width: Int, height: Int) {
  expect_whole_chart(tab)
  frame = tab.bounding_box(css("#map"))
  floating = tab.bounding_boxes(css(".stage > :not(#map), .toast"))
  expect floating.count(box => box.overlaps(frame)) == 0
  expect not tab.bounding_box(css(".suit")).overlaps(tab.bounding_box(css(".tools")))
  for target in [css("#map"), css(".suit"), css(".tools"), css(".footnote"), "Walk"] {
    expect is_in_window(tab.bounding_box(target), width, height)
  }
}

test "in any window, nothing covers the ending's chart, not even the news of her last step" {
  set_time_limit(5m)
  (width, height) =
    each((360, 640), (360, 700), (667, 375), (700, 640), (832, 640), (900, 1400), (1280, 800))
  tab = resume(one_step_from_the_end())
  tab.resize(width, height)
  tab.press("q")
  walk(tab)
  tab.click("See her chart")
  expect tab.is_visible(css(".toast"))
  expect_clear_chart(tab, width, height)
}

test "the ending's chart stays whole and clear as the window changes" {
  set_time_limit(5m)
  tab = resume(finished_moon_1)
  tab.click("See her chart")
  for width in [360, 575, 576, 831, 832, 1000, 1120, 2560] {
    for height in [640, 830, 1440] {
      tab.resize(width, height)
      expect_clear_chart(tab, width, height)
    }
  }
}

const finds_on_moon_1: List<(Mile, Mile)> = [
  (55, 43), (62, 25), (73, 51), (18, 55), (48, 77), (85, 35), (84, 9), (84, 85),
]

const refuges_on_moon_1: List<(Mile, Mile)> = [
  (47, 45), (64, 62), (27, 34), (9, 60), (81, 76), (28, 9), (11, 88), (88, 16),
]

test "all eight finds and all eight refuges are on the ending's chart" {
  set_time_limit(120s)
  (width, height) = each((360, 700), (1280, 800))
  tab = resume(finished_moon_1)
  tab.resize(width, height)
  tab.click("See her chart")
  expect_clear_chart(tab, width, height)

  frame = tab.bounding_box(css("#map"))
  var camera = Camera { focus: Point { x: 0.0, y: 0.0 }, width: frame.width, height: frame.height }
  camera.show_whole_map()
  for (x, y) in finds_on_moon_1 {
    tick = camera.pixel_of(Spot { x, y }).moved(-1.0, 3.5)
    paint = tab.color_at(css("#map"), tick.x, tick.y)
    expect paint.g > 150 and paint.r < paint.g - 60
  }

  // She's standing on the last refuge, so that one is white.
  for (x, y) in refuges_on_moon_1 {
    at = camera.pixel_of(Spot { x, y })
    expect tab.color_at(css("#map"), at.x + 3.0, at.y + 1.0).r == 255
  }
}

test "from the ending's chart she can roam on, go back to the map, and return to the chart" {
  set_time_limit(120s)
  (width, height) = each((360, 640), (1280, 800))
  tab = resume(finished_moon_1)
  tab.resize(width, height)
  map = tab.bounding_box(css("#map"))
  tab.click("See her chart")
  tab.press("left")
  walk(tab)
  expect text_of(tab, ".clock") == "Day 8, hour 28"

  // On a phone, it took a scroll to reach Walk.
  tab.scroll_by(css("html"), 0.0, -100.0)
  expect_clear_chart(tab, width, height)

  tab.click("Chart")
  expect tab.bounding_box(css("#map")) == map and not tab.is_visible("Sunny ground")
  tab.click("Chart")
  expect_clear_chart(tab, width, height)

  tab.click("Zoom in")
  settle()
  frame = tab.bounding_box(css("#map"))
  expect tab.color_at(css("#map"), frame.width / 2.0, 2.0).a == 255
}

test "the ending stops her once, and she can then walk the rest of her plan" {
  set_time_limit(120s)
  tab = resume(one_step_from_the_end())
  for key in ["q", "w", "w", "w"] { tab.press(key) }
  walk(tab)
  wait(2s)
  expect tab.is_visible("Every find is safe") and text_of(tab, ".clock") == "Day 8, hour 27"
  tab.click("Keep roaming")
  expect summary(tab) == "After 3 hours she'll be in sunlight, with 18 charge."
  walk(tab)
  expect text_of(tab, ".clock") == "Day 8, hour 30" and not tab.is_visible("Every find is safe")
}

test "a rescue leaves the ending's chart whole" {
  set_time_limit(120s)
  tab = resume(finished_moon_1)
  tab.resize(1280, 800)
  tab.click("See her chart")
  for _ in 0..8 { tab.press("up") }
  tab.click("Walk")
  tab.click("Walk anyway")
  wait(3s)
  tab.click("Call the rover")
  expect_clear_chart(tab, 1280, 800)
}

test "another moon starts afresh, but not if its number is wrong or the player backs out" {
  set_time_limit(120s)
  tab = begin()
  click_map(tab, 8, -2)
  walk(tab)
  tab.click("Another moon")
  for mistake in ["", "0", "10000", "two"] {
    tab.type("Moon number", mistake)
    expect tab.is_disabled("Land")
  }

  tab.click("Stay here")
  expect text_of(tab, ".clock, .moon-number") == "Day 1, hour 8 | Moon 1"

  click_map(tab, 0, 0)
  tab.click("Walk")
  tab.click("Another moon")
  tab.click("Land")
  wait(2s)
  tab.reload()
  expect text_of(tab, ".moon-number") == "Moon 2" and tab.count(css(".find.hidden")) == 8
  expect suit(tab) == "Day 1, hour 0 | Charge 24 / 24 | In sunlight, +1 a step"
  expect tab.is_visible("Show Blind Well")
}

test "the moon that's offered after the last is the first" {
  set_time_limit(120s)
  tab = begin()
  land_on(tab, 9999)
  expect text_of(tab, ".moon-number") == "Moon 9999"
  tab.click("Another moon")
  expect tab.value("Moon number") == "1"
  tab.click("Land")
  expect text_of(tab, ".moon-number") == "Moon 1"
}

// Some ground around the lander, first on the map and then on the chart.
fn map_and_chart(tab: BrowserTab) -> (List<TestColor>, List<TestColor>) {
  map = ground_colors(tab)
  tab.click("Chart")
  chart = ground_colors(tab)
  tab.click("Chart")
  settle()
  (map, chart)
}

fn ground_colors(tab: BrowserTab) -> List<TestColor> {
  settle()
  [(-6, -5), (0, -7), (6, -5), (-6, 5), (0, 7), (6, 5)].map(((x, y)) => color(tab, x, y))
}

// Moons 10 and 2 have their landers on the same spot, so only the ground tells them apart.
test "after landing on another moon, the map and the chart are that moon's" {
  set_time_limit(5m)
  tab = begin()
  land_on(tab, each(1, 10))
  left_behind = map_and_chart(tab)
  land_on(tab, 2)
  landed = map_and_chart(tab)
  expect landed.0 != left_behind.0 and landed.1 != left_behind.1

  tab.reload()
  expect map_and_chart(tab) == landed
}
