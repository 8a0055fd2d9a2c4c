import test_tabs { BoundingBox, BrowserTab, css, wait }
import ../paints { chart_paper, crossing_red, gold }
import ../picture/camera { Camera }
import ../picture/point { Point, middle_of }
import ../picture/room { Area }
import ../player {
  begin, begin_on_phone, click_map, color, resume, saved_legs, settle, text_of, walk,
}
import ../rules/plan { moves_in }
import ../rules/spot { Move, Spot }
import ../saves { save_of, steps, waits }
import ../sight { expect_in_sight, figure_standing_at, her_feet, small_screens, square_around }

with test_tabs

test "a find goes into her bag, and is safe once she's back at the lander" {
  set_time_limit(120s)
  tab = begin()
  expect text_of(tab, ".find small")
    == [8, 20, 26, 29, 32, 38, 37, 40].map(n => "{n} steps away").join(" | ")
  click_map(tab, 8, -2)
  walk(tab)
  expect tab.is_visible("A clear lens! Now get back to the light.")
  expect text_of(tab, ".carried small, .carried strong") == "In her bag | A clear lens."
  expect text_of(tab, ".lead strong") == "0 of 8 safe."

  click_map(tab, 0, 0)
  walk(tab)
  expect tab.is_visible("1 find is now safe.") and text_of(tab, ".lead strong") == "1 of 8 safe."
}

test "a place's name brings it to the middle of the map" {
  set_time_limit(120s)
  tab = begin()
  tab.click("Show Stillwater")
  settle()
  expect color(tab, 0, 0).g == 0xf0
}

test "a walk to another refuge logs it, and the crossing with its opening hours" {
  set_time_limit(120s)
  tab = begin()
  tab.click("Crossings")
  expect text_of(tab, ".lead strong") == "0 logged."
  for _ in 0..3 { tab.click("Wait 1 h") }
  click_map(tab, 17, 17)
  walk(tab)
  hours = "from hour 3 to 8, or from hour 10 to 12, or at hour 19, or from hour 25 to 48"
  expect text_of(tab, ".entries li") == "The Lander → Ember Crest 17 h Leave {hours}."
  expect tab.count(css(".day .open")) == 34 and tab.count(css(".day .now:nth-child(21)")) == 1

  tab.click("Refuges")
  expect text_of(tab, ".lead strong") == "2 of 8 reached."
  expect text_of(tab, ".refuge") == "The Lander Lit 60 hours in 60 | Ember Crest Lit 60 hours in 60"
}

test "the news tells of a new flag or a new crossing, and not of a walk that's in her log already" {
  set_time_limit(120s)
  tab = begin()
  first_visit = "She raises a flag on Ember Crest. The crossing from The Lander is in her log. ×"
  for (hours, key, clock, news) in [
    (3, "c", "Day 1, hour 20", first_visit),
    (13, "q", "Day 1, hour 50", "The crossing from Ember Crest is in her log. ×"),
    (13, "c", "Day 2, hour 20", ""),
  ] {
    for _ in 0..hours { tab.press("w") }
    for _ in 0..17 { tab.press(key) }
    walk(tab)
    expect text_of(tab, ".clock") == clock and text_of(tab, ".toast") == news
    if key == "q" { expect text_of(tab, ".charge") == "Charge 9 / 24" }
    wait(6s)
  }
}

test "only the shadows that she has sighted are listed" {
  set_time_limit(120s)
  tab = begin()
  tab.click("Shadows")
  expect text_of(tab, ".lead strong, .shadow")
    == "1 of 19 sighted. | Stillwater 26 of 97 square miles"
}

test "a hint replaces the plan, and brings home a find that's already in her bag" {
  set_time_limit(120s)
  tab = begin()
  click_map(tab, 8, -2)
  walk(tab)
  click_map(tab, 13, -4)
  tab.click("Hint for Stillwater")
  walk(tab)
  expect text_of(tab, ".clock, .lead strong") == "Day 1, hour 16 | 1 of 8 safe."
}

// The saved plan's route from where she stands, and where the camera should be to show it.
fn hinted_route_and_camera(tab: BrowserTab, start: Spot) -> (List<Spot>, Camera) {
  (frame, panels) = (tab.bounding_box(css("#map")), tab.bounding_boxes(css(".glass")))
  route = start.trail(moves_in(saved_legs(tab)))
  var camera = Camera { focus: middle_of(start), width: frame.width, height: frame.height }
  camera.fit_route(route, panels.map(area_of))
  (route, camera)
}

fn area_of(box: BoundingBox) -> Area {
  Area { left: box.x, top: box.y, right: box.x + box.width, bottom: box.y + box.height }
}

// Most of the way, the chart is blank paper but for the route.
test "all of a long hint is brought into view and clear of the panels, even if she was walking" {
  set_time_limit(120s)
  tab = if each(false, true) { begin_on_phone() } else { begin() }
  for key in ["m", "right", "w", "g"] { tab.press(key) }
  wait(500ms)
  tab.click("Hint for The Icebox")
  settle()

  (route, expected) = hinted_route_and_camera(tab, Spot { x: 48, y: 45 })
  expect route.has(Spot { x: 84, y: 85 }) and expected.scale < 11.0
  panels = tab.bounding_boxes(css(".glass"))
  for pixel in route.map(spot => expected.pixel_of(spot)) {
    expect tab.color_at(css("#map"), pixel.x, pixel.y) != chart_paper
    expect panels.count(panel => panel.overlaps(square_around(pixel.x, pixel.y, 4.0))) == 0
  }
}

// This looks for her and the route's gold end, where the camera should have put them.
fn expect_icebox_hint_in_sight(tab: BrowserTab) {
  tab.click("Hint for The Icebox")
  settle()

  (route, expected) = hinted_route_and_camera(tab, Spot { x: 47, y: 45 })
  expect 45.0 * expected.scale >= 110.0

  pixels = route.map(spot => expected.pixel_of(spot))
  (feet, end) = (her_feet(tab), pixels[pixels.size - 1])
  expect pixels[0].distance_to(Point { x: feet.0, y: feet.1 }) < 2.5
  expect tab.color_at(css("#map"), end.x, end.y) == gold

  expect_in_sight(tab, figure_standing_at(feet))
  for pixel in pixels { expect_in_sight(tab, square_around(pixel.x, pixel.y, 5.0)) }
}

test "on a short screen, a hint that spans 45 miles is all in sight, and at least 110 pixels tall" {
  set_time_limit(5m)
  (width, height) = each((375, 553), (844, 390), (932, 430), (667, 375))
  expect_icebox_hint_in_sight(begin_on_phone(width: width, height: height))
}

test "on any small screen, a hint that spans 45 miles is all in sight, and at least 110 pixels tall" {
  set_time_limit(5m)
  (width, height) = small_screens[each(0..small_screens.size)]
  expect_icebox_hint_in_sight(begin_on_phone(width: width, height: height))
}

// These are on moon 58.
const lander = Spot { x: 50, y: 50 }
const windowsill = Spot { x: 44, y: 18 }
const brass_point = Spot { x: 11, y: 48 }

fn by_the_south() -> List<Move> {
  List.filled(2, Move.south) + Spot { x: 44, y: 20 }.line_to(brass_point)
}

// She gets to The Windowsill in 32 hours, and a straight walk on from there takes 33.
test "a crossing that's never open doesn't replace one that is, but is replaced by it" {
  set_time_limit(120s)
  (there, direct) = (steps(lander.line_to(windowsill)), steps(windowsill.line_to(brass_point)))
  (back, around) = (steps(brass_point.line_to(windowsill)), steps(by_the_south()))
  (open, closed) =
    ("35 h Leave from hour 14 to 21.", "33 h It never leaves her enough charge to stay.")
  (journal, arrival, entry) = each(
    (
      there + waits(42) + around + waits(21) + back + waits(57) + direct,
      "Day 5, hour 13 | Charge 6 / 24",
      open,
    ),
    (there + waits(8) + direct, "Day 2, hour 13 | Charge 6 / 24", closed),
    (
      there + waits(8) + direct + waits(11) + [:rescue_to_refuge] + back + waits(41) + around,
      "Day 5, hour 49 | Charge 2 / 24",
      open,
    ),
  )

  // Her last step is taken in the page.
  tab = resume(save_of(journal[..journal.size - 1], moon: 58))
  tab.press("z")
  walk(tab)
  for _ in 0..2 {
    tab.click("Crossings")
    expect text_of(tab, ".clock, .charge") == arrival
    expect tab.texts(css(".entries li")).has("The Windowsill → Brass Point {entry}")
    tab.reload()
  }

  for button in ["Chart", "Refuges", "Show The Windowsill"] { tab.click(button) }
  settle()
  passed = windowsill.trail(by_the_south())[10]
  is_drawn = color(tab, passed.x - 44, passed.y - 18) == crossing_red
  expect is_drawn == (entry == open)
}
