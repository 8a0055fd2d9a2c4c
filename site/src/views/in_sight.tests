import json
import test_tabs { BrowserTab, becomes_true, css, wait }
import ../engine
import ../player { begin, begin_on_phone, settle, text_of, walk }
import ../rules/expedition { SavedPlan }
import ../rules/explorer { Explorer }
import ../rules/spot { Mile, Spot }
import ../saves { save_of, steps }
import ../sight { expect_her_in_sight, expect_panels_apart, her_figure, small_screens }
import ../state/game { step_time }

with test_tabs

test "on an upright phone, no panel hides her at any step of a walk to the north" {
  set_time_limit(5m)
  (width, height, miles, outcome) = each(
    (360, 700, 9, "Day 1, hour 9 | Charge 6 / 24"),
    (390, 664, 11, "Day 1, hour 11 | Charge 2 / 24"),
  )

  tab = begin_on_phone(width: width, height: height)
  tab.set_frame_rate(10)
  for _ in 0..miles { tab.press("up") }
  tab.tap("Walk")
  wait(2 * step_time)
  for _ in 0..miles + 2 {
    wait(step_time)
    expect_her_in_sight(tab)
  }

  expect text_of(tab, ".clock, .charge") == outcome
}

test "on a phone that's held sideways, she and her charge can be seen, at first and as she wakes" {
  set_time_limit(120s)
  tab = begin_on_phone(width: 844, height: 390)
  expect_her_in_sight(tab)
  expect_panels_apart(tab)
  expect text_of(tab, ".charge") == "Charge 24 / 24"
    and not tab.overflows_horizontally(css(".suit"))

  for _ in 0..12 { tab.press("right") }
  for button in ["Walk", "Walk anyway"] { tab.tap(button) }
  expect becomes_true(1m, () => tab.is_visible("Call the rover"))
  tab.tap("Call the rover")
  settle()
  expect text_of(tab, ".clock") == "Day 3, hour 0"
  expect_her_in_sight(tab)
}

test "on any screen, with any note at its foot, the panels are apart and she's in sight" {
  set_time_limit(5m)
  tab = if each(true, false) { begin_on_phone() } else { begin() }
  for keys in [["w"], ["m"], ["m", "down", "d"]] {
    for key in keys { tab.press(key) }
    for (width, height) in small_screens {
      tab.resize(width, height)
      expect_panels_apart(tab)
      expect not tab.overflows_horizontally(css("html, .suit, .dock"))
      if keys != ["m"] { continue }
      settle()
      expect_her_in_sight(tab)
    }
  }
}

// She's resumed this many steps short of a spot on moon 1, with those steps as her plan.
fn approach(tab: BrowserTab, goal: Spot, steps_short: Int) {
  moon = engine.make_moon(1)
  start = Explorer { spot: moon.lander(), hour: 0 }
  moves =
    engine.find_route(moon.almanac, start, goal, moon.refuge_spots()) else panic("it's in reach")
  arrival = start.spot.trail(moves).find(goal) else panic("the route goes there")
  taken = arrival - steps_short
  plan = SavedPlan {
    moon: 1,
    start: start.forecast(moon.almanac, moves)[taken],
    legs: [moves[taken..arrival]],
  }

  tab.store(:local, "expedition", save_of(steps(moves[..taken])), is_heard: false)
  tab.store(:local, "plan", json.encode(plan), is_heard: false)
  tab.reload()
  settle()
}

fn pan_away(tab: BrowserTab) {
  for way in ["left", "left", "left", "up", "up", "up", "up"] { tab.press("shift+{way}") }
}

test "in each corner of the map, she's in sight after a reload, in a walk and after Find her" {
  set_time_limit(5m)
  (width, height) = each((360, 553), (667, 375))
  corner = Spot { x: each<Mile>(0, 95), y: each<Mile>(0, 95) }
  tab = begin_on_phone(width: width, height: height)
  approach(tab, corner, 3)
  expect_her_in_sight(tab)

  tab.tap("Walk")
  for _ in 0..2 {
    wait(500ms)
    expect_her_in_sight(tab)
  }

  // The chart's key is the largest note, and the whole map puts her nearest to the panels.
  for key in ["m", "-", "-", "-", "-", "-"] { tab.press(key) }
  pan_away(tab)
  tab.tap("Find her")
  settle()
  expect_her_in_sight(tab)

  tab.resize(height, width)
  settle()
  expect_her_in_sight(tab)
}

test "a walk that opens with a wait shows her, and the player can still pan away" {
  set_time_limit(120s)
  tab = begin_on_phone()
  tab.type("Hours ahead", "40")
  tab.tap("Wait 40 h")
  tab.focus(css("#map"))
  pan_away(tab)
  tab.tap("Walk")
  settle()
  expect_her_in_sight(tab)

  before = her_figure(tab)
  for _ in 0..2 { tab.press("shift+down") }
  settle()
  expect (her_figure(tab).y - (before.y - 140.0)).abs() < 2.0 and tab.is_visible("Stop")
}

test "the news of her last steps doesn't hide her" {
  set_time_limit(120s)
  tab = begin_on_phone(width: 360, height: 553)
  tab.tap("Hint for Stillwater")
  walk(tab)
  wait(500ms)
  expect tab.count(css(".toast")) == 2
  her = her_figure(tab)
  expect tab.bounding_boxes(css(".toast, .glass")).count(box => box.overlaps(her)) == 0
}
