import test_tabs { BrowserTab, TestColor, css, wait }
import ../player {
  begin, click_map, color, leg_sizes, outcome, plan_round_trip, settle, suit, summary, text_of,
  walk,
}

with test_tabs

fn ground_to_the_south(tab: BrowserTab) -> List<TestColor> {
  List.filled_by(8, i => color(tab, 0, 5 + 2 * i))
}

// The spot 5 miles south of the lander is lit from hour 29 to hour 49.
test "the previewed light is the light that she gets by waiting until then" {
  set_time_limit(120s)
  tab = begin()
  tab.type("Hours ahead", "28")
  settle()
  expect color(tab, 0, 5).r < 80
  tab.type("Hours ahead", "29")
  settle()
  previewed = ground_to_the_south(tab)
  expect previewed[0].r > 80 and text_of(tab, ".clock") == "Day 1, hour 0"

  tab.click("Wait 29 h")
  walk(tab)
  settle()
  expect text_of(tab, ".clock") == "Day 1, hour 29" and tab.value("Hours ahead") == "0"
  expect ground_to_the_south(tab) == previewed
}

test "the bars, the skyline and the caption follow the plan, and then show her waiting" {
  set_time_limit(120s)
  tab = begin()
  click_map(tab, 8, -2)
  heights =
    List.filled_by(12, i => tab.attribute(css(".bar:nth-of-type({i + 1})"), "height") else "")
  expect heights == [24, 24, 24, 22, 20, 18, 16, 13, 10, 7, 4, 1].map(charge => "{charge * 2}")
  expect tab.count(css(".bar.planned")) == 9 and tab.count(css(".bar.in-shadow")) == 4

  // The sun is 26 pixels down, so a skyline that's further down than that leaves it clear.
  points = (tab.attribute(css(".skyline"), "points") else "").split(' ').list()
  is_clear = points[1..6].map(point => (point.cut(',').1?.to_float() else 0.0) > 26.0)
  expect is_clear == [true, true, true, false, false]

  tab.type("Hours ahead", "4")
  expect text_of(tab, ".caption") == "In 4 hours: shadow, 20 charge"
  tab.type("Hours ahead", "12")
  expect text_of(tab, ".caption") == "In 12 hours, if she waits: suit empty"
  tab.type("Hours ahead", "11")
  tab.click("Wait 3 h")
  expect summary(tab)
    == "After 11 hours she'll be in lasting shadow, with 1 charge. She can't get to safety from there."
}

test "the timeline grows with a long plan, and shrinks when that's cleared" {
  set_time_limit(120s)
  tab = begin()
  tab.type("Hours ahead", "60")
  tab.click("Wait 60 h")
  click_map(tab, 8, -2)
  expect tab.value("Hours ahead") == "68" and tab.count(css(".bar")) == 121
  tab.click("Clear")
  expect text_of(tab, ".caption") == "Now: sunlight, 24 charge" and tab.count(css(".bar")) == 61
}

test "playing runs through a day without spending any of it, and can be paused" {
  set_time_limit(120s)
  tab = begin()
  tab.click("Play the coming light")
  wait(1600ms)
  tab.click("Play the coming light")
  wait(1s)
  expect tab.value("Hours ahead") == "10"
  tab.click("Play the coming light")
  wait(9s)
  expect tab.value("Hours ahead") == "60"
  expect tab.attribute("Play the coming light", "aria-pressed") == "false"
  expect suit(tab) == "Day 1, hour 0 | Charge 24 / 24 | In sunlight, +1 a step"
}

test "playing from the timeline's end starts again from now" {
  set_time_limit(120s)
  tab = begin()
  tab.type("Hours ahead", "60")
  tab.click("Play the coming light")
  wait(1600ms)
  expect tab.value("Hours ahead") == "10" and text_of(tab, ".clock") == "Day 1, hour 0"
}

test "playing the light stops her walk, and walking stops the light" {
  set_time_limit(120s)
  tab = begin()
  click_map(tab, 8, -2)
  tab.click("Walk")
  wait(800ms)
  tab.click("Play the coming light")
  wait(1600ms)
  expect text_of(tab, ".clock") == "Day 1, hour 3" and tab.value("Hours ahead") == "10"
  walk(tab)
  wait(1s)
  expect text_of(tab, ".clock") == "Day 1, hour 8" and tab.value("Hours ahead") == "0"
}

test "Linger and Hurry change the wait just after the hour shown, and leave that hour shown" {
  set_time_limit(120s)
  tab = begin()
  plan_round_trip(tab)
  tab.type("Hours ahead", "11")
  expect tab.is_disabled("Hurry")
  for _ in 0..5 { tab.click("Linger") }
  expect outcome(tab) == "21 hours, 10 charge" and tab.value("Hours ahead") == "11"
  expect leg_sizes(tab) == [8, 3, 5, 5]
  tab.click("Hurry")
  expect outcome(tab) == "20 hours, 6 charge" and tab.value("Hours ahead") == "11"
  tab.click("Undo")
  expect outcome(tab) == "21 hours, 10 charge" and tab.value("Hours ahead") == "21"
  expect tab.is_disabled("Linger") and tab.is_disabled("Hurry")
}

test "the keys linger and hurry only where the buttons could, and lingering stops her walk" {
  set_time_limit(120s)
  tab = begin()
  plan_round_trip(tab)
  for key in ["l", "h", ",", "h"] { tab.press(key) }
  expect outcome(tab) == "16 hours, 2 charge"
  for key in ["l", "l", "h"] { tab.press(key) }
  expect leg_sizes(tab) == [8, 7, 1, 1]

  tab.click("Undo")
  for _ in 0..2 { tab.press("backspace") }
  tab.click("Walk")
  wait(800ms)
  tab.press("l")
  wait(2s)
  expect text_of(tab, ".clock") == "Day 1, hour 3" and leg_sizes(tab) == [1, 5, 8]
}
