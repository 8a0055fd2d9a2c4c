import test_tabs { css, wait }
import ../player {
  begin, click_map, hinted_trip, hints_saved, leg_sizes, no_plan, plan_round_trip, round_trip, suit,
  summary, undo_all, walk, way_there,
}

with test_tabs

test "she stays put while a walk is planned, and then ends up just as it said" {
  set_time_limit(120s)
  tab = begin()
  click_map(tab, 8, -2)
  expect summary(tab) == "After 8 hours she'll be in lasting shadow, with 10 charge."
  expect suit(tab) == "Day 1, hour 0 | Charge 24 / 24 | In sunlight, +1 a step"
  walk(tab)
  expect suit(tab) == "Day 1, hour 8 | Charge 10 / 24 | In lasting shadow, −3 a step"
  expect tab.count(css(".cells .full")) == 10 and tab.is_disabled("Walk")
}

test "Undo takes back one leg, even if its spot was clicked twice, and Clear takes them all" {
  set_time_limit(120s)
  tab = begin()
  click_map(tab, 8, -2)
  click_map(tab, 0, 0)
  click_map(tab, 0, 0)
  expect summary(tab) == "After 16 hours she'll be in sunlight, with 2 charge."
  tab.click("Undo")
  expect summary(tab) == "After 8 hours she'll be in lasting shadow, with 10 charge."
  click_map(tab, 0, 0)
  tab.click("Clear")
  expect tab.is_disabled("Walk") and tab.is_disabled("Clear")
  expect undo_all(tab) == [round_trip, way_there, no_plan]
}

test "Undo takes back an Escape and a hint, but the hint is still counted" {
  set_time_limit(120s)
  tab = begin()
  plan_round_trip(tab)
  for _ in 0..2 { tab.press("escape") }
  tab.click("Undo")
  expect summary(tab) == round_trip
  for _ in 0..2 { tab.click("Hint for Stillwater") }
  expect summary(tab) == hinted_trip
  expect undo_all(tab) == [round_trip, way_there, no_plan] and hints_saved(tab) == 1

  tab.click("Hint for Stillwater")
  expect hints_saved(tab) == 2
}

test "a step forgets the plans that were cleared, and Undo takes legs off what's left" {
  set_time_limit(120s)
  tab = begin()
  tab.click("Hint for Stillwater")
  tab.click("Clear")
  plan_round_trip(tab)
  tab.click("Walk")
  wait(800ms)
  expect undo_all(tab) == ["After 5 hours she'll be in lasting shadow, with 10 charge.", no_plan]
  wait(1s)
  expect suit(tab).starts_with("Day 1, hour 3 | Charge 22")
}

test "Stop halts her partway, and the rest of the plan still holds" {
  set_time_limit(120s)
  tab = begin()
  click_map(tab, 8, -2)
  tab.click("Walk")
  wait(800ms)
  tab.click("Stop")
  wait(2s)
  expect suit(tab) == "Day 1, hour 3 | Charge 22 / 24 | In shadow, −2 a step"
  expect summary(tab) == "After 5 hours she'll be in lasting shadow, with 10 charge."
}

test "a click while she's walking stops her, and can plan past an empty suit" {
  set_time_limit(120s)
  tab = begin()
  click_map(tab, 8, -2)
  tab.click("Walk")
  wait(800ms)
  click_map(tab, 13, -4)
  click_map(tab, 0, 0)
  wait(3s)
  for _ in 0..2 {
    expect summary(tab) == "Her suit would be empty after 9 hours."
    tab.click("Undo")
  }

  expect summary(tab) == "After 5 hours she'll be in lasting shadow, with 10 charge."
  tab.click("Undo")
  expect tab.is_disabled("Walk")
}

// Her suit empties at the twelfth step, which is a mile short of the second leg's end.
test "clicks, keys and waits go on from the route's end, but she stops where her suit empties" {
  set_time_limit(120s)
  tab = begin()
  click_map(tab, 8, -2)
  click_map(tab, 13, -4)
  click_map(tab, 13, 2)
  tab.click("Wait 1 h")
  tab.press("left")
  expect summary(tab) == "Her suit would be empty after 12 hours."
  expect leg_sizes(tab) == [8, 5, 6, 1, 1] and tab.value("Hours ahead") == "21"

  tab.click("Walk")
  tab.click("Walk anyway")
  wait(5s)
  expect suit(tab).starts_with("Day 1, hour 12 | Charge 0")
  click_map(tab, 0, 0)
  tab.press("w")
  expect leg_sizes(tab) == [1, 6, 1, 1]
}

test "once her suit is empty, there's no strip, no key reshapes the plan, and there's no hint" {
  set_time_limit(120s)
  tab = begin()
  for _ in 0..12 { tab.press("right") }
  for key in ["w", "right"] { tab.press(key) }
  expect tab.count(css(".waits")) == 1
  for button in ["Walk", "Walk anyway"] { tab.click(button) }
  wait(5s)
  expect summary(tab) == "Her suit is empty." and tab.count(css(".waits")) == 0

  plan = tab.stored(:local, "plan")
  for key in ["l", "h", "]", "d", "up"] {
    tab.press(key)
    expect tab.stored(:local, "plan") == plan and leg_sizes(tab) == [1, 1]
  }

  tab.click("Hint for The Hush")
  expect tab.is_visible("The lander can find no safe route from here.") and hints_saved(tab) == 0
}

test "a walk that empties her suit has to be confirmed, and the rescue costs her the find" {
  set_time_limit(120s)
  tab = begin()
  click_map(tab, 8, -2)
  click_map(tab, 13, -4)
  tab.click("Walk")
  tab.click("Keep planning")
  wait(3s)
  expect summary(tab) == "Her suit would be empty after 12 hours."

  tab.click("Walk")
  tab.click("Walk anyway")
  wait(3s)
  expect summary(tab) == "Her suit is empty." and tab.count(css(".carried")) == 1
  tab.click("Call the rover")
  expect suit(tab) == "Day 3, hour 0 | Charge 24 / 24 | In sunlight, +1 a step"
  expect tab.count(css(".find.hidden")) == 8 and tab.is_disabled("Walk")
  expect tab.is_disabled("Undo")
}

test "a plan that leaves no way back says so, and then there's no hint to give" {
  set_time_limit(120s)
  tab = begin()
  click_map(tab, 8, -2)
  for _ in 0..3 { tab.click("Wait 1 h") }
  expect summary(tab).ends_with("with 1 charge. She can't get to safety from there.")
  walk(tab)
  tab.click("Hint for Stillwater")
  expect tab.is_visible("The lander can find no safe route from here.") and tab.is_disabled("Walk")
}
