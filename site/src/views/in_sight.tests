import test_tabs { BrowserTab, becomes_true, css, wait }
import ../player { begin_on_phone, expect_her_in_sight, expect_panels_apart, settle, text_of }
import ../state/game { step_time }

with test_tabs

test "on an upright phone, no panel hides her at any step of a walk to the north" {
  set_time_limit(5m)
  (width, height, steps, outcome) = each(
    (360, 700, 9, "Day 1, hour 9 | Charge 6 / 24"),
    (390, 664, 11, "Day 1, hour 11 | Charge 2 / 24"),
  )

  tab = begin_on_phone(width: width, height: height)
  tab.set_frame_rate(10)
  for _ in 0..steps { tab.press("up") }
  tab.tap("Walk")
  wait(2 * step_time)
  for _ in 0..steps + 2 {
    wait(step_time)
    expect_her_in_sight(tab)
  }

  expect text_of(tab, ".clock, .charge") == outcome
}

test "on a phone that's held sideways, she and her charge can be seen, at first and as she wakes" {
  set_time_limit(120s)
  tab = begin_on_phone(width: 844, height: 390)
  expect_her_in_sight(tab)
  expect_panels_apart(tab)
  expect text_of(tab, ".charge") == "Charge 24 / 24"
    and not tab.overflows_horizontally(css(".suit"))

  for _ in 0..12 { tab.press("right") }
  for button in ["Walk", "Walk anyway"] { tab.tap(button) }
  expect becomes_true(1m, () => tab.is_visible("Call the rover"))
  tab.tap("Call the rover")
  settle()
  expect text_of(tab, ".clock") == "Day 3, hour 0"
  expect_her_in_sight(tab)
}
