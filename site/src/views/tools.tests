import test_tabs
import ../paints { chart_paper, crossing_red, find_teal }
import ../player { begin, click_map, color, settle, text_of, walk }

with test_tabs

test "the chart shows only the ground that she has seen, and then her crossing" {
  set_time_limit(120s)
  tab = begin()
  tab.click("Chart")
  settle()
  lasting_shadow = color(tab, 8, -5)
  expect lasting_shadow.b > lasting_shadow.r and lasting_shadow.g < 128
  expect color(tab, 12, 12) == chart_paper and color(tab, 13, 16) == chart_paper
  expect text_of(tab, ".charted") == "3% charted"

  for _ in 0..3 { tab.click("Wait 1 h") }
  click_map(tab, 17, 17)
  walk(tab)
  settle()
  tab.click("Refuges")
  tab.click("Show The Lander")
  settle()
  expect color(tab, 12, 12) == crossing_red
  expect color(tab, 13, 16) != chart_paper
}

test "the map says when it's only a preview, and going back to now keeps the plan" {
  set_time_limit(120s)
  tab = begin()
  click_map(tab, 8, -2)
  expect text_of(tab, ".previewed") == "Preview of Day 1, hour 8"
  tab.click("Back to now")
  expect text_of(tab, ".previewed") == "" and tab.is_enabled("Walk")
}

test "Find her and Zoom in put the nearest find half as far again from the middle" {
  set_time_limit(120s)
  tab = begin()
  tab.click("Show The Icebox")
  tab.click("Find her")
  tab.click("Zoom in")
  settle()
  expect color(tab, 12, -3) == find_teal
}
