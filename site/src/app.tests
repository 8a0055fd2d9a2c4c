import test_tabs { css }
import ./player { begin }

with test_tabs

test "on a phone, the map and the Walk button fit on the screen together" {
  set_time_limit(120s)
  tab = begin()
  tab.resize(360, 700)
  walk_button = tab.bounding_box("Walk")
  expect not tab.overflows_horizontally(css("html")) and walk_button.y + walk_button.height < 700.0
  expect not tab.bounding_box(css(".suit")).overlaps(tab.bounding_box(css(".tools")))
}

test "on a phone, a hint from far down the log brings the map back into sight" {
  set_time_limit(120s)
  tab = begin()
  tab.resize(360, 700)
  tab.click("Hint for The Icebox")
  expect tab.bounding_box(css("#map")).y >= 0.0
}

test "the page survives being used at random" {
  set_time_limit(5m)
  tab = begin()
  tab.run_random_steps(40)
  expect tab.count(css("#map")) == 1
}
