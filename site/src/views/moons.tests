import test_tabs { BrowserTab, TestColor, css, wait }
import ../player { begin, click_map, color, resume, settle, suit, text_of, walk }

with test_tabs

test "a whole expedition, from the landing to the chart" {
  set_time_limit(5m)
  tab = begin()
  tab.set_frame_rate(1)
  tab.click("Hint for Stillwater")
  for place in [
    "Stillwater", "The Hush", "Old Cellar", "Owl Hollow", "Lost Glove", "The Icebox", "Dim Harbor",
    "Moth's End",
  ] {
    expect not tab.is_visible("Every find is safe")
    tab.click("Hint for {place}")
    walk(tab)
  }

  expect tab.is_visible("Every find is safe")
  tally = tab.texts(css(".tally dd"))
  tab.click("See her chart")
  tab.click("Refuges")
  refuges = tab.count(css(".entries li"))
  tab.click("Crossings")
  expect tally[1..] == ["{refuges}", "{tab.count(css(".entries li"))}", "0", "8"]
  expect text_of(tab, ".charted") == "{tally[0]} charted"
}

test "another moon starts afresh, but not if its number is wrong or the player backs out" {
  set_time_limit(120s)
  tab = begin()
  click_map(tab, 8, -2)
  walk(tab)
  tab.click("Another moon")
  for mistake in ["", "0", "10000", "two"] {
    tab.type("Moon number", mistake)
    expect tab.is_disabled("Land")
  }

  tab.click("Stay here")
  expect text_of(tab, ".clock, .moon-number") == "Day 1, hour 8 | Moon 1"

  click_map(tab, 0, 0)
  tab.click("Walk")
  tab.click("Another moon")
  tab.click("Land")
  wait(2s)
  tab.reload()
  expect text_of(tab, ".moon-number") == "Moon 2" and tab.count(css(".find.hidden")) == 8
  expect suit(tab) == "Day 1, hour 0 | Charge 24 / 24 | In sunlight, +1 a step"
  expect tab.is_visible("Show Blind Well")
}

// Some ground around the lander, first on the map and then on the chart.
fn map_and_chart(tab: BrowserTab) -> (List<TestColor>, List<TestColor>) {
  map = ground_colors(tab)
  tab.click("Chart")
  chart = ground_colors(tab)
  tab.click("Chart")
  settle()
  (map, chart)
}

fn ground_colors(tab: BrowserTab) -> List<TestColor> {
  settle()
  [(-6, -5), (0, -7), (6, -5), (-6, 5), (0, 7), (6, 5)].map(((x, y)) => color(tab, x, y))
}

fn land_on(tab: BrowserTab, number: MoonNumber) {
  tab.click("Another moon")
  tab.type("Moon number", "{number}")
  tab.click("Land")
}

// Moons 10 and 2 have their landers on the same spot, so only the ground tells them apart.
test "after landing on another moon, the map and the chart are that moon's" {
  set_time_limit(5m)
  tab = begin()
  land_on(tab, each(1, 10))
  left_behind = map_and_chart(tab)
  land_on(tab, 2)
  landed = map_and_chart(tab)
  expect landed.0 != left_behind.0 and landed.1 != left_behind.1

  tab.reload()
  expect map_and_chart(tab) == landed
}
