import test_tabs { css, wait }
import ../player { begin, click_map, suit, text_of, walk }

with test_tabs

const at_the_first_find = "Day 1, hour 8 | Charge 10 / 24 | In lasting shadow, −3 a step"

test "a reload goes on from where she was" {
  set_time_limit(120s)
  tab = begin()
  click_map(tab, 8, -2)
  walk(tab)
  tab.reload()
  expect suit(tab) == at_the_first_find and tab.count(css(".carried")) == 1
}

test "another tab's save takes over, even in the middle of a walk" {
  set_time_limit(120s)
  tab = begin()
  click_map(tab, 8, -2)
  walk(tab)
  earlier = tab.stored(:local, "expedition")
  click_map(tab, 0, 0)
  tab.click("Walk")
  wait(800ms)
  tab.store(:local, "expedition", earlier)
  wait(2s)
  expect suit(tab) == at_the_first_find and tab.is_disabled("Walk")
}

test "a save that makes no sense starts a new expedition" {
  set_time_limit(120s)
  tab = begin()
  impossible = json.encode(Saved { journal: [:step(:east), :rescue] })
  tab.store(:local, "expedition", each(impossible, `{"moon":0}`), is_heard: false)
  tab.reload()
  tab.press("escape")
  expect text_of(tab, ".clock") == "Day 1, hour 0"
}
