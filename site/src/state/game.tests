import test_tabs { css, wait }
import ../player { at_the_first_find, begin, click_map, suit, walk }

with test_tabs

// She's in the dark with a find in her bag, so even one stray hour would show.
test "planning, looking ahead and asking for a hint leave her as she is, and so does a reload" {
  set_time_limit(120s)
  tab = begin()
  click_map(tab, 8, -2)
  walk(tab)
  click_map(tab, 0, 0)
  for button in [
    "Wait 1 h",
    "Undo",
    "Hint for Stillwater",
    "Play the coming light",
    "Back to now",
    "Clear",
  ] {
    tab.click(button)
    wait(1s)
    expect suit(tab) == at_the_first_find and tab.count(css(".carried")) == 1
  }

  tab.reload()
  expect suit(tab) == at_the_first_find and tab.count(css(".carried")) == 1
}
