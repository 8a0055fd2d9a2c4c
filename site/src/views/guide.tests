import test_tabs { css, open_blank_tab, open_tab, wait }
import ../player { color, text_of, walk }

with test_tabs

test "a first visit explains the game while the sun circles, which costs her no time" {
  set_time_limit(120s)
  tab = open_tab("/")
  tab.set_frame_rate(1)
  expect text_of(tab, ".rates div") == "+1 in sunlight | −2 in shadow | −3 in lasting shadow"
  wait(16s)
  expect color(tab, 0, 5).r > 80

  tab.click("Step outside")
  wait(3s)
  expect color(tab, 0, 5).r < 80 and text_of(tab, ".clock") == "Day 1, hour 0"

  tab.click("Wait 1 h")
  walk(tab)
  tab.reload()
  expect not tab.is_visible("Step outside")
  tab.click("How to play")
  expect tab.is_visible("Step outside")
}

test "the sun stays still for someone who asks for less motion" {
  set_time_limit(120s)
  tab = open_blank_tab()
  tab.set_reduced_motion(true)
  tab.visit("/")
  tab.set_frame_rate(1)
  wait(16s)
  expect color(tab, 0, 5).r < 80 and color(tab, 0, 5).a == 255
}

test "it teaches the strip, dragging and Linger, and all fits on a phone" {
  set_time_limit(120s)
  tab = open_blank_tab()
  tab.add_touch_screen()
  tab.resize(360, 700)
  tab.visit("/")
  tab.set_frame_rate(1)
  for words in ["when to leave", "Drag the route", "Linger", "Hurry"] {
    expect text_of(tab, ".guide li").contains(words)
  }

  (guide, button) = (tab.bounding_box(css(".guide")), tab.bounding_box("Step outside"))
  expect 0.0 <= guide.y < tab.bounding_box(css(".guide h2")).y
  expect button.y + button.height < guide.y + guide.height <= 700.0
}
