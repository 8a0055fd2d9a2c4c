import test_tabs { css, open_tab, wait }

with test_tabs

test "dragging the map moves the ground with the pointer" {
  tab = open_tab("/")
  wait(100ms)
  before = tab.color_at(css("#map"), 500.0, 300.0)
  tab.point_at(css("#map"), 500.0, 300.0)
  tab.pointer_down()
  tab.point_at(css("#map"), 500.0, 370.0)
  tab.pointer_up()
  wait(100ms)
  expect tab.color_at(css("#map"), 500.0, 370.0) == before
  expect tab.color_at(css("#map"), 500.0, 300.0) != before
}
