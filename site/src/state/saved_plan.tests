// The plan that a reload brings back.
import test_tabs { css, wait }
import ../player {
  begin, color, drag, land_on, no_plan, plan_round_trip, resume, round_trip, saved_legs, settle,
  summary, text_of, undo_all, way_there,
}
import ../saves { save_of, waits }
import ./deeds { do_deed }
import ./saving { lost_notice }

with test_tabs

test "a reload brings back the plan, its legs and the light at its end, and she stands still" {
  set_time_limit(120s)
  tab = begin()
  now = color(tab, -10, -7)
  tab.click("Wait 1 h")
  tab.click("Clear")
  plan_round_trip(tab)
  settle()
  at_its_end = color(tab, -10, -7)
  tab.reload()
  wait(3s)
  expect text_of(tab, ".clock, .charge") == "Day 1, hour 0 | Charge 24 / 24"
  expect summary(tab) == round_trip and text_of(tab, ".previewed") == "Preview of Day 1, hour 16"
  expect color(tab, -10, -7) == at_its_end and at_its_end != now
  expect undo_all(tab) == [way_there, no_plan]
}

test "a reload in the middle of a walk brings back the rest of it" {
  set_time_limit(120s)
  tab = begin()
  plan_round_trip(tab)
  tab.click("Walk")
  wait(800ms)
  tab.reload()
  wait(3s)
  expect text_of(tab, ".clock, .charge") == "Day 1, hour 3 | Charge 22 / 24"
  expect summary(tab) == "After 13 hours she'll be in sunlight, with 2 charge."
  tab.click("Undo")
  expect summary(tab) == "After 5 hours she'll be in lasting shadow, with 10 charge."

  tab.click("Clear")
  do_deed(tab, :step)
  expect summary(tab) == no_plan and tab.is_disabled("Undo")
}

test "a reload gives the plan as Undo or Clear left it" {
  set_time_limit(120s)
  tab = begin()
  plan_round_trip(tab)
  for (buttons, outcome) in [(["Clear", "Undo"], round_trip), (["Undo", "Clear"], no_plan)] {
    for button in buttons { tab.click(button) }
    tab.reload()
    expect summary(tab) == outcome and tab.is_enabled("Undo") == (outcome != no_plan)
  }
}

// She's back at the very point that the plan started from.
test "landing on the same moon leaves no plan and nothing to undo, even after a reload" {
  set_time_limit(120s)
  tab = begin()
  plan_round_trip(tab)
  land_on(tab, 1)
  expect summary(tab) == no_plan and tab.is_disabled("Undo")
  tab.reload()
  expect summary(tab) == no_plan and tab.is_disabled("Undo")
}

// This is how a hint was saved before hints came as legs.
test "a saved leg that turns and waits comes back as it was, and can be reshaped" {
  set_time_limit(120s)
  tab = resume(save_of([]))
  start = `{"spot":{"x":47,"y":45},"hour":0,"charge":24}`
  plan = `{"moon":1,"start":` + start + `,"legs":[["wait","east","wait","east","north"]]}`
  tab.store(:local, "plan", plan, is_heard: false)
  tab.reload()
  before = summary(tab)
  expect before.starts_with("After 5 hours") and text_of(tab, ".leaving") == "She leaves in 1 hour."

  drag(tab, (2, -1), (4, 0))
  expect saved_legs(tab) == [[:wait, :east, :wait], [:east, :east, :east]]
  tab.click("Undo")
  expect summary(tab) == before and tab.stored(:local, "plan") == plan
  expect undo_all(tab) == [no_plan]
}

// Moons 10 and 2 have their landers on the same spot.
test "a saved plan is left out if it's damaged, or starts on another moon or at another point" {
  set_time_limit(120s)
  tab = resume(save_of([], moon: 10))
  tab.click("Wait 1 h")
  plan = tab.stored(:local, "plan") else panic("it has just been saved")
  for (save, text, comes_back) in [
    (save_of([], moon: 10), plan, true),
    (save_of([], moon: 2), plan, false),
    (save_of(waits(1), moon: 10), plan, false),
    (save_of([], moon: 10), plan.replace(`["wait"]`, "[]"), false),
  ] {
    tab.store(:local, "expedition", save, is_heard: false)
    tab.store(:local, "plan", text, is_heard: false)
    tab.reload()
    expect tab.is_enabled("Undo") == comes_back and not tab.is_visible(lost_notice)
  }
}

test "planning works while the storage is full, and a plan is saved with its steps once there's room" {
  set_time_limit(120s)
  (width, height) = each((360, 700), (667, 375), (1280, 800))
  tab = begin()
  tab.resize(width, height)
  tab.set_storage_full(true)
  plan_round_trip(tab)
  notice = tab.bounding_box(css("#notices"))
  expect tab.bounding_boxes(css(".game button, #map")).count(box => box.overlaps(notice)) == 0
  tab.click("Clear")
  tab.click("Undo")
  expect summary(tab) == round_trip
  tab.click("Walk")
  wait(800ms)
  tab.set_storage_full(false)
  tab.click("Undo")
  tab.reload()
  expect text_of(tab, ".clock") == "Day 1, hour 3"
  expect summary(tab) == "After 5 hours she'll be in lasting shadow, with 10 charge."
}
