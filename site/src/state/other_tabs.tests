// Steps and plans in two tabs at once. Hints in two windows are in hints.tests.
import test_tabs { BrowserTab, css, open_tab, wait }
import ../player {
  at_the_first_find, begin, click_map, hinted_trip, hints_saved, no_plan, open_second_tab,
  plan_round_trip, resume, round_trip, suit, summary, text_of, walk, way_there,
}
import ../saves { finished_moon_9999, save_of, waits }
import ./deeds { Deed, do_deed, journal_before }

with test_tabs

// Tabs that hear each other

test "another tab's save takes over, even in the middle of a walk" {
  set_time_limit(120s)
  tab = begin()
  click_map(tab, 8, -2)
  walk(tab)
  earlier = tab.stored(:local, "expedition")
  click_map(tab, 0, 0)
  tab.click("Walk")
  wait(800ms)
  tab.store(:local, "expedition", earlier)
  wait(2s)
  expect suit(tab) == at_the_first_find and tab.is_disabled("Walk")
}

test "two tabs that walk at once end up with the same expedition" {
  set_time_limit(120s)
  first = resume(save_of([]))
  second = open_second_tab()
  for (tab, key) in [(first, "left"), (second, "right")] {
    for _ in 0..3 { tab.press(key) }
  }

  first.press("g")
  second.press("g")
  wait(3s)
  expect first.screen() == second.screen() and text_of(first, ".clock") == "Day 1, hour 3"
}

test "where two tabs plan from the same point, each keeps its plan, and a reload gives the latest" {
  set_time_limit(120s)
  first = resume(save_of([]))
  second = open_second_tab()
  plan_round_trip(first)
  second.click("Hint for Stillwater")
  wait(1s)
  expect summary(first) == round_trip and summary(second) == hinted_trip

  // The second tab's plan is that hint already, so asking again isn't a change.
  first.click("Undo")
  second.click("Hint for Stillwater")
  second.reload()
  expect summary(second) == way_there and hints_saved(second) == 1
}

test "planning in one tab while she walks in another neither stops her nor loses a step" {
  set_time_limit(120s)
  walker = resume(save_of([]))
  planner = open_second_tab()
  plan_round_trip(walker)
  walker.click("Walk")
  for _ in 0..6 {
    for key in ["w", "escape", "backspace"] { planner.press(key) }
    wait(400ms)
  }

  wait(1s)
  planner.reload()
  for tab in [walker, planner] {
    expect text_of(tab, ".clock, .lead strong") == "Day 1, hour 16 | 1 of 8 safe."
  }
}

// A tab that missed a save

// A tab that's frozen, or in the back/forward cache, isn't told of another tab's saves.
test "a tab that slept through a whole expedition doesn't save over it" {
  set_time_limit(120s)
  tab = begin()
  tab.click("Wait 1 h")
  tab.store(:local, "expedition", finished_moon_9999, is_heard: false)
  walk(tab)
  expect text_of(tab, ".clock, .moon-number") == "Day 11, hour 10 | Moon 9999"
  tab.reload()
  expect text_of(tab, ".clock, .moon-number") == "Day 11, hour 10 | Moon 9999"
}

test "whatever is done in a tab that missed a save, that save stays, and the tab goes on from it" {
  set_time_limit(5m)
  (deed, was_full) = (each(Deed.all), each(false, true))

  // Her last step is taken here, so that the storage can refuse it.
  journal = journal_before(deed)
  tab = resume(save_of(journal[1..]))
  tab.set_storage_full(was_full)
  tab.press("right")
  tab.click("Walk")
  if deed == :rescue { tab.click("Walk anyway") }
  wait(1s)
  tab.set_storage_full(false)

  if deed != :rescue { do_deed(tab, :leg) }
  if deed is :opening_wait | :drag { tab.press("left") }
  missed = save_of(waits(30))
  tab.store(:local, "expedition", missed, is_heard: false)
  do_deed(tab, deed)
  wait(1s)
  expect tab.stored(:local, "expedition") == missed
  expect text_of(tab, ".clock, .moon-number") == "Day 1, hour 30 | Moon 1"
  expect text_of(tab, ".toast").contains("moved on in another tab")

  // A hint is given from where she has got to, and any other change is dropped.
  expect tab.is_enabled("Walk") == (deed == :hint) and tab.is_enabled("Undo") == (deed == :hint)
  expect hints_saved(tab) == if deed == :hint { 1 } else { 0 }
  if deed == :hint { tab.click("Undo") }

  do_deed(tab, :step)
  tab.reload()
  expect text_of(tab, ".clock") == "Day 1, hour 31"
}

// Plays in a second browser, and gives `tab` all that was saved there without telling it.
fn sleep_through(tab: BrowserTab, play: fn(BrowserTab)) {
  other = open_tab("/", browser: "other")
  other.set_frame_rate(2)
  other.click("Step outside")
  play(other)
  for key in other.stored_keys(:local) {
    tab.store(:local, key, other.stored(:local, key), is_heard: false)
  }
}

test "a plan that's made in a tab that slept through a walk is dropped, and the walk stays" {
  set_time_limit(120s)
  tab = begin()
  sleep_through(tab, other => {
    click_map(other, 8, -2)
    walk(other)
  })

  tab.click("Wait 1 h")
  for _ in 0..2 {
    expect suit(tab) == at_the_first_find and tab.count(css(".carried")) == 1
    expect summary(tab) == no_plan and tab.is_disabled("Undo")
    tab.reload()
  }
}

test "planning in a tab that slept through half a walk leaves the other half saved" {
  set_time_limit(120s)
  tab = begin()
  sleep_through(tab, other => {
    plan_round_trip(other)
    other.click("Walk")
    wait(800ms)
    other.click("Stop")
  })

  tab.click("Wait 1 h")
  tab.reload()
  expect summary(tab) == "After 13 hours she'll be in sunlight, with 2 charge."
}

test "a tab that slept through only a hint goes on with its own plan, and that hint still counts" {
  set_time_limit(5m)
  (deed, hour, hints, outcome) =
    each((Deed.undo, 0, 1, way_there), (Deed.hint, 0, 2, hinted_trip), (Deed.step, 16, 1, no_plan))

  tab = begin()
  plan_round_trip(tab)
  sleep_through(tab, other => other.click("Hint for The Hush"))
  do_deed(tab, deed)
  tab.reload()
  expect text_of(tab, ".clock") == "Day 1, hour {hour}"
  expect summary(tab) == outcome and hints_saved(tab) == hints
}

// A tab whose own save failed

test "a tab whose last save failed doesn't plan over the steps that another has saved since" {
  set_time_limit(120s)
  tab = resume(save_of([]))
  tab.set_storage_full(true)
  do_deed(tab, :step)
  tab.set_storage_full(false)
  tab.store(:local, "expedition", save_of(waits(30)))
  do_deed(tab, :leg)
  tab.reload()
  expect text_of(tab, ".clock") == "Day 1, hour 30"
}

test "steps that a full storage couldn't take aren't lost when another tab plans" {
  set_time_limit(120s)
  (deed, hints) = each((Deed.leg, 0), (Deed.hint, 1))
  walker = resume(save_of([]))
  planner = open_second_tab()
  walker.set_storage_full(true)
  do_deed(walker, :step)
  walker.set_storage_full(false)
  do_deed(planner, deed)
  wait(1s)
  do_deed(walker, :leg)
  planner.reload()
  expect text_of(planner, ".clock") == "Day 1, hour 1" and hints_saved(planner) == hints
}
