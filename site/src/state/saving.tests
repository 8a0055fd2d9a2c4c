// Her steps, in one tab. The plan is in saved_plan.tests, and more tabs are in other_tabs.tests.
import test_tabs { css, wait }
import ../player {
  at_the_first_find, begin, click_map, no_plan, resume, suit, summary, text_of, walk,
}
import ../saves { finished_moon_1, finished_moon_9999, save_of, waits }
import ./deeds { Deed, do_deed, journal_before }

with test_tabs

// Resuming

test "a save's text is as it has always been, and its moon and name may be left out" {
  text = `{"moon":7,"journal":[{"step":"east"},"rescue","hint","rescue_to_refuge"],"name":"a"}`
  expect save_of([:step(:east), :rescue, :old_hint, :rescue_to_refuge], moon: 7, name: "a") == text
  expect json.decode<Saved>(`{"journal":[{"step":"wait"}]}`) == Saved { moon: 1, journal: waits(1) }
}

test "a reload goes on from where she was" {
  set_time_limit(120s)
  tab = begin()
  click_map(tab, 8, -2)
  walk(tab)
  tab.reload()
  expect suit(tab) == at_the_first_find and tab.count(css(".carried")) == 1
}

test "a whole expedition that was saved earlier replays to the ending that it had then" {
  set_time_limit(120s)
  (save, ending, tally) = each(
    (finished_moon_1, "Day 8, hour 27 | Charge 15 / 24", "64% | 5 | 5 | 0 | 8"),
    (finished_moon_9999, "Day 11, hour 10 | Charge 20 / 24", "68% | 6 | 6 | 1 | 8"),
  )

  tab = resume(save)
  expect tab.is_visible("Every find is safe")
  expect summary(tab) == no_plan and tab.is_disabled("Undo")
  expect text_of(tab, ".clock, .charge") == ending and text_of(tab, ".tally dd") == tally
}

// A full or erased storage

test "whatever is done while the storage is full still happens, and is saved once there's room" {
  set_time_limit(5m)
  (deed, after_two_steps) = each(
    (Deed.step, "Day 1, hour 4 | Moon 1"),
    (Deed.hint, "Day 1, hour 3 | Moon 1"),
    (Deed.rescue, "Day 3, hour 2 | Moon 1"),
    (Deed.landing, "Day 1, hour 2 | Moon 2"),
  )

  tab = resume(save_of(journal_before(deed)))
  tab.set_storage_full(true)
  do_deed(tab, deed)
  for is_full in [true, false] {
    tab.set_storage_full(is_full)
    for key in ["escape", "w", "g"] { tab.press(key) }
    wait(1s)
  }

  tab.reload()
  expect text_of(tab, ".clock, .moon-number") == after_two_steps
}

test "if the browser erases her save, she goes on, and is saved again" {
  set_time_limit(120s)
  tab = resume(save_of([:step(:east)]))
  tab.store(:local, "expedition", none, is_heard: each(true, false))
  do_deed(tab, :step)
  tab.reload()
  expect text_of(tab, ".clock") == "Day 1, hour 2"
}

// Saves that can't be resumed

pub const lost_notice = "Her saved expedition couldn't be resumed, so she has started afresh."

test "a save that makes no sense starts a new expedition" {
  set_time_limit(120s)
  tab = begin()
  impossible = save_of([:step(:east), :rescue])
  tab.store(:local, "expedition", each(impossible, `{"moon":0}`), is_heard: false)
  tab.reload()
  tab.press("escape")
  expect text_of(tab, ".clock") == "Day 1, hour 0"
}

test "a save that can't be replayed isn't dropped without a word" {
  set_time_limit(120s)
  tab = resume(save_of([:step(:east), :rescue]))
  wait(1s)
  expect tab.is_visible(lost_notice)
}

test "any save is either resumed, or else reported and kept" {
  set_time_limit(5m)
  (save, hour, is_lost) = each(
    (save_of([]), 0, false),
    (save_of(journal_before(:rescue)), 12, false),
    (save_of(journal_before(:rescue) + [:step(:west)]), 0, true),
    (`{"moon":1,"journal":[{"step":"up"}]}`, 0, true),
    (finished_moon_1[..500], 0, true),
  )

  tab = resume(save)
  wait(10s)
  expect text_of(tab, ".clock") == "Day 1, hour {hour}" and tab.is_visible(lost_notice) == is_lost
  if not is_lost { return }

  if tab.is_visible("Step outside") { tab.click("Step outside") }
  for key in ["w", "g"] { tab.press(key) }
  wait(1s)
  expect tab.stored(:local, "expedition") == save_of(waits(1), name: "after-")
  expect tab.stored_keys(:local).any(key => tab.stored(:local, key) == save)
}

test "another tab's save that can't be replayed is reported and kept too" {
  set_time_limit(120s)
  (tab, save) = (begin(), save_of([:rescue]))
  tab.store(:local, "expedition", save)
  do_deed(tab, :step)
  expect tab.is_visible(lost_notice)
  expect tab.stored_keys(:local).any(key => tab.stored(:local, key) == save)
}
