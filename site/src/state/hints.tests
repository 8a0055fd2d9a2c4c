import json
import test_tabs { BrowserTab, becomes_true, open_blank_tab, wait }
import ../player {
  begin, hinted_trip, hints_saved, land_on, leg_sizes, no_plan, open_second_tab, resume, summary,
  text_of, undo_all, walk,
}
import ../saves { finished_moon_1, journal_of, one_step_from_the_end, save_of }
import ./deeds { do_deed }
import ./game { step_time }
import ./saving { Saved }

with test_tabs

// In one tab

test "a hint comes as legs, but is one change" {
  set_time_limit(120s)
  tab = begin()
  tab.click("Hint for Stillwater")
  expect summary(tab) == hinted_trip and leg_sizes(tab) == [3, 3, 2, 2, 3, 3]
  expect undo_all(tab) == [no_plan]

  tab.click("Hint for Stillwater")
  tab.reload()
  tab.click("Undo")
  expect summary(tab).starts_with("After 13 hours") and summary(tab).ends_with("with 12 charge.")
}

test "a hint that's asked for again after a reload is counted once" {
  set_time_limit(120s)
  tab = begin()
  tab.click("Hint for Stillwater")
  tab.reload()
  expect summary(tab) == hinted_trip
  tab.click("Hint for Stillwater")
  expect summary(tab) == hinted_trip and hints_saved(tab) == 1 and undo_all(tab).size == 6
}

test "if the browser erases her hints, they're saved again with her next step" {
  set_time_limit(120s)
  tab = begin()
  tab.click("Hint for Stillwater")
  for key in tab.stored_keys(:local) { tab.store(:local, key, none) }
  walk(tab)
  expect hints_saved(tab) == 1
}

test "a hint for a find on the moon that she has left is dropped" {
  set_time_limit(120s)
  tab = begin()
  tab.store(:local, "expedition", save_of([], moon: 2), is_heard: false)
  tab.click("Hint for Stillwater")
  expect text_of(tab, ".moon-number") == "Moon 2" and summary(tab) == no_plan
  expect hints_saved(tab) == 0
}

// At the ending

fn hints_at_the_ending(tab: BrowserTab) -> Text { text_of(tab, ".tally div:nth-child(5) dd") }

// The steps of moon 1's save are put in place of hers, which brings up the ending.
test "an expedition has none of the hints of the one before, and keeps its own" {
  set_time_limit(5m)
  (lost_save, is_full) =
    each<(Text?, Bool)>((none, false), (none, true), (save_of([:rescue]), false), ("?", false))
  tab = begin()
  for place in ["Stillwater", "The Hush"] { tab.click("Hint for {place}") }
  tab.set_storage_full(is_full)
  if lost_save is some(text) {
    tab.store(:local, "expedition", text, is_heard: false)
    tab.reload()
  } else {
    land_on(tab, 1)
    expect hints_saved(tab) == if is_full { 2 } else { 0 }
  }

  tab.click("Hint for Old Cellar")
  tab.set_storage_full(false)
  for key in ["escape", "w", "g"] { tab.press(key) }
  wait(1s)
  name = json.decode<Saved>(tab.stored(:local, "expedition") else "").name
  finished = save_of(journal_of(finished_moon_1), name: name)
  tab.store(:local, "expedition", finished, is_heard: false)
  tab.reload()
  expect hints_at_the_ending(tab) == "9"
}

test "the ending counts an older save's hints with the new ones, in each tab and after a reload" {
  set_time_limit(120s)
  walker = resume(one_step_from_the_end())
  asker = open_second_tab()
  asker.click("Hint for The Icebox")
  asker.click("Clear")
  walker.click("Hint for The Icebox")
  walk(walker)
  expect hints_at_the_ending(walker) == "10" and hints_at_the_ending(asker) == "10"
  walker.reload()
  expect hints_at_the_ending(walker) == "10"
}

test "a hint that an older version of the page puts in the journal counts, and she walks on" {
  set_time_limit(120s)
  tab = resume(one_step_from_the_end())
  for key in ["q", "g"] { tab.press(key) }
  tab.store(:local, "expedition", save_of(journal_of(one_step_from_the_end()) + [:old_hint]))
  wait(1s)
  expect hints_at_the_ending(tab) == "9"
}

// In two windows

// A browser takes a moment to pass one window's writes on to another. So each of these has a
// storage of its own, and `agreed` is what has been passed between them.
data Windows { walker: BrowserTab, asker: BrowserTab, agreed: Map<Text, Text> = Map() }

// The walker has a hint for this place, and then the asker is opened.
fn open_windows(place: Str) -> Windows {
  var windows = Windows { walker: begin(), asker: open_blank_tab(browser: "other") }
  windows.walker.click("Hint for {place}")
  windows.tell_asker(is_heard: false)
  windows.asker.visit("/")
  windows.asker.set_frame_rate(2)
  windows
}

fn pass_on(from: BrowserTab, to: BrowserTab, edit agreed: Map<Text, Text>, is_heard: Bool) {
  for key in from.stored_keys(:local) {
    text = from.stored(:local, key) else panic("it's listed")
    if agreed.get(key) == text { continue }
    to.store(:local, key, text, is_heard: is_heard)
    agreed[key] = text
  }
}

fn Windows.tell_asker(edit self, is_heard: Bool = true) {
  pass_on(@walker, @asker, edit @agreed, is_heard)
}

// The asker's writes are the later ones, so they win. Then she has time to finish her walk.
fn Windows.ask_and_walk_on(edit self, place: Str) {
  @asker.click("Hint for {place}")
  pass_on(@asker, @walker, edit @agreed, true)
  expect becomes_true(1m, () => not @walker.is_visible("Stop"))
  @tell_asker()
}

fn Windows.expect_in_both(self, outcome: Str, hints: Int) {
  for tab in [@walker, @asker] {
    expect text_of(tab, ".clock, .charge, .safe .place") == outcome and hints_saved(tab) == hints
  }
}

test "a hint in a window that hasn't heard of her latest step is counted, and she walks on" {
  set_time_limit(120s)
  is_step_stored = each(false, true)
  var windows = open_windows("The Icebox")
  windows.walker.click("Walk")
  wait(1s)
  windows.tell_asker()
  wait(step_time)
  if is_step_stored { windows.tell_asker(is_heard: false) }
  windows.ask_and_walk_on("The Icebox")
  outcome = "Day 2, hour 18 | Charge 21 / 24 | The Icebox"
  windows.expect_in_both(outcome, 2)
  for tab in [windows.walker, windows.asker] { tab.reload() }
  windows.expect_in_both(outcome, 2)
}

// How the asker's idea of the save differs from the walker's.
type Lag = up_to_date | unheard | unseen | erased | has_unsaved_step

// She takes her first step after 450 ms, and her last after 2,700.
test "whenever a hint is asked for in another window, she finishes her walk, and it counts once" {
  set_time_limit(5m)
  (lag, walked_for) = (each(Lag.all), each(300ms, 2s, 2750ms))
  var windows = open_windows("Stillwater")
  windows.walker.click("Walk")
  wait(walked_for - step_time)
  windows.tell_asker()
  match lag {
    :erased => windows.asker.store(:local, "expedition", none)
    :has_unsaved_step => {
      windows.asker.set_storage_full(true)
      for key in ["escape", "w", "g"] { windows.asker.press(key) }
    }
    :up_to_date | :unheard | :unseen => {}
  }

  wait(step_time + 10ms)
  windows.asker.set_storage_full(false)
  if lag is :up_to_date | :unheard { windows.tell_asker(is_heard: lag == :up_to_date) }
  windows.ask_and_walk_on("The Hush")

  // A tab whose save has failed only catches up at its next deed.
  if lag == :has_unsaved_step { do_deed(windows.asker, :leg) }
  windows.expect_in_both("Day 1, hour 16 | Charge 9 / 24 | Stillwater", 2)
}

test "two hints at the very same moment are both counted" {
  set_time_limit(120s)
  var windows = open_windows("Stillwater")
  windows.walker.click("Hint for The Hush")
  windows.ask_and_walk_on("Old Cellar")
  windows.expect_in_both("Day 1, hour 0 | Charge 24 / 24", 3)
}
