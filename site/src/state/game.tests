import json
import test_tabs { BrowserTab, becomes_true, css, open_blank_tab, open_tab, wait }
import ../player {
  begin, click_map, color, drag, hinted_trip, hints_saved, leg_sizes, no_plan, plan_round_trip,
  resume, round_trip, saved_legs, settle, suit, summary, text_of, undo_all, walk, way_there,
}
import ../saves {
  finished_moon_1, finished_moon_9999, journal_of, one_step_from_the_end, save_of, straight, waits,
}
import ./saving { Saved }

with test_tabs

const at_the_first_find = "Day 1, hour 8 | Charge 10 / 24 | In lasting shadow, −3 a step"

test "a reload goes on from where she was" {
  set_time_limit(120s)
  tab = begin()
  click_map(tab, 8, -2)
  walk(tab)
  tab.reload()
  expect suit(tab) == at_the_first_find and tab.count(css(".carried")) == 1
}

test "a whole expedition that was saved earlier replays to the ending that it had then" {
  set_time_limit(120s)
  (save, ending, tally) = each(
    (finished_moon_1, "Day 8, hour 27 | Charge 15 / 24", "64% | 5 | 5 | 0 | 8"),
    (finished_moon_9999, "Day 11, hour 10 | Charge 20 / 24", "68% | 6 | 6 | 1 | 8"),
  )

  tab = resume(save)
  expect tab.is_visible("Every find is safe")
  expect summary(tab) == no_plan and tab.is_disabled("Undo")
  expect text_of(tab, ".clock, .charge") == ending and text_of(tab, ".tally dd") == tally
}

test "a save's text is as it has always been, and its moon and name may be left out" {
  text = `{"moon":7,"journal":[{"step":"east"},"rescue","hint","rescue_to_refuge"],"name":"a"}`
  expect save_of([:step(:east), :rescue, :old_hint, :rescue_to_refuge], moon: 7, name: "a") == text
  expect json.decode<Saved>(`{"journal":[{"step":"wait"}]}`) == Saved { moon: 1, journal: waits(1) }
}

test "another tab's save takes over, even in the middle of a walk" {
  set_time_limit(120s)
  tab = begin()
  click_map(tab, 8, -2)
  walk(tab)
  earlier = tab.stored(:local, "expedition")
  click_map(tab, 0, 0)
  tab.click("Walk")
  wait(800ms)
  tab.store(:local, "expedition", earlier)
  wait(2s)
  expect suit(tab) == at_the_first_find and tab.is_disabled("Walk")
}

// A tab that's frozen, or in the back/forward cache, isn't told of another tab's saves.
test "a tab that slept through a whole expedition doesn't save over it" {
  set_time_limit(120s)
  tab = begin()
  tab.click("Wait 1 h")
  tab.store(:local, "expedition", finished_moon_9999, is_heard: false)
  walk(tab)
  expect text_of(tab, ".clock, .moon-number") == "Day 11, hour 10 | Moon 9999"
  tab.reload()
  expect text_of(tab, ".clock, .moon-number") == "Day 11, hour 10 | Moon 9999"
}

// All that a player can do that's saved.
type Deed = step | hint | rescue | landing | leg | undo | clear | opening_wait | linger | drag

fn do_deed(tab: BrowserTab, deed: Deed) {
  match deed {
    :step => {
      if tab.is_disabled("Walk") { tab.click("Wait 1 h") }
      walk(tab)
    }
    :leg => tab.click("Wait 1 h")
    :undo => tab.click("Undo")
    :clear => tab.click("Clear")
    :linger => {
      tab.press(",")
      tab.click("Linger")
    }
    :drag => drag(tab, (0, 0), (0, -4))
    :opening_wait => tab.click("Leave an hour later")
    :hint => tab.click("Hint for Stillwater")
    :rescue => tab.click("Call the rover")
    :landing => {
      tab.click("Another moon")
      tab.click("Land")
    }
  }
}

// Twelve steps to the east empty her suit.
fn journal_before(deed: Deed) -> List<Entry> {
  straight(:east, if deed == :rescue { 12 } else { 1 })
}

test "whatever is done in a tab that missed a save, that save stays, and the tab goes on from it" {
  set_time_limit(5m)
  (deed, was_full) = (each(Deed.all), each(false, true))

  // Her last step is taken here, so that the storage can refuse it.
  journal = journal_before(deed)
  tab = resume(save_of(journal[1..]))
  tab.set_storage_full(was_full)
  tab.press("right")
  tab.click("Walk")
  if deed == :rescue { tab.click("Walk anyway") }
  wait(1s)
  tab.set_storage_full(false)

  if deed != :rescue { do_deed(tab, :leg) }
  if deed is :opening_wait | :drag { tab.press("left") }
  missed = save_of(waits(30))
  tab.store(:local, "expedition", missed, is_heard: false)
  do_deed(tab, deed)
  wait(1s)
  expect tab.stored(:local, "expedition") == missed
  expect text_of(tab, ".clock, .moon-number") == "Day 1, hour 30 | Moon 1"
  expect text_of(tab, ".toast").contains("moved on in another tab")

  // A hint is given from where she has got to, and any other change is dropped.
  expect tab.is_enabled("Walk") == (deed == :hint) and tab.is_enabled("Undo") == (deed == :hint)
  expect hints_saved(tab) == if deed == :hint { 1 } else { 0 }
  if deed == :hint { tab.click("Undo") }

  do_deed(tab, :step)
  tab.reload()
  expect text_of(tab, ".clock") == "Day 1, hour 31"
}

test "whatever is done while the storage is full still happens, and is saved once there's room" {
  set_time_limit(5m)
  (deed, after_two_steps) = each(
    (Deed.step, "Day 1, hour 4 | Moon 1"),
    (Deed.hint, "Day 1, hour 3 | Moon 1"),
    (Deed.rescue, "Day 3, hour 2 | Moon 1"),
    (Deed.landing, "Day 1, hour 2 | Moon 2"),
  )

  tab = resume(save_of(journal_before(deed)))
  tab.set_storage_full(true)
  do_deed(tab, deed)
  for is_full in [true, false] {
    tab.set_storage_full(is_full)
    for key in ["escape", "w", "g"] { tab.press(key) }
    wait(1s)
  }

  tab.reload()
  expect text_of(tab, ".clock, .moon-number") == after_two_steps
}

test "if the browser erases her save, she goes on, and is saved again" {
  set_time_limit(120s)
  tab = resume(save_of([:step(:east)]))
  tab.store(:local, "expedition", none, is_heard: each(true, false))
  do_deed(tab, :step)
  tab.reload()
  expect text_of(tab, ".clock") == "Day 1, hour 2"
}

test "two tabs that walk at once end up with the same expedition" {
  set_time_limit(120s)
  first = resume(save_of([]))
  second = open_second_tab()
  for (tab, key) in [(first, "left"), (second, "right")] {
    for _ in 0..3 { tab.press(key) }
  }

  first.press("g")
  second.press("g")
  wait(3s)
  expect first.screen() == second.screen() and text_of(first, ".clock") == "Day 1, hour 3"
}

test "a save that makes no sense starts a new expedition" {
  set_time_limit(120s)
  tab = begin()
  impossible = save_of([:step(:east), :rescue])
  tab.store(:local, "expedition", each(impossible, `{"moon":0}`), is_heard: false)
  tab.reload()
  tab.press("escape")
  expect text_of(tab, ".clock") == "Day 1, hour 0"
}

const lost_notice = "Her saved expedition couldn't be resumed, so she has started afresh."

test "a save that can't be replayed isn't dropped without a word" {
  set_time_limit(120s)
  tab = resume(save_of([:step(:east), :rescue]))
  wait(1s)
  expect tab.is_visible(lost_notice)
}

test "any save is either resumed, or else reported and kept" {
  set_time_limit(5m)
  (save, hour, is_lost) = each(
    (save_of([]), 0, false),
    (save_of(journal_before(:rescue)), 12, false),
    (save_of(journal_before(:rescue) + [:step(:west)]), 0, true),
    (`{"moon":1,"journal":[{"step":"up"}]}`, 0, true),
    (finished_moon_1[..500], 0, true),
  )

  tab = resume(save)
  wait(10s)
  expect text_of(tab, ".clock") == "Day 1, hour {hour}" and tab.is_visible(lost_notice) == is_lost
  if not is_lost { return }

  if tab.is_visible("Step outside") { tab.click("Step outside") }
  for key in ["w", "g"] { tab.press(key) }
  wait(1s)
  expect tab.stored(:local, "expedition") == save_of(waits(1), name: "after-")
  expect tab.stored_keys(:local).any(key => tab.stored(:local, key) == save)
}

test "another tab's save that can't be replayed is reported and kept too" {
  set_time_limit(120s)
  (tab, save) = (begin(), save_of([:rescue]))
  tab.store(:local, "expedition", save)
  do_deed(tab, :step)
  expect tab.is_visible(lost_notice)
  expect tab.stored_keys(:local).any(key => tab.stored(:local, key) == save)
}

// She's in the dark with a find in her bag, so even one stray hour would show.
test "planning, looking ahead and asking for a hint leave her as she is, and so does a reload" {
  set_time_limit(120s)
  tab = begin()
  click_map(tab, 8, -2)
  walk(tab)
  click_map(tab, 0, 0)
  for button in [
    "Wait 1 h",
    "Undo",
    "Hint for Stillwater",
    "Play the coming light",
    "Back to now",
    "Clear",
  ] {
    tab.click(button)
    wait(1s)
    expect suit(tab) == at_the_first_find and tab.count(css(".carried")) == 1
  }

  tab.reload()
  expect suit(tab) == at_the_first_find and tab.count(css(".carried")) == 1
}

test "a reload brings back the plan, its legs and the light at its end, and she stands still" {
  set_time_limit(120s)
  tab = begin()
  now = color(tab, -10, -7)
  tab.click("Wait 1 h")
  tab.click("Clear")
  plan_round_trip(tab)
  settle()
  at_its_end = color(tab, -10, -7)
  tab.reload()
  wait(3s)
  expect text_of(tab, ".clock, .charge") == "Day 1, hour 0 | Charge 24 / 24"
  expect summary(tab) == round_trip and text_of(tab, ".previewed") == "Preview of Day 1, hour 16"
  expect color(tab, -10, -7) == at_its_end and at_its_end != now
  expect undo_all(tab) == [way_there, no_plan]
}

test "a reload in the middle of a walk brings back the rest of it" {
  set_time_limit(120s)
  tab = begin()
  plan_round_trip(tab)
  tab.click("Walk")
  wait(800ms)
  tab.reload()
  wait(3s)
  expect text_of(tab, ".clock, .charge") == "Day 1, hour 3 | Charge 22 / 24"
  expect summary(tab) == "After 13 hours she'll be in sunlight, with 2 charge."
  tab.click("Undo")
  expect summary(tab) == "After 5 hours she'll be in lasting shadow, with 10 charge."

  tab.click("Clear")
  do_deed(tab, :step)
  expect summary(tab) == no_plan and tab.is_disabled("Undo")
}

test "a hint that's asked for again after a reload is counted once" {
  set_time_limit(120s)
  tab = begin()
  tab.click("Hint for Stillwater")
  tab.reload()
  expect summary(tab) == hinted_trip
  tab.click("Hint for Stillwater")
  expect summary(tab) == hinted_trip and hints_saved(tab) == 1 and undo_all(tab).size == 6
}

test "a hint comes as legs, but is one change" {
  set_time_limit(120s)
  tab = begin()
  tab.click("Hint for Stillwater")
  expect summary(tab) == hinted_trip and leg_sizes(tab) == [3, 3, 2, 2, 3, 3]
  expect undo_all(tab) == [no_plan]

  tab.click("Hint for Stillwater")
  tab.reload()
  tab.click("Undo")
  expect summary(tab).starts_with("After 13 hours") and summary(tab).ends_with("with 12 charge.")
}

// This is how a hint was saved before hints came as legs.
test "a saved leg that turns and waits comes back as it was, and can be reshaped" {
  set_time_limit(120s)
  tab = resume(save_of([]))
  start = `{"spot":{"x":47,"y":45},"hour":0,"charge":24}`
  plan = `{"moon":1,"start":` + start + `,"legs":[["wait","east","wait","east","north"]]}`
  tab.store(:local, "plan", plan, is_heard: false)
  tab.reload()
  before = summary(tab)
  expect before.starts_with("After 5 hours") and text_of(tab, ".leaving") == "She leaves in 1 hour."

  drag(tab, (2, -1), (4, 0))
  expect saved_legs(tab) == [[:wait, :east, :wait], [:east, :east, :east]]
  tab.click("Undo")
  expect summary(tab) == before and tab.stored(:local, "plan") == plan
  expect undo_all(tab) == [no_plan]
}

test "a reload gives the plan as Undo or Clear left it" {
  set_time_limit(120s)
  tab = begin()
  plan_round_trip(tab)
  for (buttons, outcome) in [(["Clear", "Undo"], round_trip), (["Undo", "Clear"], no_plan)] {
    for button in buttons { tab.click(button) }
    tab.reload()
    expect summary(tab) == outcome and tab.is_enabled("Undo") == (outcome != no_plan)
  }
}

// She's back at the very point that the plan started from.
test "landing on the same moon leaves no plan and nothing to undo, even after a reload" {
  set_time_limit(120s)
  tab = begin()
  plan_round_trip(tab)
  player.land_on(tab, 1)
  expect summary(tab) == no_plan and tab.is_disabled("Undo")
  tab.reload()
  expect summary(tab) == no_plan and tab.is_disabled("Undo")
}

// Moons 10 and 2 have their landers on the same spot.
test "a saved plan is left out if it's damaged, or starts on another moon or at another point" {
  set_time_limit(120s)
  tab = resume(save_of([], moon: 10))
  tab.click("Wait 1 h")
  plan = tab.stored(:local, "plan") else panic("it has just been saved")
  for (save, text, comes_back) in [
    (save_of([], moon: 10), plan, true),
    (save_of([], moon: 2), plan, false),
    (save_of(waits(1), moon: 10), plan, false),
    (save_of([], moon: 10), plan.replace(`["wait"]`, "[]"), false),
  ] {
    tab.store(:local, "expedition", save, is_heard: false)
    tab.store(:local, "plan", text, is_heard: false)
    tab.reload()
    expect tab.is_enabled("Undo") == comes_back and not tab.is_visible(lost_notice)
  }
}

test "planning works while the storage is full, and a plan is saved with its steps once there's room" {
  set_time_limit(120s)
  (width, height) = each((360, 700), (667, 375), (1280, 800))
  tab = begin()
  tab.resize(width, height)
  tab.set_storage_full(true)
  plan_round_trip(tab)
  notice = tab.bounding_box(css("#notices"))
  expect tab.bounding_boxes(css(".game button, #map")).count(box => box.overlaps(notice)) == 0
  tab.click("Clear")
  tab.click("Undo")
  expect summary(tab) == round_trip
  tab.click("Walk")
  wait(800ms)
  tab.set_storage_full(false)
  tab.click("Undo")
  tab.reload()
  expect text_of(tab, ".clock") == "Day 1, hour 3"
  expect summary(tab) == "After 5 hours she'll be in lasting shadow, with 10 charge."
}

fn open_second_tab() -> BrowserTab {
  tab = open_tab("/")
  tab.set_frame_rate(2)
  tab
}

test "where two tabs plan from the same point, each keeps its plan, and a reload gives the latest" {
  set_time_limit(120s)
  first = resume(save_of([]))
  second = open_second_tab()
  plan_round_trip(first)
  second.click("Hint for Stillwater")
  wait(1s)
  expect summary(first) == round_trip and summary(second) == hinted_trip

  // The second tab's plan is that hint already, so asking again isn't a change.
  first.click("Undo")
  second.click("Hint for Stillwater")
  second.reload()
  expect summary(second) == way_there and hints_saved(second) == 1
}

// Plays in a second browser, and gives `tab` all that was saved there without telling it.
fn sleep_through(tab: BrowserTab, play: fn(BrowserTab)) {
  other = open_tab("/", browser: "other")
  other.set_frame_rate(2)
  other.click("Step outside")
  play(other)
  for key in other.stored_keys(:local) {
    tab.store(:local, key, other.stored(:local, key), is_heard: false)
  }
}

test "a plan that's made in a tab that slept through a walk is dropped, and the walk stays" {
  set_time_limit(120s)
  tab = begin()
  sleep_through(tab, other => {
    click_map(other, 8, -2)
    walk(other)
  })

  tab.click("Wait 1 h")
  for _ in 0..2 {
    expect suit(tab) == at_the_first_find and tab.count(css(".carried")) == 1
    expect summary(tab) == no_plan and tab.is_disabled("Undo")
    tab.reload()
  }
}

test "planning in a tab that slept through half a walk leaves the other half saved" {
  set_time_limit(120s)
  tab = begin()
  sleep_through(tab, other => {
    plan_round_trip(other)
    other.click("Walk")
    wait(800ms)
    other.click("Stop")
  })

  tab.click("Wait 1 h")
  tab.reload()
  expect summary(tab) == "After 13 hours she'll be in sunlight, with 2 charge."
}

test "a tab that slept through only a hint goes on with its own plan, and that hint still counts" {
  set_time_limit(5m)
  (deed, hour, hints, outcome) =
    each((Deed.undo, 0, 1, way_there), (Deed.hint, 0, 2, hinted_trip), (Deed.step, 16, 1, no_plan))

  tab = begin()
  plan_round_trip(tab)
  sleep_through(tab, other => other.click("Hint for The Hush"))
  do_deed(tab, deed)
  tab.reload()
  expect text_of(tab, ".clock") == "Day 1, hour {hour}"
  expect summary(tab) == outcome and hints_saved(tab) == hints
}

test "planning in one tab while she walks in another neither stops her nor loses a step" {
  set_time_limit(120s)
  walker = resume(save_of([]))
  planner = open_second_tab()
  plan_round_trip(walker)
  walker.click("Walk")
  for _ in 0..6 {
    for key in ["w", "escape", "backspace"] { planner.press(key) }
    wait(400ms)
  }

  wait(1s)
  planner.reload()
  for tab in [walker, planner] {
    expect text_of(tab, ".clock, .lead strong") == "Day 1, hour 16 | 1 of 8 safe."
  }
}

test "a tab whose last save failed doesn't plan over the steps that another has saved since" {
  set_time_limit(120s)
  tab = resume(save_of([]))
  tab.set_storage_full(true)
  do_deed(tab, :step)
  tab.set_storage_full(false)
  tab.store(:local, "expedition", save_of(waits(30)))
  do_deed(tab, :leg)
  tab.reload()
  expect text_of(tab, ".clock") == "Day 1, hour 30"
}

test "steps that a full storage couldn't take aren't lost when another tab plans" {
  set_time_limit(120s)
  (deed, hints) = each((Deed.leg, 0), (Deed.hint, 1))
  walker = resume(save_of([]))
  planner = open_second_tab()
  walker.set_storage_full(true)
  do_deed(walker, :step)
  walker.set_storage_full(false)
  do_deed(planner, deed)
  wait(1s)
  do_deed(walker, :leg)
  planner.reload()
  expect text_of(planner, ".clock") == "Day 1, hour 1" and hints_saved(planner) == hints
}

// A browser takes a moment to pass one window's writes on to another. So each of these has a
// storage of its own, and `agreed` is what has been passed between them.
data Windows { walker: BrowserTab, asker: BrowserTab, agreed: Map<Text, Text> = Map() }

// The walker has a hint for this place, and then the asker is opened.
fn open_windows(place: Str) -> Windows {
  var windows = Windows { walker: begin(), asker: open_blank_tab(browser: "other") }
  windows.walker.click("Hint for {place}")
  windows.tell_asker(is_heard: false)
  windows.asker.visit("/")
  windows.asker.set_frame_rate(2)
  windows
}

fn pass_on(from: BrowserTab, to: BrowserTab, edit agreed: Map<Text, Text>, is_heard: Bool) {
  for key in from.stored_keys(:local) {
    text = from.stored(:local, key) else panic("it's listed")
    if agreed.get(key) == text { continue }
    to.store(:local, key, text, is_heard: is_heard)
    agreed[key] = text
  }
}

fn Windows.tell_asker(edit self, is_heard: Bool = true) {
  pass_on(@walker, @asker, edit @agreed, is_heard)
}

// The asker's writes are the later ones, so they win. Then she has time to finish her walk.
fn Windows.ask_and_walk_on(edit self, place: Str) {
  @asker.click("Hint for {place}")
  pass_on(@asker, @walker, edit @agreed, true)
  expect becomes_true(1m, () => not @walker.is_visible("Stop"))
  @tell_asker()
}

fn Windows.expect_in_both(self, outcome: Str, hints: Int) {
  for tab in [@walker, @asker] {
    expect text_of(tab, ".clock, .charge, .safe .place") == outcome and hints_saved(tab) == hints
  }
}

test "a hint in a window that hasn't heard of her latest step is counted, and she walks on" {
  set_time_limit(120s)
  is_step_stored = each(false, true)
  var windows = open_windows("The Icebox")
  windows.walker.click("Walk")
  wait(1s)
  windows.tell_asker()
  wait(step_time)
  if is_step_stored { windows.tell_asker(is_heard: false) }
  windows.ask_and_walk_on("The Icebox")
  outcome = "Day 2, hour 18 | Charge 21 / 24 | The Icebox"
  windows.expect_in_both(outcome, 2)
  for tab in [windows.walker, windows.asker] { tab.reload() }
  windows.expect_in_both(outcome, 2)
}

// How the asker's idea of the save differs from the walker's.
type Lag = up_to_date | unheard | unseen | erased | has_unsaved_step

// She takes her first step after 450 ms, and her last after 2,700.
test "whenever a hint is asked for in another window, she finishes her walk, and it counts once" {
  set_time_limit(5m)
  (lag, walked_for) = (each(Lag.all), each(300ms, 2s, 2750ms))
  var windows = open_windows("Stillwater")
  windows.walker.click("Walk")
  wait(walked_for - step_time)
  windows.tell_asker()
  match lag {
    :erased => windows.asker.store(:local, "expedition", none)
    :has_unsaved_step => {
      windows.asker.set_storage_full(true)
      for key in ["escape", "w", "g"] { windows.asker.press(key) }
    }
    :up_to_date | :unheard | :unseen => {}
  }

  wait(step_time + 10ms)
  windows.asker.set_storage_full(false)
  if lag is :up_to_date | :unheard { windows.tell_asker(is_heard: lag == :up_to_date) }
  windows.ask_and_walk_on("The Hush")

  // A tab whose save has failed only catches up at its next deed.
  if lag == :has_unsaved_step { do_deed(windows.asker, :leg) }
  windows.expect_in_both("Day 1, hour 16 | Charge 9 / 24 | Stillwater", 2)
}

test "two hints at the very same moment are both counted" {
  set_time_limit(120s)
  var windows = open_windows("Stillwater")
  windows.walker.click("Hint for The Hush")
  windows.ask_and_walk_on("Old Cellar")
  windows.expect_in_both("Day 1, hour 0 | Charge 24 / 24", 3)
}

fn hints_at_the_ending(tab: BrowserTab) -> Text { text_of(tab, ".tally div:nth-child(5) dd") }

test "the ending counts an older save's hints with the new ones, in each tab and after a reload" {
  set_time_limit(120s)
  walker = resume(one_step_from_the_end())
  asker = open_second_tab()
  asker.click("Hint for The Icebox")
  asker.click("Clear")
  walker.click("Hint for The Icebox")
  walk(walker)
  expect hints_at_the_ending(walker) == "10" and hints_at_the_ending(asker) == "10"
  walker.reload()
  expect hints_at_the_ending(walker) == "10"
}

test "a hint that an older version of the page puts in the journal counts, and she walks on" {
  set_time_limit(120s)
  tab = resume(one_step_from_the_end())
  for key in ["q", "g"] { tab.press(key) }
  tab.store(:local, "expedition", save_of(journal_of(one_step_from_the_end()) + [:old_hint]))
  wait(1s)
  expect hints_at_the_ending(tab) == "9"
}

// The steps of moon 1's save are put in place of hers, which brings up the ending.
test "an expedition has none of the hints of the one before, and keeps its own" {
  set_time_limit(5m)
  (lost_save, is_full) =
    each<(Text?, Bool)>((none, false), (none, true), (save_of([:rescue]), false), ("?", false))
  tab = begin()
  for place in ["Stillwater", "The Hush"] { tab.click("Hint for {place}") }
  tab.set_storage_full(is_full)
  if lost_save is some(text) {
    tab.store(:local, "expedition", text, is_heard: false)
    tab.reload()
  } else {
    player.land_on(tab, 1)
    expect hints_saved(tab) == if is_full { 2 } else { 0 }
  }

  tab.click("Hint for Old Cellar")
  tab.set_storage_full(false)
  for key in ["escape", "w", "g"] { tab.press(key) }
  wait(1s)
  name = json.decode<Saved>(tab.stored(:local, "expedition") else "").name
  finished = save_of(journal_of(finished_moon_1), name: name)
  tab.store(:local, "expedition", finished, is_heard: false)
  tab.reload()
  expect hints_at_the_ending(tab) == "9"
}

test "if the browser erases her hints, they're saved again with her next step" {
  set_time_limit(120s)
  tab = begin()
  tab.click("Hint for Stillwater")
  for key in tab.stored_keys(:local) { tab.store(:local, key, none) }
  walk(tab)
  expect hints_saved(tab) == 1
}

test "a hint for a find on the moon that she has left is dropped" {
  set_time_limit(120s)
  tab = begin()
  tab.store(:local, "expedition", save_of([], moon: 2), is_heard: false)
  tab.click("Hint for Stillwater")
  expect text_of(tab, ".moon-number") == "Moon 2" and summary(tab) == no_plan
  expect hints_saved(tab) == 0
}
