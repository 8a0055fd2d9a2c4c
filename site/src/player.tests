// Steps and questions for the page tests.
//
// They play on moon 1. Its first find is in Stillwater, 8 miles east and 2 north of the lander. A
// straight walk there at hour 0 has 2 steps in sunlight, 4 in shadow and 2 in lasting shadow. The
// way back has 1 in lasting shadow, 1 in shadow, 2 in sunlight, 3 in shadow and 1 in sunlight.
import json
import test_tabs { BrowserTab, TestColor, becomes_true, css, open_blank_tab, open_tab, wait }
import ./rules/expedition { SavedPlan }
import ./rules/moon { MoonNumber }
import ./rules/plan { Leg }

// What the page says of the round trip, of its first leg, of Stillwater's hint, and of no plan.
pub const round_trip = "After 16 hours she'll be in sunlight, with 2 charge."
pub const way_there = "After 8 hours she'll be in lasting shadow, with 10 charge."
pub const hinted_trip = "After 16 hours she'll be in sunlight, with 9 charge."
pub const no_plan = "Click or tap the map to plan a walk."

// What her suit says once she has walked that first leg.
pub const at_the_first_find = "Day 1, hour 8 | Charge 10 / 24 | In lasting shadow, −3 a step"

pub fn begin() -> BrowserTab {
  tab = open_tab("/")
  tab.set_frame_rate(2)
  tab.click("Step outside")
  settle()
  tab
}

// A touch screen has larger buttons than a window of the same size.
pub fn begin_on_phone(width: Int = 360, height: Int = 700) -> BrowserTab {
  tab = open_blank_tab()
  tab.add_touch_screen()
  tab.resize(width, height)
  tab.visit("/")
  tab.set_frame_rate(2)
  tab.click("Step outside")
  settle()
  tab
}

pub fn resume(save: Str) -> BrowserTab {
  tab = open_blank_tab()
  tab.store(:local, "expedition", save, is_heard: false)
  tab.visit("/")
  tab.set_frame_rate(2)
  tab
}

// It shares the first tab's storage.
pub fn open_second_tab() -> BrowserTab {
  tab = open_tab("/")
  tab.set_frame_rate(2)
  tab
}

// Lets the sun and the figure finish gliding.
pub fn settle() { wait(1500ms) }

// Places are given in miles east and south of the middle of the frame, where she starts.
pub fn pixel(tab: BrowserTab, east: Int, south: Int) -> (F64, F64) {
  frame = tab.bounding_box(css("#map"))
  (frame.width / 2.0 + 14.0 * F64(east), frame.height / 2.0 + 14.0 * F64(south))
}

pub fn point_to(tab: BrowserTab, east: Int, south: Int) {
  (x, y) = pixel(tab, east, south)
  tab.point_at(css("#map"), x, y)
}

pub fn point_away(tab: BrowserTab) { tab.hover(css(".summary")) }

pub fn click_map(tab: BrowserTab, east: Int, south: Int) {
  point_to(tab, east, south)
  tab.pointer_down()
  tab.pointer_up()
  point_away(tab)
}

// Presses on one place and moves to another, without letting go.
pub fn begin_drag(tab: BrowserTab, from: (Int, Int), to: (Int, Int)) {
  point_to(tab, from.0, from.1)
  tab.pointer_down()
  point_to(tab, to.0, to.1)
}

pub fn drag(tab: BrowserTab, from: (Int, Int), to: (Int, Int)) {
  begin_drag(tab, from, to)
  tab.pointer_up()
  point_away(tab)
}

pub fn color(tab: BrowserTab, east: Int, south: Int) -> TestColor {
  (x, y) = pixel(tab, east, south)
  tab.color_at(css("#map"), x, y)
}

// These measure in pixels from the middle of the frame, for marks that keep their size at any zoom.
pub fn point_to_pixel(tab: BrowserTab, east: F64, south: F64) {
  (x, y) = pixel(tab, 0, 0)
  tab.point_at(css("#map"), x + east, y + south)
}

pub fn click_pixel(tab: BrowserTab, east: F64, south: F64) {
  point_to_pixel(tab, east, south)
  tab.pointer_down()
  tab.pointer_up()
  point_away(tab)
}

pub fn pixel_color(tab: BrowserTab, east: F64, south: F64) -> TestColor {
  (x, y) = pixel(tab, 0, 0)
  tab.color_at(css("#map"), x + east, y + south)
}

// Where a wait's cell is, in pixels from the corner of the slider that lies over it.
pub fn wait_cell(tab: BrowserTab, hours: Int) -> (F64, F64) {
  box = tab.bounding_box(css(".waits span:nth-child({hours + 1})"))
  slider = tab.bounding_box("Opening wait")
  (box.x + box.width / 2.0 - slider.x, slider.height / 2.0)
}

pub fn point_at_wait(tab: BrowserTab, hours: Int) {
  (x, y) = wait_cell(tab, hours)
  tab.point_at("Opening wait", x, y)
}

pub fn click_wait(tab: BrowserTab, hours: Int) {
  point_at_wait(tab, hours)
  tab.pointer_down()
  tab.pointer_up()
}

pub fn plan_round_trip(tab: BrowserTab) {
  click_map(tab, 8, -2)
  click_map(tab, 0, 0)
}

pub fn walk(tab: BrowserTab) {
  tab.click("Walk")
  expect becomes_true(1m, () => not tab.is_visible("Stop"))
}

pub fn land_on(tab: BrowserTab, number: MoonNumber) {
  tab.click("Another moon")
  tab.type("Moon number", "{number}")
  tab.click("Land")
}

pub fn text_of(tab: BrowserTab, selector: Str) -> Text { tab.texts(css(selector)).join(" | ") }

pub fn summary(tab: BrowserTab) -> Text { text_of(tab, ".summary") }

// The summary as the tickets give it, such as "16 hours, 2 charge", or else its whole warning.
pub fn outcome(tab: BrowserTab) -> Text {
  words = summary(tab)
  match words.words().list()[..] {
    ["After", hours, unit, .., charge, "charge."] => "{hours} {unit}, {charge} charge"
    else => words
  }
}

pub fn good_waits(tab: BrowserTab) -> Text { text_of(tab, "#good-waits") }

pub fn suit(tab: BrowserTab) -> Text { text_of(tab, ".suit p") }

// What the page says after each Undo, until that's disabled.
pub fn undo_all(tab: BrowserTab) -> List<Text> {
  var summaries = List<Text>()
  while tab.is_enabled("Undo") {
    tab.click("Undo")
    summaries.push(summary(tab))
  }

  summaries
}

pub fn hints_saved(tab: BrowserTab) -> Int {
  tab.stored_keys(:local).count(key => key.starts_with("hint/"))
}

pub fn saved_legs(tab: BrowserTab) -> List<Leg> {
  saved = json.try_decode<SavedPlan>(tab.stored(:local, "plan") else return [])
  saved?.legs else panic("the page saves plans that can be read")
}

pub fn leg_sizes(tab: BrowserTab) -> List<Int> { saved_legs(tab).map(leg => Int(leg.size)) }
