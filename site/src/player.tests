// Steps and questions for the page tests.
//
// They play on moon 1. Its first find is in Stillwater, 8 miles east and 2 north of the lander. A
// straight walk there at hour 0 has 2 steps in sunlight, 4 in shadow and 2 in lasting shadow. The
// way back has 1 in lasting shadow, 1 in shadow, 2 in sunlight, 3 in shadow and 1 in sunlight.
import json
import test_tabs {
  BoundingBox, BrowserTab, TestColor, becomes_true, css, open_blank_tab, open_tab, wait,
}
import ./rules/expedition { SavedPlan }
import ./rules/plan { Leg }

// Whole expeditions, just as the page saved them in January 2027. Players have saves like these, so
// if one stops replaying, mend the code and leave the save as it is. The first follows each hint in
// the log's order. So does the second, which also has a rescue.
pub const finished_moon_1: Str = embed "saves/moon_1.json"
pub const finished_moon_9999: Str = embed "saves/moon_9999.json"

// Moon 1's save, but for its last step, which goes northwest to the last refuge.
pub fn one_step_from_the_end() -> Text {
  finished_moon_1[..finished_moon_1.find_last(',') else panic("it has many steps")] + "]}"
}

// What the page says of the round trip, of its first leg, of Stillwater's hint, and of no plan.
pub const round_trip = "After 16 hours she'll be in sunlight, with 2 charge."
pub const way_there = "After 8 hours she'll be in lasting shadow, with 10 charge."
pub const hinted_trip = "After 16 hours she'll be in sunlight, with 9 charge."
pub const no_plan = "Click or tap the map to plan a walk."

pub fn begin() -> BrowserTab {
  tab = open_tab("/")
  tab.set_frame_rate(2)
  tab.click("Step outside")
  settle()
  tab
}

// A touch screen has larger buttons than a window of the same size.
pub fn begin_on_phone(width: Int = 360, height: Int = 700) -> BrowserTab {
  tab = open_blank_tab()
  tab.add_touch_screen()
  tab.resize(width, height)
  tab.visit("/")
  tab.set_frame_rate(2)
  tab.click("Step outside")
  settle()
  tab
}

pub fn resume(save: Str) -> BrowserTab {
  tab = open_blank_tab()
  tab.store(:local, "expedition", save, is_heard: false)
  tab.visit("/")
  tab.set_frame_rate(2)
  tab
}

// Lets the sun and the figure finish gliding.
pub fn settle() { wait(1500ms) }

// Places are given in miles east and south of the middle of the frame, where she starts.
pub fn pixel(tab: BrowserTab, east: Int, south: Int) -> (F64, F64) {
  frame = tab.bounding_box(css("#map"))
  (frame.width / 2.0 + 14.0 * F64(east), frame.height / 2.0 + 14.0 * F64(south))
}

pub fn point_to(tab: BrowserTab, east: Int, south: Int) {
  (x, y) = pixel(tab, east, south)
  tab.point_at(css("#map"), x, y)
}

pub fn point_away(tab: BrowserTab) { tab.hover(css(".summary")) }

pub fn click_map(tab: BrowserTab, east: Int, south: Int) {
  point_to(tab, east, south)
  tab.pointer_down()
  tab.pointer_up()
  point_away(tab)
}

// Presses on one place and moves to another, without letting go.
pub fn begin_drag(tab: BrowserTab, from: (Int, Int), to: (Int, Int)) {
  point_to(tab, from.0, from.1)
  tab.pointer_down()
  point_to(tab, to.0, to.1)
}

pub fn drag(tab: BrowserTab, from: (Int, Int), to: (Int, Int)) {
  begin_drag(tab, from, to)
  tab.pointer_up()
  point_away(tab)
}

pub fn color(tab: BrowserTab, east: Int, south: Int) -> TestColor {
  (x, y) = pixel(tab, east, south)
  tab.color_at(css("#map"), x, y)
}

// These measure in pixels from the middle of the frame, for marks that keep their size at any zoom.
pub fn point_to_pixel(tab: BrowserTab, east: F64, south: F64) {
  (x, y) = pixel(tab, 0, 0)
  tab.point_at(css("#map"), x + east, y + south)
}

pub fn click_pixel(tab: BrowserTab, east: F64, south: F64) {
  point_to_pixel(tab, east, south)
  tab.pointer_down()
  tab.pointer_up()
  point_away(tab)
}

pub fn pixel_color(tab: BrowserTab, east: F64, south: F64) -> TestColor {
  (x, y) = pixel(tab, 0, 0)
  tab.color_at(css("#map"), x + east, y + south)
}

// Where a wait's cell is, in pixels from the corner of the slider that lies over it.
pub fn wait_cell(tab: BrowserTab, hours: Int) -> (F64, F64) {
  box = tab.bounding_box(css(".waits span:nth-child({hours + 1})"))
  slider = tab.bounding_box("Opening wait")
  (box.x + box.width / 2.0 - slider.x, slider.height / 2.0)
}

pub fn point_at_wait(tab: BrowserTab, hours: Int) {
  (x, y) = wait_cell(tab, hours)
  tab.point_at("Opening wait", x, y)
}

pub fn click_wait(tab: BrowserTab, hours: Int) {
  point_at_wait(tab, hours)
  tab.pointer_down()
  tab.pointer_up()
}

pub fn plan_round_trip(tab: BrowserTab) {
  click_map(tab, 8, -2)
  click_map(tab, 0, 0)
}

pub fn walk(tab: BrowserTab) {
  tab.click("Walk")
  expect becomes_true(1m, () => not tab.is_visible("Stop"))
}

pub fn text_of(tab: BrowserTab, selector: Str) -> Text { tab.texts(css(selector)).join(" | ") }

pub fn summary(tab: BrowserTab) -> Text { text_of(tab, ".summary") }

// The summary as the tickets give it, such as "16 hours, 2 charge", or else its whole warning.
pub fn outcome(tab: BrowserTab) -> Text {
  words = summary(tab)
  match words.words().list()[..] {
    ["After", hours, unit, .., charge, "charge."] => "{hours} {unit}, {charge} charge"
    else => words
  }
}

pub fn good_waits(tab: BrowserTab) -> Text { text_of(tab, "#good-waits") }

pub fn suit(tab: BrowserTab) -> Text { text_of(tab, ".suit p") }

// What the page says after each Undo, until that's disabled.
pub fn undo_all(tab: BrowserTab) -> List<Text> {
  var summaries = List<Text>()
  while tab.is_enabled("Undo") {
    tab.click("Undo")
    summaries.push(summary(tab))
  }

  summaries
}

pub fn hints_saved(tab: BrowserTab) -> Int {
  tab.stored_keys(:local).count(key => key.starts_with("hint/"))
}

pub fn saved_legs(tab: BrowserTab) -> List<Leg> {
  saved = json.try_decode<SavedPlan>(tab.stored(:local, "plan") else return [])
  saved?.legs else panic("the page saves plans that can be read")
}

pub fn leg_sizes(tab: BrowserTab) -> List<Int> { saved_legs(tab).map(leg => Int(leg.size)) }

// Pixels in an area, in rows and columns that are this far apart.
fn grid(area: BoundingBox, across: F64, down: F64) -> List<(F64, F64)> {
  (columns, rows) =
    ((area.width / across).to_int_clamped(1, 999), (area.height / down).to_int_clamped(1, 999))
  List.filled_by(columns * rows, i => {
    (area.x + across * F64(i % columns), area.y + down * F64(i / columns))
  })
}

// Where her figure is in the window. A corner's bead may be over her head, so this looks across the
// canvas for her two solar panels, with her white legs below them.
pub fn her_figure(tab: BrowserTab) -> BoundingBox {
  frame = tab.bounding_box(css("#map"))
  from_middle = grid(BoundingBox { ..frame, x: 0.0, y: 0.0 }, 5.0, 6.0).sorted_by(((x, y)) => {
    (x - frame.width / 2.0).hypot(y - frame.height / 2.0).to_int_clamped(0, 9999)
  })

  for (x, y) in from_middle {
    if not is_painted(tab, frame, x, y, solar_panel) { continue }
    near = grid(BoundingBox { x: x - 13.0, y: y + 5.0, width: 27.0, height: 20.0 }, 1.0, 1.0)
    feet = near.filter(((east, south)) => {
      [-10.0, 9.0].all(side => is_painted(tab, frame, east + side, south - 14.0, solar_panel))
        and [-4.0, 3.0].all(side => is_painted(tab, frame, east + side, south - 3.0, white))
    })

    if feet.is_empty() { continue }

    // A bead may be over some of her legs too, so how high she is comes from a solar panel.
    middle = feet.sum(it => it.0) / F64(feet.size)
    column = BoundingBox { x: middle - 10.0, y: feet[0].1 - 26.0, width: 1.0, height: 24.0 }
    panel = grid(column, 1.0, 1.0).filter(it => is_painted(tab, frame, it.0, it.1, solar_panel))
    return BoundingBox {
      x: frame.x + middle - 14.5,
      y: frame.y + panel.sum(it => it.1) / F64(panel.size) - 13.0,
      width: 29.0,
      height: 31.0,
    }
  }

  panic("she isn't in the frame")
}

const white = [TestColor { r: 255, g: 255, b: 255, a: 255 }]

const solar_panel = [
  TestColor { r: 0xff, g: 0xc8, b: 0x57, a: 255 },
  TestColor { r: 0x3a, g: 0x4a, b: 0x8c, a: 255 },
]

fn is_painted(tab: BrowserTab, frame: BoundingBox, x: F64, y: F64, colors: [TestColor]) -> Bool {
  0.0 <= x < frame.width and 0.0 <= y < frame.height and colors.has(tab.color_at(css("#map"), x, y))
}

pub fn is_inside(box: BoundingBox, outer: BoundingBox) -> Bool {
  box.x >= outer.x
    and box.y >= outer.y
    and box.x + box.width <= outer.x + outer.width
    and box.y + box.height <= outer.y + outer.height
}

// It's in the window and in the frame, and nothing floats over it.
pub fn expect_in_sight(tab: BrowserTab, box: BoundingBox) {
  expect is_inside(box, tab.bounding_box(css("#map"))) and box.y >= 0.0
  expect tab.bounding_boxes(css(".glass")).count(panel => panel.overlaps(box)) == 0
}

pub fn expect_her_in_sight(tab: BrowserTab) { expect_in_sight(tab, her_figure(tab)) }

pub fn expect_panels_apart(tab: BrowserTab) {
  panels = tab.bounding_boxes(css(".glass"))
  for panel in panels {
    expect is_inside(panel, tab.bounding_box(css(".stage")))
    expect panels.count(other => other.overlaps(panel)) == 1
  }
}

// The smallest that the page is made for, and those on each side of a change in its layout.
pub const small_screens: List<(Int, Int)> = [
  (360, 553), (360, 640), (576, 576), (831, 576), (832, 576), (667, 375), (844, 390), (1119, 575),
  (1120, 375),
]
