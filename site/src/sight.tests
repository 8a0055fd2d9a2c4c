// Where things are in the window, for the page tests that ask what can be seen.
import test_tabs { BoundingBox, BrowserTab, TestColor, css }
import ./paints { gold, unlit_solar_panel, white }

// The smallest that the page is made for, and those on each side of a change in its layout.
pub const small_screens: List<(Int, Int)> = [
  (360, 553), (360, 640), (576, 576), (831, 576), (832, 576), (667, 375), (844, 390), (1119, 575),
  (1120, 375),
]

pub fn is_inside(box: BoundingBox, outer: BoundingBox) -> Bool {
  box.x >= outer.x
    and box.y >= outer.y
    and box.x + box.width <= outer.x + outer.width
    and box.y + box.height <= outer.y + outer.height
}

pub fn is_in_window(box: BoundingBox, width: Int, height: Int) -> Bool {
  is_inside(box, BoundingBox { x: 0.0, y: 0.0, width: F64(width), height: F64(height) })
}

pub fn square_around(x: F64, y: F64, reach: F64) -> BoundingBox {
  BoundingBox { x: x - reach, y: y - reach, width: 2.0 * reach, height: 2.0 * reach }
}

// It's in the window and in the frame, and nothing floats over it.
pub fn expect_in_sight(tab: BrowserTab, box: BoundingBox) {
  expect is_inside(box, tab.bounding_box(css("#map"))) and box.y >= 0.0
  expect tab.bounding_boxes(css(".glass")).count(panel => panel.overlaps(box)) == 0
}

pub fn expect_her_in_sight(tab: BrowserTab) { expect_in_sight(tab, her_figure(tab)) }

pub fn expect_panels_apart(tab: BrowserTab) {
  panels = tab.bounding_boxes(css(".glass"))
  for panel in panels {
    expect is_inside(panel, tab.bounding_box(css(".stage")))
    expect panels.count(other => other.overlaps(panel)) == 1
  }
}

// Finding her on the canvas

// Her figure goes this many pixels from the point that she stands on, with its outline.
const reach_aside = 14.5
const reach_above = 27.5
const reach_below = 3.5

// From that point, these pixels are inside her two solar panels, and these inside her two legs.
const in_solar_panels = [(-10.0, -14.0), (9.0, -14.0)]
const in_legs = [(-4.0, -3.0), (3.0, -3.0)]

// The middle of a solar panel is this far above her feet.
const solar_panel_height = 14.5

// Neither solar panel can fall between the lines of a grid that's this fine.
const search_across = 5.0
const search_down = 6.0

// From any pixel of a solar panel, her feet are somewhere in here.
const feet_from_solar_panel = BoundingBox { x: -13.0, y: 5.0, width: 27.0, height: 20.0 }

// From her feet, this column of pixels goes through all of her left solar panel.
const through_solar_panel = BoundingBox { x: -10.0, y: -26.0, width: 1.0, height: 24.0 }

const solar_panel_paints = [gold, unlit_solar_panel]

// Where her figure is in the window.
pub fn her_figure(tab: BrowserTab) -> BoundingBox { figure_standing_at(her_feet(tab)) }

pub fn figure_standing_at(feet: (F64, F64)) -> BoundingBox {
  BoundingBox {
    x: feet.0 - reach_aside,
    y: feet.1 - reach_above,
    width: 2.0 * reach_aside,
    height: reach_above + reach_below,
  }
}

// Where she stands in the window. A corner's bead may be over her head, so this looks for her two
// solar panels, with her white legs below them. It begins in the middle, where she usually is.
pub fn her_feet(tab: BrowserTab) -> (F64, F64) {
  canvas = Canvas { tab, frame: tab.bounding_box(css("#map")) }
  whole = BoundingBox { ..canvas.frame, x: 0.0, y: 0.0 }
  from_middle = grid(whole, search_across, search_down).sorted_by(((x, y)) => {
    (x - whole.width / 2.0).hypot(y - whole.height / 2.0).to_int_clamped(0, 9999)
  })

  for (x, y) in from_middle {
    if not canvas.is_painted(x, y, solar_panel_paints) { continue }
    fits = pixels_in(feet_from_solar_panel, x, y).filter(it => canvas.could_stand_at(it.0, it.1))
    if fits.is_empty() { continue }

    // A bead may be over some of her legs too, so how high she is comes from a solar panel.
    middle = fits.sum(it => it.0) / F64(fits.size)
    panel = pixels_in(through_solar_panel, middle, fits[0].1)
      .filter(it => { canvas.is_painted(it.0, it.1, solar_panel_paints) })

    feet = panel.sum(it => it.1) / F64(panel.size) + solar_panel_height
    return (canvas.frame.x + middle, canvas.frame.y + feet)
  }

  panic("she isn't in the frame")
}

data Canvas { tab: BrowserTab, frame: BoundingBox }

fn Canvas.could_stand_at(self, x: F64, y: F64) -> Bool {
  in_solar_panels.all(((east, south)) => @is_painted(x + east, y + south, solar_panel_paints))
    and in_legs.all(((east, south)) => @is_painted(x + east, y + south, [white]))
}

fn Canvas.is_painted(self, x: F64, y: F64, colors: [TestColor]) -> Bool {
  0.0 <= x < @frame.width
    and 0.0 <= y < @frame.height
    and colors.has(@tab.color_at(css("#map"), x, y))
}

// Every pixel in an area that's measured from (x, y).
fn pixels_in(area: BoundingBox, x: F64, y: F64) -> List<(F64, F64)> {
  grid(BoundingBox { ..area, x: x + area.x, y: y + area.y }, 1.0, 1.0)
}

// Pixels in an area, in rows and columns that are this far apart.
fn grid(area: BoundingBox, across: F64, down: F64) -> List<(F64, F64)> {
  (columns, rows) =
    ((area.width / across).to_int_clamped(1, 999), (area.height / down).to_int_clamped(1, 999))
  List.filled_by(columns * rows, i => {
    (area.x + across * F64(i % columns), area.y + down * F64(i / columns))
  })
}
