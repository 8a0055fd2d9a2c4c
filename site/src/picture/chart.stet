// Paints the chart in her log, which shows what stays the same all day.
import ../rules/almanac { Almanac }
import ../rules/relief { Relief }
import ../rules/spot { all_spots }
import ../rules/sun { heights_per_sample }
import ./color { Color, blank_pixels }
import ./ground { blend_spots, hill_shade }

const paper = Color(236, 227, 204)
const sepia = Color(104, 80, 52)
const gold = Color(250, 176, 36)
const indigo = Color(56, 44, 116)

const contour_interval = 3 * heights_per_sample

// Sunnier ground has more gold, and lasting shadows are hatched.
pub fn pixels(relief: Relief, almanac: Almanac) -> List<u8> {
  sunniness = all_spots().map(spot => max(almanac.hours_of_sun(spot) - 32, 0) * 9)
  darkness = all_spots().map(spot => if almanac.is_always_dark(spot) { 256 } else { 0 })
  var painted = blank_pixels(relief.side, relief.side)
  for y in 0..relief.side {
    for x in 0..relief.side {
      tint = paper
        .mixed(gold, blend_spots(sunniness, x, y))
        .mixed(sepia, relief_ink(relief, x, y))
        .mixed(indigo, hatching(blend_spots(darkness, x, y), x, y))
      painted.store_le32((y * relief.side + x) * 4, tint.packed())
    }
  }

  painted
}

fn relief_ink(relief: Relief, x: Int, y: Int) -> Int {
  band = relief.height(x, y) / contour_interval
  is_on_contour = band != relief.height(max(x - 1, 0), y) / contour_interval
    or band != relief.height(x, max(y - 1, 0)) / contour_interval
  (255 - hill_shade(relief, x, y)) / 4 + if is_on_contour { 48 } else { 0 }
}

fn hatching(darkness: Int, x: Int, y: Int) -> Int {
  coverage = ((darkness - 104) * 5).clamp(0, 256)
  coverage * (if (x + y) % 4 == 0 { 250 } else { 180 }) / 256
}

// Blank paper, with a pixel for each spot, that's clear wherever she has charted the ground.
pub fn cover(is_charted: [Bool]) -> List<u8> {
  is_charted.flat_map(is_seen => {
    [u8(paper.red), u8(paper.green), u8(paper.blue), if is_seen { 0 } else { 255 }]
  })
}
