// Paints the ground as it looks at some moment, with a pixel for each sample.
import ../rules/almanac { Almanac }
import ../rules/light { clearances }
import ../rules/relief { Relief }
import ../rules/spot { all_spots, map_miles, samples_per_mile }
import ../rules/sun { Sun }
import ./color { Color, blank_pixels, put_pixel }

const pitch_black = Color(3, 3, 12)
const starlit = Color(52, 68, 122)

// The color of lit ground, by how squarely it faces the sun. Level ground is at 32.
const daylight = List.filled_by(256, facing => sunlit(facing))

fn sunlit(facing: Int) -> Color {
  (grazing, level, bright) = (Color(124, 96, 76), Color(166, 144, 118), Color(220, 204, 176))
  match facing {
    0..=31 => grazing.mixed(level, facing * 8)
    32..=95 => level.mixed(bright, (facing - 32) * 4)
    else => bright.mixed(Color(252, 246, 230), (facing - 96) * 256 / 160)
  }
}

// `glow` is how bright each sample is in the dark, which lets the player make out its shape.
pub unique type Ground { relief: Relief, glow: List<u8> }

pub fn Ground.new(take relief: Relief, almanac: Almanac) -> Ground {
  warmth = all_spots().map(spot => glow_from_sun(almanac.hours_of_sun(spot)))
  glow = List.filled_by(relief.heights.size, index => {
    (x, y) = (index % relief.side, index / relief.side)
    u8(hill_shade(relief, x, y) * blend_spots(warmth, x, y) / 256)
  })

  Ground { relief, glow }
}

// The less sun that ground gets, the darker its nights are drawn, so lasting shadows stand out.
fn glow_from_sun(hours: Int) -> Int {
  if hours == 0 { 84 } else { min(124 + 9 * hours, 256) }
}

pub fn Ground.pixels(self, hour: F64) -> List<u8> {
  sun = Sun.at(hour)
  rows = clearances(@relief, sun)

  // Level ground has a clearance of one drop. Multiplying by this is quicker than dividing by that.
  facing_scale = (32 << 16) / sun.drop
  var pixels = blank_pixels(@relief.side)
  for y in 0..@relief.side {
    for x in 0..@relief.side {
      (row, column) = @relief.row_and_column(sun.edge, x, y)
      index = y * @relief.side + x
      put_pixel(edit pixels, index, shade(rows[row][column], facing_scale, @glow[index]))
    }
  }

  pixels
}

// A shadow's edge is softened, but there's a jump where the rule changes, so that the dimmest lit
// ground is plainly brighter than any that's dark.
fn shade(clearance: Int, facing_scale: Int, glow: Int) -> Color {
  facing = (clearance * facing_scale) >> 16
  share = if clearance > 0 { min(170 + facing * 8, 256) } else { max(70 + facing * 3, 0) }
  pitch_black.mixed(starlit, glow).mixed(daylight[facing.clamp(0, 255)], share)
}

// How a sample would look under a soft light from the northwest, from 0 to 255.
pub fn hill_shade(relief: Relief, x: Int, y: Int) -> Int {
  last = relief.side - 1
  rise = Int(relief.height(min(x + 1, last), min(y + 1, last)))
    - relief.height(max(x - 1, 0), max(y - 1, 0))
  128 + 110 * rise / (rise.abs() + 500)
}

// Blends a number that's known for each spot, to give one for a sample between them.
pub fn blend_spots(values: [Int], x: Int, y: Int) -> Int {
  (left, right, across) = spots_beside(x)
  (top, bottom, down) = spots_beside(y)
  upper = between(values[top * map_miles + left], values[top * map_miles + right], across)
  lower = between(values[bottom * map_miles + left], values[bottom * map_miles + right], across)
  between(upper, lower, down)
}

// The spots on either side of a sample, and how many samples it is past the first.
fn spots_beside(sample: Int) -> (Int, Int, Int) {
  from_first = max(sample - samples_per_mile / 2, 0)
  mile = from_first / samples_per_mile
  (mile, min(mile + 1, map_miles - 1), from_first % samples_per_mile)
}

fn between(from: Int, to: Int, samples: Int) -> Int {
  from + (to - from) * samples / samples_per_mile
}
