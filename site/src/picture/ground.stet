// Paints the ground as it looks at some moment, with a pixel for each sample.
import ../rules/almanac { Almanac }
import ../rules/light { clearances }
import ../rules/relief { Relief }
import ../rules/spot { all_spots, map_miles, map_samples, samples_per_mile }
import ../rules/sun { Sun }
import ./color { Color, blank_pixels }

const pitch_black = Color(3, 3, 12)
const starlit = Color(52, 68, 122)
const darkest_facing = -23
const glow_levels = 64
const strip_width = 32

// The color of lit ground, by how squarely it faces the sun. Level ground is at 32.
fn sunlit(facing: Int) -> Color {
  (grazing, level, bright) = (Color(124, 96, 76), Color(166, 144, 118), Color(220, 204, 176))
  match facing {
    0..=31 => grazing.mixed(level, facing * 8)
    32..=95 => level.mixed(bright, (facing - 32) * 4)
    else => bright.mixed(Color(252, 246, 230), (facing - 96) * 256 / 160)
  }
}

// `glow` is how bright each sample is in the dark, which lets the player make out its shape.
pub unique type Ground { relief: Relief, glow: List<u8>, palette: List<u32> }

pub fn Ground.new(take relief: Relief, almanac: Almanac) -> Ground {
  warmth = all_spots().map(spot => glow_from_sun(almanac.hours_of_sun(spot)))
  glow = List.filled_by(relief.heights.size, index => {
    (x, y) = (index % relief.side, index / relief.side)
    u8(hill_shade(relief, x, y) * blend_spots(warmth, x, y) * glow_levels / (256 * 256))
  })

  Ground { relief, glow, palette: mix_palette() }
}

// The less sun that ground gets, the darker its nights are drawn, so lasting shadows stand out.
fn glow_from_sun(hours: Int) -> Int {
  if hours == 0 { 84 } else { min(124 + 9 * hours, 256) }
}

// A rectangle of samples.
pub data Patch { left: Int, top: Int, width: Int, height: Int }

pub const whole_map = Patch { left: 0, top: 0, width: map_samples, height: map_samples }

pub fn Ground.pixels(self, hour: F64, patch: Patch) -> List<u8> {
  sun = Sun.at(hour)
  rows = clearances(@relief, sun)

  // Level ground has a clearance of one drop. Multiplying by this is quicker than dividing by that.
  facing_scale = (32 << 16) / sun.drop
  var pixels = blank_pixels(patch.width, patch.height)

  // The sun's rows may run down the picture. Painting in strips keeps them in the cache even so.
  for strip in 0..patch.width by strip_width {
    for down in 0..patch.height {
      for across in strip..min(strip + strip_width, patch.width) {
        (x, y) = (patch.left + across, patch.top + down)
        (row, column) = @relief.row_and_column(sun.edge, x, y)

        // Rounding up keeps lit ground above zero.
        facing = (rows[row][column] * facing_scale + 0xffff) >> 16
        tint = @palette[palette_index(facing, @glow[y * @relief.side + x])]
        pixels.store_le32((down * patch.width + across) * 4, tint)
      }
    }
  }

  pixels
}

fn palette_index(facing: Int, glow: Int) -> Int {
  (facing.clamp(darkest_facing, 255) - darkest_facing) * glow_levels + glow
}

fn mix_palette() -> List<u32> {
  List.filled_by((256 - darkest_facing) * glow_levels, index => {
    shade(index / glow_levels + darkest_facing, index % glow_levels).packed()
  })
}

// A shadow's edge is softened, but there's a jump where the rule changes, so that the dimmest lit
// ground is plainly brighter than any that's dark.
fn shade(facing: Int, glow: Int) -> Color {
  share = if facing > 0 { min(162 + facing * 8, 256) } else { (facing - darkest_facing) * 3 }
  pitch_black.mixed(starlit, glow * 256 / glow_levels).mixed(sunlit(max(facing, 0)), share)
}

// How a sample would look under a soft light from the northwest, from 0 to 255.
pub fn hill_shade(relief: Relief, x: Int, y: Int) -> Int {
  last = relief.side - 1
  rise = Int(relief.height(min(x + 1, last), min(y + 1, last)))
    - relief.height(max(x - 1, 0), max(y - 1, 0))
  128 + 110 * rise / (rise.abs() + 500)
}

// Blends a number that's known for each spot, to give one for a sample between them.
pub fn blend_spots(values: [Int], x: Int, y: Int) -> Int {
  (left, right, across) = spots_beside(x)
  (top, bottom, down) = spots_beside(y)
  upper = between(values[top * map_miles + left], values[top * map_miles + right], across)
  lower = between(values[bottom * map_miles + left], values[bottom * map_miles + right], across)
  between(upper, lower, down)
}

// The spots on either side of a sample, and how many samples it is past the first.
fn spots_beside(sample: Int) -> (Int, Int, Int) {
  from_first = max(sample - samples_per_mile / 2, 0)
  mile = from_first / samples_per_mile
  (mile, min(mile + 1, map_miles - 1), from_first % samples_per_mile)
}

fn between(from: Int, to: Int, samples: Int) -> Int {
  from + (to - from) * samples / samples_per_mile
}
