// At the pole the sun never climbs or sets. It goes round the horizon, as a minute hand does.
import math { tau }

pub const hours_per_day = 60

// The tangent of the sun's angle above level ground, which is about four and a half degrees.
pub const elevation = 0.08

// Heights are whole numbers, and this many make up the distance between two samples of the ground.
pub const heights_per_sample = 512

// A ray passes between samples, so its place is counted in this many parts of one.
pub const parts = 256

pub type Edge = north | east | south | west

// Sunlight comes in over one edge of the map, and crosses it a row of samples at a time. With each
// row, a ray moves sideways by `drift` parts of a sample, and down by `drop` parts of a height.
pub data Sun { edge: Edge, drift: Int, drop: Int }
  where -parts <= drift <= parts and 0 < drop <= heights_per_sample * parts

// The sun's bearing in radians, clockwise from north, which is where each day begins.
pub fn bearing(hour: F64) -> F64 {
  hour.floor_mod(F64(hours_per_day)) / F64(hours_per_day) * tau
}

// The rules only ask about whole hours. The picture also asks about the moments between them.
pub fn Sun.at(hour: F64) -> Sun {
  (east, south) = (bearing(hour).sin(), -bearing(hour).cos())
  (edge, ahead, aside) = if east.abs() > south.abs() {
    (if east > 0.0 { Edge.east } else { Edge.west }, east.abs(), south)
  } else {
    (if south > 0.0 { Edge.south } else { Edge.north }, south.abs(), east)
  }

  steepest = heights_per_sample * parts
  Sun {
    edge,
    drift: (-aside / ahead * F64(parts)).round().to_int_clamped(-parts, parts),
    drop: (elevation / ahead * F64(steepest)).round().to_int_clamped(1, steepest),
  }
}

// How many samples a ray has moved sideways by this row, to the nearest one.
pub fn Sun.shift(self, row: Int) -> Int { (row * @drift + parts / 2).floor_div(parts) }

// How far a ray then is from that sample, in parts.
pub fn Sun.offset(self, row: Int) -> Int {
  claim result.abs() <= parts / 2

  row * @drift - @shift(row) * parts
}
