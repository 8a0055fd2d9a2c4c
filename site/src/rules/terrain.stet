// Makes a moon's ground from a seed: rolling highlands, and then an age of impacts.
import random { Rng }
import extra/perlin { Noise }
import ./relief { Relief, Side }
import ./sun { heights_per_sample }

// Lengths and heights in this file are in samples.
data Crater { x: F64, y: F64, radius: F64, depth: F64 }

// Craters of one size. `spacing` keeps their middles that many radii apart.
data Shower { count: Int, smallest: F64, largest: F64, steepness: F64, spacing: F64 }

// The largest come first, so that the later ones pock their rims and floors.
const showers = [
  Shower { count: 9, smallest: 58.0, largest: 96.0, steepness: 0.3, spacing: 1.08 },
  Shower { count: 16, smallest: 24.0, largest: 46.0, steepness: 0.3, spacing: 0.9 },
  Shower { count: 90, smallest: 6.0, largest: 18.0, steepness: 0.17, spacing: 0.0 },
  Shower { count: 900, smallest: 1.8, largest: 5.5, steepness: 0.15, spacing: 0.0 },
]

// A crater throws rubble out to this many radii.
const rubble_reach = 2.0

pub fn generate(seed: u32, side: Side) -> Relief {
  var rng = random.new(seed)
  hills = Noise { grid_spacing: 300.0, seed, octaves: 3 }
  grit = Noise { grid_spacing: 36.0, seed: u64(seed) + 1, octaves: 4 }
  bumps = List.filled_by(side * side, i => grit.sample(F64(i % side), F64(i / side)))
  var heights = List.filled_by(side * side, i => {
    12.0 * hills.sample(F64(i % side), F64(i / side)) + 0.6 * bumps[i]
  })

  for crater in scatter(edit rng, F64(side)) { dig(edit heights, bumps, side, crater) }

  lowest = heights.min() else panic("the ground has at least one sample")
  Relief(side, (x, y) => {
    u16(((heights[y * side + x] - lowest) * F64(heights_per_sample)).to_int_clamped(0, 65_535))
  })
}

fn scatter(edit rng: Rng, side: F64) -> List<Crater> {
  var craters = List<Crater>()
  for shower in showers {
    wanted = craters.size + shower.count
    for _ in 0..shower.count * 40 {
      if craters.size == wanted { break }
      crater = shower.strike(edit rng, side)
      if craters.all(other => are_apart(crater, other, shower.spacing)) { craters.push(crater) }
    }
  }

  craters
}

fn Shower.strike(self, edit rng: Rng, side: F64) -> Crater {
  radius = @smallest + (@largest - @smallest) * rng.float().powi(2)
  room = side - 2.0 * radius
  Crater {
    x: radius + room * rng.float(),
    y: radius + room * rng.float(),
    radius,
    depth: radius * @steepness * (0.7 + 0.5 * rng.float()),
  }
}

fn are_apart(a: Crater, b: Crater, spacing: F64) -> Bool {
  a.distance_to(b.x, b.y) >= (a.radius + b.radius) * spacing
}

fn Crater.distance_to(self, x: F64, y: F64) -> F64 {
  ((x - @x) * (x - @x) + (y - @y) * (y - @y)).sqrt()
}

// The bumps push the crater's walls in and out, so that it isn't a perfect circle.
fn dig(edit heights: [F64], bumps: [F64], side: Side, crater: Crater) {
  reach = crater.radius * rubble_reach
  (left, right) = span(crater.x, reach, side)
  (top, bottom) = span(crater.y, reach, side)
  for y in top..bottom {
    for x in left..right {
      at = y * side + x
      radii = crater.distance_to(F64(x), F64(y)) / crater.radius
      heights[at] += crater.depth * profile(radii * (1.0 - 0.04 * bumps[at]))
    }
  }
}

fn span(middle: F64, reach: F64, side: Side) -> (Int, Int) {
  ((middle - reach).to_int_clamped(0, side), (middle + reach + 1.0).to_int_clamped(0, side))
}

// A crater's height as a share of its depth: a bowl, a raised rim, and rubble that thins out.
fn profile(radii: F64) -> F64 {
  rim = 0.27
  if radii < 1.0 { return rim - 1.0 + radii * radii * (0.6 + 0.4 * radii) }
  rubble = max((rubble_reach - radii) / (rubble_reach - 1.0), 0.0)
  rim * rubble * rubble * rubble
}
