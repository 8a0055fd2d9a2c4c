// The landmarks that the light makes: sunny refuges and lasting shadows.
import random { Rng }
import ./almanac { Almanac }
import ./spot { Move, Spot, all_spots, map_miles, spot_count }

pub data Refuge { name: Text, spot: Spot }

// One connected patch of ground that never sees the sun.
pub data Shadow { name: Text, spots: List<Spot>, middle: Spot }

// Eleven dark hours cost 22, so a full suit could wait on such a spot for ever.
pub const refuge_sun_hours = 49

const miles_between_refuges = 22
const miles_from_edge = 7
const smallest_shadow = 16

const refuge_names: List<Text> = [
  "Lantern Ridge", "Noon Knoll", "Candle Peak", "Basking Rock", "Marigold Rim", "The Windowsill",
  "Ember Crest", "Honey Spur", "Long Morning", "Sundial Hill", "Cat's Nap", "Brass Point",
]

const shadow_names: List<Text> = [
  "The Inkwell", "Nyx Basin", "Old Cellar", "Raven Deep", "The Hush", "Sable Hollow",
  "Winter's Cup", "Blind Well", "Coal Scuttle", "Erebus Bowl", "The Long Sleep", "Moth's End",
  "Velvet Pit", "Never Noon", "The Icebox", "Owl Hollow", "Soot Kettle", "Dim Harbor", "Lost Glove",
  "Stillwater",
]

// The first is the landing site, which is the sunniest spot near the middle of the map that is lit
// as the first day begins.
pub fn refuges(almanac: Almanac, edit rng: Rng) -> List<Refuge> {
  pole = Spot { x: map_miles / 2, y: map_miles / 2 }
  sunniest = all_spots()
    .filter(is_inland)
    .sorted_by(spot => (-almanac.hours_of_sun(spot), spot.squared_distance(pole)))
    .filter(spot => almanac.hours_of_sun(spot) >= refuge_sun_hours)
  landing = sunniest.first_where(spot => {
    spot.is_within(map_miles / 5, pole) and almanac.light(spot, 0) == :sunlight
  }) else return []

  var found: List<Refuge> = [Refuge { name: "The Lander", spot: landing }]
  for name in rng.sample(refuge_names, 7) {
    spot = sunniest.first_where(spot => is_far_from(found, spot)) else break
    found.push(Refuge { name, spot })
  }

  found
}

fn is_far_from(others: [Refuge], spot: Spot) -> Bool {
  not others.any(other => other.spot.is_within(miles_between_refuges, spot))
}

// Nothing beyond the map casts a shadow, so its edges are sunnier than they deserve.
fn is_inland(spot: Spot) -> Bool {
  min(spot.x, spot.y) >= miles_from_edge and max(spot.x, spot.y) < map_miles - miles_from_edge
}

// The patches that are large enough to be named, from the largest down.
pub fn shadows(almanac: Almanac, edit rng: Rng) -> List<Shadow> {
  var is_taken = List.filled(spot_count, false), patches = List<List<Spot>>()
  for spot in all_spots() {
    if is_taken[spot.index()] or not almanac.is_always_dark(spot) { continue }
    patch = take_patch(almanac, spot, edit is_taken)
    if patch.size >= smallest_shadow { patches.push(patch) }
  }

  patches.sort_by(patch => -patch.size)
  names = rng.sample(shadow_names, min(patches.size, shadow_names.size))
  List.filled_by(names.size, i => Shadow {
    name: names[i],
    spots: patches[i],
    middle: middle_of(patches[i]),
  })
}

fn take_patch(almanac: Almanac, first: Spot, edit is_taken: [Bool]) -> List<Spot> {
  var patch = List<Spot>(), waiting: List<Spot> = [first]
  while waiting.pop() is some(spot) {
    if is_taken[spot.index()] or not almanac.is_always_dark(spot) { continue }
    is_taken[spot.index()] = true
    patch.push(spot)
    for move in [Move.north, Move.east, Move.south, Move.west] { waiting.push(spot.after(move)) }
  }

  patch
}

fn middle_of(patch: [Spot]) -> Spot {
  Spot { x: patch.sum(spot => spot.x) / patch.size, y: patch.sum(spot => spot.y) / patch.size }
}
