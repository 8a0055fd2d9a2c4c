// Hides finds in the lasting shadows, and only where a tested route gets there and back.
import random { Rng }
import ./almanac { Almanac }
import ./curios { Curio }
import ./explorer { Explorer }
import ./places { Shadow }
import ./search { Reach }
import ./spot { Move, Spot }
import ./trips { gets_there_and_back, tested_route }

pub const finds_per_moon = 8

// The route leaves the lander at the start of a day, with a full suit.
pub data Find { curio: Curio, place: Text, spot: Spot, route: List<Move> }

pub spec fn is_fair(almanac: Almanac, lander: Spot, find: Find) -> Bool {
  almanac.is_always_dark(find.spot)
    and gets_there_and_back(almanac, Explorer { spot: lander, hour: 0 }, find.route, find.spot, [
      lander,
    ])
}

// A shadow has one find at most. They lie deeper in the dark as they get further from the lander.
pub fn hide(almanac: Almanac, lander: Spot, shadows: [Shadow], edit rng: Rng) -> List<Find> {
  claim every find in result { is_fair(almanac, lander, find) }

  reach = Reach(almanac, Explorer { spot: lander, hour: 0 })
  curios = choose_curios(edit rng)
  var finds = List<Find>()
  for shadow in choose_shadows(shadows, lander) {
    curio = curios.get(finds.size) else break
    spots = hiding_places(almanac, reach, shadow, charge_on_arrival(finds.size), edit rng)
    if first_fair(almanac, reach, curio, shadow.name, spots) is some(find) { finds.push(find) }
  }

  finds
}

fn first_fair(almanac: Almanac, reach: Reach, curio: Curio, place: Str, spots: [Spot]) -> Find? {
  proved require reach.start == Explorer { spot: reach.start.spot, hour: 0 }
  claim if result is some(find) { is_fair(almanac, reach.start.spot, find) }

  for spot in spots {
    if not almanac.is_always_dark(spot) { continue }
    route = tested_route(almanac, reach, spot, [reach.start.spot]) else continue
    return Find { curio, place, spot, route }
  }

  none
}

// About how much charge the best route has left when it reaches each find.
table charge_on_arrival(finds_before: Int) -> Int {
  0..=1 => 18
  2..=5 => 15
  else  => 12
}

// The nearest shadow is for learning in. The others are the largest, from near to far.
fn choose_shadows(shadows: [Shadow], lander: Spot) -> List<Shadow> {
  nearest = shadows.min_by(shadow => shadow.middle.squared_distance(lander)) else return []
  var chosen = shadows.sorted_by(shadow => (shadow.name != nearest.name, -shadow.spots.size))
  chosen[..min(chosen.size, finds_per_moon)].sort_by(
    shadow => shadow.middle.squared_distance(lander)
  )
  chosen
}

// A few spots that have lasting shadow on every side, and are about as deep as is wanted.
fn hiding_places(
  almanac: Almanac,
  reach: Reach,
  shadow: Shadow,
  charge: Int,
  edit rng: Rng,
) -> List<Spot> {
  var spots =
    shadow.spots.filter(spot => Move.all.all(move => almanac.is_always_dark(spot.after(move))))
  rng.shuffle(edit spots)
  spots.sort_by(spot => {
    spare = reach.best_charge(spot) - charge
    (spare < 0, spare.abs())
  })

  spots.truncate(6)
  spots
}

// Ice and oddities take turns.
fn choose_curios(edit rng: Rng) -> List<Curio> {
  ice = rng.sample(Curio.all.filter(curio => curio.is_ice), finds_per_moon / 2)
  oddities = rng.sample(Curio.all.filter(curio => not curio.is_ice), finds_per_moon / 2)
  List.filled_by(finds_per_moon, i => if i % 2 == 0 { ice[i / 2] } else { oddities[i / 2] })
}
