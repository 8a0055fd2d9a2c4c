import random
import ./helpers { almanac_where, at, two_shores }
import ./search { quickest }

test "she can get out of the dark with just enough charge, and not with one less" {
  safety = Safety(two_shores(), [at(39, 5)])

  // Two steps in lasting shadow cost 6, and the third is back in sunlight.
  expect safety.is_in_reach_of(Explorer { spot: at(42, 5), hour: 70, charge: 7 })
  expect not safety.is_in_reach_of(Explorer { spot: at(42, 5), hour: 70, charge: 6 })
  expect not safety.is_in_reach_of(Explorer { spot: at(39, 5), hour: 0, charge: 0 })
}

// The homes are in corners, so that the edges of the map are tried too.
test "it agrees with the search, in any light" {
  set_time_limit(120s)
  (seed, home) = each((1, at(0, 0)), (2, at(95, 1)), (3, at(1, 95)), (4, at(95, 95)))
  var rng = random.new(seed)
  almanac = almanac_where((spot, hour) => {
    if spot == home { hour >= 9 } else { (spot.x + spot.y) % 3 != 0 and rng.below(5) == 0 }
  })

  safety = Safety(almanac, [home])
  var answers = Set<Bool>()
  for _ in 0..60 {
    spot = at((home.x - rng.below(7)).abs(), (home.y - rng.below(7)).abs())
    explorer = Explorer { spot, hour: rng.below(200), charge: rng.below(8) }
    is_safe = quickest(almanac, explorer, [home]) is not none
    expect safety.is_in_reach_of(explorer) == is_safe
    answers.add(is_safe)
  }

  expect answers.size == 2
}

// A sunny path goes along two sides of the map.
test "it gives up just where the search does, after three days" {
  set_time_limit(120s)
  almanac = almanac_where((spot, _) => spot.y == 0 or spot.x == 95)
  (homes, safety) = ([at(0, 0)], Safety(almanac, [at(0, 0)]))
  path = List.filled_by(96, y => Explorer { spot: at(95, y), hour: 7 })
  first_lost =
    path.find_where(explorer => not safety.is_in_reach_of(explorer)) else panic("it's far")
  expect quickest(almanac, path[first_lost - 1], homes)?.size == 180
  expect quickest(almanac, path[first_lost], homes) is none
}
