// The heavy work, which the page runs as Wasm.
import ./picture/chart
import ./picture/ground { Ground, Patch }
import ./rules/almanac { Almanac }
import ./rules/departures
import ./rules/explorer { Explorer }
import ./rules/moon { Moon, MoonNumber }
import ./rules/plan { Leg }
import ./rules/relief { Relief }
import ./rules/safety { Safety }
import ./rules/search { Reach }
import ./rules/spot { Move, Spot }
import ./rules/trips { gets_there_and_back, tested_route }

export fn make_moon(number: MoonNumber) -> Moon { Moon(number) }

export fn make_ground(take relief: Relief, almanac: Almanac) -> Ground { Ground(relief, almanac) }

export fn ground_pixels(surface: Ground, hour: F64, patch: Patch) -> List<u8> {
  surface.pixels(hour, patch)
}

export fn chart_pixels(relief: Relief, almanac: Almanac) -> List<u8> {
  chart.pixels(relief, almanac)
}

// A tested route from where she is, by way of `target`, to one of `homes`.
export fn find_route(
  almanac: Almanac,
  start: Explorer,
  target: Spot,
  homes: [Spot],
) -> List<Move>? {
  claim if result is some(moves) { gets_there_and_back(almanac, start, moves, target, homes) }

  tested_route(almanac, Reach(almanac, start), target, homes)
}

export fn make_safety(almanac: Almanac, homes: [Spot]) -> Safety { Safety(almanac, homes) }

export fn good_waits(almanac: Almanac, safety: Safety, start: Explorer, legs: [Leg]) -> List<Bool> {
  claim departures.are_the_good_waits(result, almanac, safety, start, legs)

  departures.good_waits(almanac, safety, start, legs)
}
