// Tests a route by walking it, with the same steps that the explorer takes.
import ./almanac { Almanac }
import ./explorer { Explorer, walked }
import ./search { Reach }
import ./spot { Move, Spot }

// She has some charge all the way, passes `target`, and ends at one of `homes`, where she can stay.
pub spec fn gets_there_and_back(
  almanac: Almanac,
  start: Explorer,
  moves: [Move],
  target: Spot,
  homes: [Spot],
) -> Bool {
  (every taken in 0..=moves.size { walked(almanac, start, moves[..taken]).charge > 0 })
    and (any taken in 0..=moves.size { walked(almanac, start, moves[..taken]).spot == target })
    and homes.has(walked(almanac, start, moves).spot)
    and walked(almanac, start, moves).can_wait_a_day(almanac)
}

fn passes_test(
  almanac: Almanac,
  start: Explorer,
  moves: [Move],
  target: Spot,
  homes: [Spot],
) -> Bool {
  claim result == gets_there_and_back(almanac, start, moves, target, homes)

  stages = start.forecast(almanac, moves)
  stages.all(stage => stage.charge > 0)
    and stages.any(stage => stage.spot == target)
    and homes.has(stages[moves.size].spot)
    and stages[moves.size].can_wait_a_day(almanac)
}

pub fn tested_route(almanac: Almanac, reach: Reach, target: Spot, homes: [Spot]) -> List<Move>? {
  claim if result is some(moves) {
    gets_there_and_back(almanac, reach.start, moves, target, homes)
  }

  moves = try reach.by_way_of(almanac, target, homes)
  if passes_test(almanac, reach.start, moves, target, homes) { moves } else { none }
}
