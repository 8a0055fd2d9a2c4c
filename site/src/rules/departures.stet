// When to leave: which opening waits give a plan with no warning.
import ./almanac { Almanac }
import ./explorer { Explorer, walked }
import ./plan { Leg, moves_in }
import ./reshaping { opening_wait, with_opening_wait }
import ./safety { Safety }
import ./spot { Move }
import ./sun { hours_per_day }

// Whether each opening wait is good.
pub fn good_waits(almanac: Almanac, safety: Safety, start: Explorer, legs: [Leg]) -> List<Bool> {
  claim are_the_good_waits(result, almanac, safety, start, legs)

  moves = moves_in(legs)
  rest = moves[opening_wait(moves)..]
  List.filled_by(hours_per_day, wait => {
    stages = start.forecast(almanac, List.filled(wait, Move.wait) + rest)
    safety.is_in_reach_of(stages[stages.size - 1])
  })
}

// A wait is marked exactly when the plan that it gives would have neither warning.
pub spec fn are_the_good_waits(
  marks: [Bool],
  almanac: Almanac,
  safety: Safety,
  start: Explorer,
  legs: [Leg],
) -> Bool {
  marks.size == hours_per_day and every wait in 0..hours_per_day {
    end = walked(almanac, start, moves_in(with_opening_wait(legs, wait)))
    marks[wait] == (not end.is_stranded() and not safety.is_dead_end(end))
  }
}
