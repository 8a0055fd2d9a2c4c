// When to leave: which opening waits give a plan with no warning.
import ./almanac { Almanac }
import ./explorer { Explorer, an_empty_suit_stays_empty, walked }
import ./plan { Leg, joined, moves_in }
import ./reshaping { OpeningWait, leaving_after, opening_wait }
import ./safety { Safety }
import ./spot { Move }
import ./sun { hours_per_day }

// Whether each opening wait is good.
pub fn good_waits(almanac: Almanac, safety: Safety, start: Explorer, legs: [Leg]) -> List<Bool> {
  claim are_the_good_waits(result, almanac, safety, start, legs)

  moves = moves_in(legs)
  rest = moves[opening_wait(moves)..]
  List.filled_by(hours_per_day, wait => {
    stages = start.forecast(almanac, List.filled(wait, Move.wait) + rest)
    safety.is_in_reach_of(stages[stages.size - 1])
  })
}

// A wait is marked exactly when the plan that it gives would have neither warning.
pub spec fn are_the_good_waits(
  marks: [Bool],
  almanac: Almanac,
  safety: Safety,
  start: Explorer,
  legs: [Leg],
) -> Bool {
  marks.size == hours_per_day and every wait in 0..hours_per_day {
    end = walked(almanac, start, leaving_after(joined(legs), wait))
    marks[wait] == (not end.is_stranded() and not safety.is_dead_end(end))
  }
}

// The strip never offers her, as good, a walk on which her suit would empty at any hour.
pub proof fn a_good_wait_never_strands_her(
  almanac: Almanac,
  safety: Safety,
  start: Explorer,
  legs: [Leg],
  wait: OpeningWait,
  taken: Int,
) {
  moves = leaving_after(joined(legs), wait)

  require good_waits(almanac, safety, start, legs)[wait] and 0 <= taken <= moves.size

  claim walked(almanac, start, moves[..taken]).charge > 0

  if walked(almanac, start, moves[..taken]).charge == 0 {
    an_empty_suit_stays_empty(almanac, start, moves, taken)
  }
}
