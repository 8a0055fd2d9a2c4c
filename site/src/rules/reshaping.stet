// Changes to a plan that aren't at its end. Each takes the plan's legs, and gives the new ones.
import ./plan { Leg, moves_in }
import ./spot { Move }
import ./sun { hours_per_day }

// A longer wait would only bring the same light round again.
pub type OpeningWait = Int where 0 <= it < hours_per_day

// How many hours of waiting these moves begin with.
pub fn opening_wait(moves: [Move]) -> Int {
  claim 0 <= result <= moves.size and moves.get(result) != Move.wait
  claim every hour in 0..result { moves[hour] == :wait }

  moves.find_where(move => move != :wait) else moves.size
}

pub fn with_opening_wait(legs: [Leg], hours: OpeningWait) -> List<Leg> {
  spec moves = moves_in(legs)
  claim moves_in(result) == List.filled(hours, Move.wait) + moves[opening_wait(moves)..]

  as_legs(List.filled(hours, Move.wait)) + cut(legs, opening_wait(moves_in(legs))).1
}

// The wait joins a leg of waiting that's beside it, and otherwise is a leg of its own.
pub fn lingering(legs: [Leg], hour: Int) -> List<Leg> {
  spec moves = moves_in(legs)
  require 0 <= hour < moves_in(legs).size
  claim moves_in(result) == moves[..hour] + [:wait] + moves[hour..]

  (index, into) = leg_after(legs, hour)
  if is_all_waiting(legs[index]) {
    return with_leg(legs, index, legs[index][..into] + [:wait] + legs[index][into..])
  }

  if into == 0 and index > 0 and is_all_waiting(legs[index - 1]) {
    return with_leg(legs, index - 1, legs[index - 1] + [:wait])
  }

  (before, after) = cut(legs, hour)
  before + as_legs([:wait]) + after
}

pub fn hurrying(legs: [Leg], hour: Int) -> List<Leg> {
  spec moves = moves_in(legs)
  require 0 <= hour < moves_in(legs).size and moves_in(legs)[hour] == :wait
  claim moves_in(result) == moves[..hour] + moves[hour + 1..]

  (index, into) = leg_after(legs, hour)
  with_leg(legs, index, legs[index][..into] + legs[index][into + 1..])
}

fn is_all_waiting(leg: Leg) -> Bool { leg.all(move => move == :wait) }

fn with_leg(legs: [Leg], index: Int, take moves: List<Move>) -> List<Leg> {
  legs[..index] + as_legs(moves) + legs[index + 1..]
}

// One leg, unless it would have no length.
fn as_legs(take moves: List<Move>) -> List<Leg> {
  if moves.is_empty() { [] } else { [moves] }
}

// The legs before an hour and those after it. A leg that goes on through that hour is split.
fn cut(legs: [Leg], hour: Int) -> (List<Leg>, List<Leg>) {
  require 0 <= hour <= moves_in(legs).size
  claim moves_in(result.0) == moves_in(legs)[..hour]
  claim moves_in(result.1) == moves_in(legs)[hour..]

  (index, into) = leg_after(legs, hour)
  leg = legs.get(index) else return (legs, [])
  (legs[..index] + as_legs(leg[..into]), as_legs(leg[into..]) + legs[index + 1..])
}

// Which leg has the move just after an hour, and how many of its moves come before that one. At the
// plan's end, it's one past the last leg.
fn leg_after(legs: [Leg], hour: Int) -> (Int, Int) {
  require 0 <= hour <= moves_in(legs).size
  claim 0 <= result.0 <= legs.size and moves_in(legs[..result.0]).size + result.1 == hour
  claim if result.0 < legs.size { 0 <= result.1 < legs[result.0].size } else { result.1 == 0 }

  var into = hour
  for index, leg in legs {
    if into < leg.size { return (index, into) }
    into -= leg.size
  }

  (legs.size, 0)
}
