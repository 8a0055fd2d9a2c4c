// Changes to a plan that aren't at its end. Each takes the plan's legs, and gives the new ones.
import ./plan { Leg, moves_in }
import ./spot { Move, Spot }
import ./sun { hours_per_day }

// A longer wait would only bring the same light round again.
pub type OpeningWait = Int where 0 <= it < hours_per_day

// How many hours of waiting these moves begin with.
pub fn opening_wait(moves: [Move]) -> Int {
  claim 0 <= result <= moves.size and moves.get(result) != Move.wait
  claim every hour in 0..result { moves[hour] == :wait }

  moves.find_where(move => move != :wait) else moves.size
}

pub fn with_opening_wait(legs: [Leg], hours: OpeningWait) -> List<Leg> {
  spec moves = moves_in(legs)
  claim moves_in(result) == List.filled(hours, Move.wait) + moves[opening_wait(moves)..]

  as_legs(List.filled(hours, Move.wait)) + cut(legs, opening_wait(moves_in(legs))).1
}

// The wait joins a leg of waiting that's beside it, and otherwise is a leg of its own.
pub fn lingering(legs: [Leg], hour: Int) -> List<Leg> {
  spec moves = moves_in(legs)
  require 0 <= hour < moves_in(legs).size
  claim moves_in(result) == moves[..hour] + [:wait] + moves[hour..]

  (index, into) = leg_after(legs, hour)
  if is_all_waiting(legs[index]) {
    return with_leg(legs, index, legs[index][..into] + [:wait] + legs[index][into..])
  }

  if into == 0 and index > 0 and is_all_waiting(legs[index - 1]) {
    return with_leg(legs, index - 1, legs[index - 1] + [:wait])
  }

  (before, after) = cut(legs, hour)
  before + as_legs([:wait]) + after
}

pub fn hurrying(legs: [Leg], hour: Int) -> List<Leg> {
  spec moves = moves_in(legs)
  require 0 <= hour < moves_in(legs).size and moves_in(legs)[hour] == :wait
  claim moves_in(result) == moves[..hour] + moves[hour + 1..]

  (index, into) = leg_after(legs, hour)
  with_leg(legs, index, legs[index][..into] + legs[index][into + 1..])
}

// The step that's taken this many hours into a plan, and the spot that it's moved to.
pub data Drag { hour: Int, to: Spot }

pub fn is_step(moves: [Move], hour: Int) -> Bool {
  1 <= hour <= moves.size and moves[hour - 1] != :wait
}

// The hour of the step that brought her to where she is at `hour`, or else of her first.
pub fn step_at(moves: [Move], hour: Size) -> Int? {
  claim if result is some(step) { is_step(moves, step) } else { moves.all(move => move == :wait) }

  so_far = moves[..min(hour, moves.size)]
  if so_far.find_last_where(move => move != :wait) is some(last) { return last + 1 }
  (try moves.find_where(move => move != :wait)) + 1
}

pub fn dragged(legs: [Leg], start: Spot, drag: Drag) -> List<Leg> {
  require is_step(moves_in(legs), drag.hour)

  moves = moves_in(legs)
  route = start.trail(moves)
  if drag.to == route[drag.hour] { return legs }

  Bend { sets_out, goes_on, arrives } = bend_at(legs, drag.hour)
  way_there = route[sets_out].line_to(drag.to)
  waits = cut(cut(legs, goes_on).0, drag.hour).1
  way_on = if goes_on < moves.size { drag.to.line_to(route[arrives]) } else { [] }
  cut(legs, sets_out).0 + as_legs(way_there) + waits + as_legs(way_on) + cut(legs, arrives).1
}

// The part of a plan that a drag changes: the hours at which she sets out for the corner, goes on
// from it, and arrives at the next.
data Bend { sets_out: Int, goes_on: Int, arrives: Int }

// An old save may have waits inside a leg. They stay where they are, so a walk ends at one.
fn bend_at(legs: [Leg], hour: Int) -> Bend {
  require is_step(moves_in(legs), hour)

  moves = moves_in(legs)
  leg_begins = hour - 1 - leg_after(legs, hour - 1).1
  var sets_out = hour - 1
  while sets_out > leg_begins and moves[sets_out - 1] != :wait { sets_out -= 1 }

  goes_on = hour + opening_wait(moves[hour..])
  leg_ends = goes_on + (cut(legs, goes_on).1.first()?.size else 0)
  var arrives = goes_on
  while arrives < leg_ends and moves[arrives] != :wait { arrives += 1 }

  Bend { sets_out, goes_on, arrives }
}

fn is_all_waiting(leg: Leg) -> Bool { leg.all(move => move == :wait) }

fn with_leg(legs: [Leg], index: Int, take moves: List<Move>) -> List<Leg> {
  legs[..index] + as_legs(moves) + legs[index + 1..]
}

// One leg, unless it would have no length.
fn as_legs(take moves: List<Move>) -> List<Leg> {
  if moves.is_empty() { [] } else { [moves] }
}

// The legs before an hour and those after it. A leg that goes on through that hour is split.
fn cut(legs: [Leg], hour: Int) -> (List<Leg>, List<Leg>) {
  require 0 <= hour <= moves_in(legs).size
  claim moves_in(result.0) == moves_in(legs)[..hour]
  claim moves_in(result.1) == moves_in(legs)[hour..]

  (index, into) = leg_after(legs, hour)
  leg = legs.get(index) else return (legs, [])
  (legs[..index] + as_legs(leg[..into]), as_legs(leg[into..]) + legs[index + 1..])
}

// Which leg has the move just after an hour, and how many of its moves come before that one. At the
// plan's end, it's one past the last leg.
fn leg_after(legs: [Leg], hour: Int) -> (Int, Int) {
  require 0 <= hour <= moves_in(legs).size
  claim 0 <= result.0 <= legs.size and moves_in(legs[..result.0]).size + result.1 == hour
  claim if result.0 < legs.size { 0 <= result.1 < legs[result.0].size } else { result.1 == 0 }

  var into = hour
  for index, leg in legs {
    if into < leg.size { return (index, into) }
    into -= leg.size
  }

  (legs.size, 0)
}
