// Changes to a plan that aren't at its end. Each takes the plan's legs, and gives the new ones.
import ./plan { Leg, joined, moves_in }
import ./spot { Move, Spot, end_of, goes_on_from_the_end, waiting_goes_nowhere }
import ./sun { hours_per_day }

// A longer wait would only bring the same light round again.
pub type OpeningWait = Int where 0 <= it < hours_per_day

// How many hours of waiting these moves begin with.
pub fn opening_wait(moves: [Move]) -> Int {
  claim 0 <= result <= moves.size and moves.get(result) != Move.wait
  claim every hour in 0..result { moves[hour] == :wait }

  moves.find_where(move => move != :wait) else moves.size
}

pub spec fn leaving_after(moves: [Move], hours: Int) -> [Move] {
  range_list(0, hours).map(_ => Move.wait) + moves[opening_wait(moves)..]
}

pub fn with_opening_wait(legs: [Leg], hours: OpeningWait) -> List<Leg> {
  claim joined(result) == leaving_after(joined(legs), hours)

  as_legs(List.filled(hours, Move.wait)) + cut(legs, opening_wait(moves_in(legs))).1
}

// The wait joins a leg of waiting that's beside it, and otherwise is a leg of its own.
pub fn lingering(legs: [Leg], hour: Int) -> List<Leg> {
  spec moves = joined(legs)
  require 0 <= hour < moves_in(legs).size
  claim joined(result) == moves[..hour] + [:wait] + moves[hour..]

  (index, into) = leg_after(legs, hour)
  if is_all_waiting(legs[index]) {
    return with_leg(legs, index, legs[index][..into] + [:wait] + legs[index][into..])
  }

  if into == 0 and index > 0 and is_all_waiting(legs[index - 1]) {
    return with_leg(legs, index - 1, legs[index - 1] + [:wait])
  }

  (before, after) = cut(legs, hour)
  before + as_legs([:wait]) + after
}

pub fn hurrying(legs: [Leg], hour: Int) -> List<Leg> {
  spec moves = joined(legs)
  require 0 <= hour < moves_in(legs).size and moves_in(legs)[hour] == :wait
  claim joined(result) == moves[..hour] + moves[hour + 1..]

  (index, into) = leg_after(legs, hour)
  with_leg(legs, index, legs[index][..into] + legs[index][into + 1..])
}

// The step that's taken this many hours into a plan, and the spot that it's moved to.
pub data Drag { hour: Int, to: Spot }

pub fn is_step(moves: [Move], hour: Int) -> Bool {
  1 <= hour <= moves.size and moves[hour - 1] != :wait
}

// The hour of the step that brought her to where she is at `hour`, or else of her first.
pub fn step_at(moves: [Move], hour: Size) -> Int? {
  claim if result is some(step) { is_step(moves, step) } else { moves.all(move => move == :wait) }

  so_far = moves[..min(hour, moves.size)]
  if so_far.find_last_where(move => move != :wait) is some(last) { return last + 1 }
  (try moves.find_where(move => move != :wait)) + 1
}

pub fn dragged(legs: [Leg], start: Spot, drag: Drag) -> List<Leg> {
  require is_step(moves_in(legs), drag.hour)
  spec was = joined(legs)
  spec now = joined(result)
  spec bend = bend_at(legs, drag.hour)
  spec from = end_of(start, was[..bend.sets_out])
  spec onward = end_of(start, was[..bend.arrives])
  claim if drag.to == end_of(start, was[..drag.hour]) {
    result == legs
  } else {
    now
      == was[..bend.sets_out]
        + from.line_to(drag.to)
        + was[drag.hour..bend.goes_on]
        + (if bend.goes_on < was.size { drag.to.line_to(onward) } else { [] })
        + was[bend.arrives..]
  }

  // Before the bend and after it, she covers the very same ground.
  claim every taken in 0..=bend.sets_out {
    end_of(start, now[..taken]) == end_of(start, was[..taken])
  }

  claim if bend.goes_on < was.size { ends_alike(start, was, now, was.size - bend.arrives) }

  moves = moves_in(legs)
  route = start.trail(moves)
  if drag.to == route[drag.hour] { return legs }

  Bend { sets_out, goes_on, arrives } = bend_at(legs, drag.hour)
  way_there = route[sets_out].line_to(drag.to)
  waits = cut(cut(legs, goes_on).0, drag.hour).1
  way_on = if goes_on < moves.size { drag.to.line_to(route[arrives]) } else { [] }
  bent = cut(legs, sets_out).0 + as_legs(way_there) + waits + as_legs(way_on)
  proof if goes_on < moves.size {
    (kept, rested) = (moves[..sets_out], moves[drag.hour..goes_on])
    prove joined(bent) == kept + way_there + rested + way_on
    goes_on_from_the_end(start, kept, way_there)
    goes_on_from_the_end(start, kept + way_there, rested)
    waiting_goes_nowhere(drag.to, rested)
    goes_on_from_the_end(start, kept + way_there + rested, way_on)
    the_rest_keeps_its_ground(start, moves, arrives, joined(bent))
  }

  bent + cut(legs, arrives).1
}

// If a new beginning gets her to the same spot, the moves after it pass over the same ones.
proof fn the_rest_keeps_its_ground(start: Spot, was: [Move], hour: Int, beginning: [Move]) {
  require 0 <= hour <= was.size and end_of(start, beginning) == end_of(start, was[..hour])
  claim ends_alike(start, was, beginning + was[hour..], was.size - hour)
}

// For their last `hours`, the two walks are on the same spots.
spec fn ends_alike(start: Spot, was: [Move], now: [Move], hours: Int) -> Bool {
  every left in 0..=hours {
    end_of(start, now[..now.size - left]) == end_of(start, was[..was.size - left])
  }
}

// The part of a plan that a drag changes: the hours at which she sets out for the corner, goes on
// from it, and arrives at the next.
data Bend { sets_out: Int, goes_on: Int, arrives: Int }

// An old save may have waits inside a leg. They stay where they are, so a walk ends at one.
fn bend_at(legs: [Leg], hour: Int) -> Bend {
  require is_step(moves_in(legs), hour)
  claim 0 <= result.sets_out < hour <= result.goes_on <= result.arrives <= joined(legs).size

  // It's all steps but for the corner's own waits, and goes no further than a leg on each side.
  claim every i in result.sets_out..result.arrives {
    (joined(legs)[i] == :wait) == (hour <= i < result.goes_on)
  }

  claim hour - 1 - result.sets_out <= leg_after(legs, hour - 1).1
  claim result.arrives - result.goes_on <= (cut(legs, result.goes_on).1.first()?.size else 0)

  moves = moves_in(legs)
  leg_begins = hour - 1 - leg_after(legs, hour - 1).1
  var sets_out = hour - 1
  while sets_out > leg_begins and moves[sets_out - 1] != :wait { sets_out -= 1 }

  goes_on = hour + opening_wait(moves[hour..])
  leg_ends = goes_on + (cut(legs, goes_on).1.first()?.size else 0)
  var arrives = goes_on
  while arrives < leg_ends and moves[arrives] != :wait { arrives += 1 }

  Bend { sets_out, goes_on, arrives }
}

fn is_all_waiting(leg: Leg) -> Bool { leg.all(move => move == :wait) }

fn with_leg(legs: [Leg], index: Int, moves: [Move]) -> List<Leg> {
  legs[..index] + as_legs(moves) + legs[index + 1..]
}

// One leg, unless it would have no length.
fn as_legs(moves: [Move]) -> List<Leg> {
  if moves.is_empty() { [] } else { [moves] }
}

// The legs before an hour and those after it. A leg that goes on through that hour is split.
fn cut(legs: [Leg], hour: Int) -> (List<Leg>, List<Leg>) {
  require 0 <= hour <= moves_in(legs).size
  claim joined(result.0) == joined(legs)[..hour]
  claim joined(result.1) == joined(legs)[hour..]

  (index, into) = leg_after(legs, hour)
  leg = legs.get(index) else return (legs, [])
  (legs[..index] + as_legs(leg[..into]), as_legs(leg[into..]) + legs[index + 1..])
}

// Which leg has the move just after an hour, and how many of its moves come before that one. At the
// plan's end, it's one past the last leg.
fn leg_after(legs: [Leg], hour: Int) -> (Int, Int) {
  require 0 <= hour <= moves_in(legs).size
  claim 0 <= result.0 <= legs.size and joined(legs[..result.0]).size + result.1 == hour
  claim if result.0 < legs.size { 0 <= result.1 < legs[result.0].size } else { result.1 == 0 }

  var into = hour
  for index, leg in legs {
    if into < leg.size { return (index, into) }
    into -= leg.size
  }

  (legs.size, 0)
}
