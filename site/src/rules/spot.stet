// The places where the explorer can stand, which are a mile apart, and the moves between them.

import json { Json }

pub const map_miles = 96
pub const spot_count = map_miles * map_miles
pub const samples_per_mile = 8
pub const map_samples = map_miles * samples_per_mile

pub type Mile = Int where 0 <= it < map_miles
pub type Index = Int where 0 <= it < spot_count

// x runs east and y runs south.
pub data Spot { x: Mile, y: Mile }
Spot is Json

pub table Move | dx: Int | dy: Int {
  wait         | 0       | 0
  north        | 0       | -1
  east         | 1       | 0
  south        | 0       | 1
  west         | -1      | 0
  northeast    | 1       | -1
  southeast    | 1       | 1
  southwest    | -1      | 1
  northwest    | -1      | -1
}

Move is Json

pub fn Spot.at(index: Index) -> Spot {
  claim result.index() == index

  Spot { x: index % map_miles, y: index / map_miles }
}

pub fn Spot.index(self) -> Index { @y * map_miles + @x }

pub fn all_spots() -> List<Spot> { List.filled_by(spot_count, index => Spot.at(index)) }

// The sample of the ground that's in the middle of a mile.
pub fn middle_sample(mile: Mile) -> Int { mile * samples_per_mile + samples_per_mile / 2 }

// A move that would leave the map stops at its edge.
pub fn Spot.after(self, move: Move) -> Spot {
  claim @steps_to(result) <= 1

  Spot { x: (@x + move.dx).clamp(0, map_miles - 1), y: (@y + move.dy).clamp(0, map_miles - 1) }
}

// Where these moves lead, whatever the light.
pub spec fn end_of(start: Spot, moves: [Move]) -> Spot {
  last = moves.last() else return start
  end_of(start, moves[..moves.size - 1]).after(last)
}

// This spot, and then where each move leads, whatever the light.
pub fn Spot.trail(self, moves: [Move]) -> List<Spot> {
  claim result.size == moves.size + 1
  claim every taken in 0..=moves.size { result[taken] == end_of(self, moves[..taken]) }

  var spots: List<Spot> = [self]
  for i, move in moves { spots.push(spots[i].after(move)) }

  spots
}

pub fn Spot.steps_to(self, other: Spot) -> Int { max((other.x - @x).abs(), (other.y - @y).abs()) }

pub fn Spot.squared_distance(self, other: Spot) -> Int {
  (other.x - @x) * (other.x - @x) + (other.y - @y) * (other.y - @y)
}

pub fn Spot.is_within(self, miles: Int, other: Spot) -> Bool {
  @squared_distance(other) <= miles * miles
}

pub fn Spot.move_toward(self, other: Spot) -> Move {
  claim if @steps_to(other) <= 1 { @after(result) == other }

  (dx, dy) = ((other.x - @x).clamp(-1, 1), (other.y - @y).clamp(-1, 1))
  Move.all.first_where(move => move.dx == dx and move.dy == dy)
    else panic("there's a move in every direction")
}

// The fewest moves that reach `goal`, keeping as near as they can to a straight line.
pub fn Spot.line_to(self, goal: Spot) -> List<Move> {
  claim end_of(self, result) == goal and result.size == @steps_to(goal)

  steps = @steps_to(goal)
  if steps == 0 { return [] }
  var moves = List<Move>()
  for i in 0..steps {
    invariant moves.size == i and end_of(self, moves) == @part_way(goal, i, steps)

    proof shares_are_close(goal.x - @x, i, steps)
    proof shares_are_close(goal.y - @y, i, steps)
    moves.push(@part_way(goal, i, steps).move_toward(@part_way(goal, i + 1, steps)))
  }

  moves
}

fn Spot.part_way(self, goal: Spot, step: Int, steps: Int) -> Spot {
  Spot {
    x: @x + (2 * (goal.x - @x) * step + steps).floor_div(2 * steps),
    y: @y + (2 * (goal.y - @y) * step + steps).floor_div(2 * steps),
  }
}

// So no step of a line skips a spot.
proof fn shares_are_close(miles: Int, step: Int, steps: Int) {
  require steps > 0 and miles.abs() <= steps

  here = (2 * miles * step + steps).floor_div(2 * steps)
  next = (2 * miles * (step + 1) + steps).floor_div(2 * steps)
  claim -1 <= next - here <= 1
}

// A walk can be taken in two parts.
pub proof fn goes_on_from_the_end(start: Spot, first: [Move], then: [Move]) {
  claim end_of(start, first + then) == end_of(end_of(start, first), then)

  if then.size > 0 { goes_on_from_the_end(start, first, then[..then.size - 1]) }
}

pub proof fn waiting_goes_nowhere(start: Spot, moves: [Move]) {
  require every move in moves { move == :wait }
  claim end_of(start, moves) == start

  if moves.size > 0 { waiting_goes_nowhere(start, moves[..moves.size - 1]) }
}
