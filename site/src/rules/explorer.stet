// The explorer and her suit: what one step does, and what a list of them will do.
import json { Json }
import ./almanac { Almanac, Light }
import ./spot { Move, Spot, end_of }
import ./sun { hours_per_day }

pub const full_charge = 24

pub type Charge = Int where 0 <= it <= full_charge

// The hour is counted from the landing.
pub data Explorer { spot: Spot, hour: Int, charge: Charge = full_charge }
Explorer is Json

// What a step does to her charge, by the light in which it ends.
pub table charge_from(light: Light) -> Int {
  :sunlight       => 1
  :shadow         => -2
  :lasting_shadow => -3
}

pub fn Explorer.is_stranded(self) -> Bool { @charge == 0 }

pub fn Explorer.light(self, almanac: Almanac) -> Light { almanac.light(@spot, @hour) }

// A step takes an hour, even if she only waits. An empty suit takes no more steps.
pub fn Explorer.step(self, almanac: Almanac, move: Move) -> Explorer {
  spec light = almanac.light(result.spot, result.hour)
  claim if @charge == 0 {
    result == self
  } else {
    result.spot == @spot.after(move)
      and result.hour == @hour + 1
      and result.charge == max(0, min(@charge + charge_from(light), full_charge))
  }

  // The dark is never free, and sunlight never costs her anything.
  claim if light == :sunlight { result.charge >= @charge } else { result.charge < max(@charge, 1) }

  if @is_stranded() { return self }
  (spot, hour) = (@spot.after(move), @hour + 1)
  charge = @charge + charge_from(almanac.light(spot, hour))
  Explorer { spot, hour, charge: charge.clamp(0, full_charge) }
}

// Where she really is once she has taken these steps, one after another.
pub spec fn walked(almanac: Almanac, start: Explorer, moves: [Move]) -> Explorer {
  claim if start.hour + moves.size <= Int.max_value() { result.hour <= start.hour + moves.size }
  claim if result.charge > 0 { result.spot == end_of(start.spot, moves) }

  last = moves.last() else return start
  walked(almanac, start, moves[..moves.size - 1]).step(almanac, last)
}

// The preview of a walk. It has her as she is now, and then after each move.
pub fn Explorer.forecast(self, almanac: Almanac, moves: [Move]) -> List<Explorer> {
  claim result.size == moves.size + 1
  claim every taken in 0..=moves.size { result[taken] == walked(almanac, self, moves[..taken]) }

  var stages: List<Explorer> = [self]
  for i, move in moves { stages.push(stages[i].step(almanac, move)) }

  stages
}

// Even a refuge may be dark for a few hours, so just reaching one isn't always enough.
pub fn Explorer.can_wait_a_day(self, almanac: Almanac) -> Bool {
  claim result == (walked(almanac, self, day_of_waiting).charge > 0)
  claim if result { @charge > 0 }

  proof if @charge == 0 { an_empty_suit_stays_empty(almanac, self, day_of_waiting, 0) }
  not @forecast(almanac, day_of_waiting)[day_of_waiting.size].is_stranded()
}

const day_of_waiting = List.filled(hours_per_day, Move.wait)

// So a walk that ends with some charge never ran out on the way.
pub proof fn an_empty_suit_stays_empty(
  almanac: Almanac,
  start: Explorer,
  moves: [Move],
  taken: Int,
) {
  require 0 <= taken <= moves.size and walked(almanac, start, moves[..taken]).charge == 0
  claim walked(almanac, start, moves).charge == 0

  if taken < moves.size {
    an_empty_suit_stays_empty(almanac, start, moves[..moves.size - 1], taken)
  }
}

// So a route that was tested on the first day works at the same hour of any other.
pub proof fn every_day_is_the_same(
  almanac: Almanac,
  start: Explorer,
  later: Explorer,
  moves: [Move],
) {
  require is_whole_days_apart(start, later)
  require max(start.hour, later.hour) + moves.size <= Int.max_value()
  claim is_whole_days_apart(walked(almanac, start, moves), walked(almanac, later, moves))

  if moves.size > 0 {
    every_day_is_the_same(almanac, start, later, moves[..moves.size - 1])
  }
}

spec fn is_whole_days_apart(a: Explorer, b: Explorer) -> Bool {
  a.spot == b.spot
    and a.charge == b.charge
    and a.hour.floor_mod(hours_per_day) == b.hour.floor_mod(hours_per_day)
}
