// A walk from one refuge to another, and the hours of the day at which it can be walked again.
import ./almanac { Almanac }
import ./explorer { Explorer, walked }
import ./places { Refuge }
import ./spot { Move, end_of }
import ./sun { hours_per_day }

pub type Crossing {
  pub readonly from: Refuge,
  pub readonly to: Refuge,
  pub readonly moves: List<Move>,
  pub readonly is_open_at: List<Bool>,
}
  claim @from != @to and end_of(@from.spot, @moves) == @to.spot

// It's open at an hour if a full suit that sets out then, and makes the same moves, gets across
// with enough charge to stay. So the log never sends her to a refuge where she'd run out.
pub fn Crossing.new(almanac: Almanac, from: Refuge, to: Refuge, moves: [Move]) -> Crossing {
  proved require from != to and end_of(from.spot, moves) == to.spot
  claim result.from == from and result.to == to and result.moves == moves
  claim every hour in 0..hours_per_day {
    arrival = walked(almanac, Explorer { spot: from.spot, hour }, moves)
    if result.is_open_at[hour] {
      arrival.charge > 0 and arrival.spot == to.spot and arrival.can_wait_a_day(almanac)
    } else {
      not arrival.can_wait_a_day(almanac)
    }
  }

  is_open_at = List.filled_by(hours_per_day, hour => {
    arrival = Explorer { spot: from.spot, hour }.forecast(almanac, moves)[moves.size]
    arrival.can_wait_a_day(almanac)
  })

  Crossing { from, to, moves, is_open_at }
}

// The first and last hour of each run of open ones, which may go on into the next day. A crossing
// that never closes, or never opens, has no runs.
pub fn Crossing.windows(self) -> List<(Int, Int)> {
  var windows = List<(Int, Int)>()
  for first in 0..hours_per_day {
    if not @is_open(first) or @is_open(first - 1) { continue }
    var last = first
    while @is_open(last + 1) { last += 1 }
    windows.push((first, last % hours_per_day))
  }

  windows
}

// One that's open at some hour beats one that never is, and otherwise the quicker wins.
pub fn Crossing.beats(self, other: Crossing) -> Bool {
  if @is_ever_open() != other.is_ever_open() { return @is_ever_open() }
  @moves.size < other.moves.size
}

pub fn Crossing.is_ever_open(self) -> Bool {
  claim result == any is_open in @is_open_at { is_open }

  @is_open_at.has(true)
}

pub fn Crossing.is_open(self, hour: Int) -> Bool { @is_open_at[hour.floor_mod(hours_per_day)] }
