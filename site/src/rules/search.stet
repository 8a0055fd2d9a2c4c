// Looks for routes through the moving light.
//
// More charge is never worse, so for each hour it's enough to know the most that she could have at
// each spot. The search isn't proved. It only proposes routes, and trips.stet tests them.
import ./almanac { Almanac }
import ./explorer { Explorer }
import ./spot { Move, Spot, spot_count }
import ./sun { hours_per_day }

// The search gives up on a leg of a journey that takes longer than this.
pub const most_hours = 3 * hours_per_day

// For each hour from the start, the most charge that she can have at each spot, or else zero.
pub type Reach { pub readonly start: Explorer, hours: List<List<u8>> }

// Spreads out from her until it's safely at one of `homes`, or can't go on.
pub fn Reach.new(
  almanac: Almanac,
  start: Explorer,
  homes: [Spot] = [],
  limit: Int = most_hours,
) -> Reach {
  var charges = List.filled(spot_count, u8(0))
  charges[start.spot.index()] = u8(start.charge)

  var reach = Reach { start, hours: [charges] }
  for steps in 0..limit {
    if reach.safe_home(almanac, homes) is not none or charges.all(charge => charge == 0) { break }
    charges = spread(almanac, charges, start.hour + steps)
    reach.hours.push(charges)
  }

  reach
}

fn Reach.arrival(self, spot: Spot, steps: Int) -> Explorer {
  Explorer { spot, hour: @start.hour + steps, charge: @hours[steps][spot.index()] }
}

// A home that she can be at by the last hour so far, with enough charge to stay there.
fn Reach.safe_home(self, almanac: Almanac, homes: [Spot]) -> Spot? {
  homes.first_where(home => @arrival(home, @hours.size - 1).can_wait_a_day(almanac))
}

fn spread(almanac: Almanac, charges: [u8], hour: Int) -> List<u8> {
  var next = List.filled(spot_count, u8(0))
  for index in 0..spot_count {
    if charges[index] == 0 { continue }
    for move in Move.all {
      to = Spot.at(index).after(move).index()
      next[to] = max(next[to], charges[index])
    }
  }

  // A step costs the same wherever it comes from, so it costs what waiting there would.
  for index in 0..spot_count {
    waiting = Explorer { spot: Spot.at(index), hour, charge: next[index] }
    next[index] = u8(waiting.step(almanac, :wait).charge)
  }

  next
}

// The most charge with which she can ever reach a spot, or zero if she can't.
pub fn Reach.best_charge(self, spot: Spot) -> Int {
  @hours.map(charges => Int(charges[spot.index()])).max() else 0
}

// The first way to `target` that leaves her enough charge to go on to one of `homes`.
pub fn Reach.by_way_of(self, almanac: Almanac, target: Spot, homes: [Spot]) -> List<Move>? {
  for steps in 0..@hours.size {
    arrival = @arrival(target, steps)
    if arrival.is_stranded() { continue }
    if quickest(almanac, arrival, homes) is some(back) { return @moves_to(target, steps) + back }
  }

  none
}

pub fn quickest(almanac: Almanac, start: Explorer, homes: [Spot]) -> List<Move>? {
  reach = Reach(almanac, start, homes: homes)
  reach.moves_to(try reach.safe_home(almanac, homes), reach.hours.size - 1)
}

// Works backward through the best neighbors. Of two that are as good, the one nearer the start
// makes the straighter route.
fn Reach.moves_to(self, goal: Spot, steps: Int) -> List<Move> {
  var moves = List<Move>(), here = goal
  for charges in reverse @hours[..steps] {
    from = Move.all
        .map(move => here.after(move))
        .max_by(spot => (charges[spot.index()], -spot.squared_distance(@start.spot)))
      else panic("every spot has neighbors")
    moves.push(from.move_toward(here))
    here = from
  }

  moves.reversed()
}
