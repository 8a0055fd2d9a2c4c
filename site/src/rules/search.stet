// Looks for routes through the moving light.
//
// More charge is never worse, so for each hour it's enough to know the most that she could have at
// each spot. The search isn't proved. It only proposes routes, and trips.stet tests them.
import ./almanac { Almanac }
import ./explorer { Explorer }
import ./spot { Move, Spot, spot_count }
import ./sun { hours_per_day }

// The search gives up on a leg of a journey that takes longer than this.
const most_hours = 3 * hours_per_day

// For each hour from the start, the most charge that she can have at each spot, or else zero.
pub type Reach { pub readonly start: Explorer, hours: List<List<u8>> }

// Spreads out from her until it meets one of `goals`, or can't go on.
pub fn Reach.new(almanac: Almanac, start: Explorer, goals: [Spot] = []) -> Reach {
  var charges = List.filled(spot_count, u8(0))
  charges[start.spot.index()] = u8(start.charge)

  var hours: List<List<u8>> = [charges]
  for _ in 0..most_hours {
    if goals.any(goal => charges[goal.index()] > 0) or charges.all(charge => charge == 0) { break }
    charges = spread(almanac, charges, start.hour + hours.size - 1)
    hours.push(charges)
  }

  Reach { start, hours }
}

fn spread(almanac: Almanac, charges: [u8], hour: Int) -> List<u8> {
  var next = List.filled(spot_count, u8(0))
  for index in 0..spot_count {
    if charges[index] == 0 { continue }
    for move in Move.all {
      to = Spot.at(index).after(move).index()
      next[to] = max(next[to], charges[index])
    }
  }

  // A step costs the same wherever it comes from, so it costs what waiting there would.
  for index in 0..spot_count {
    waiting = Explorer { spot: Spot.at(index), hour, charge: next[index] }
    next[index] = u8(waiting.step(almanac, :wait).charge)
  }

  next
}

// The most charge with which she can ever reach a spot, or zero if she can't.
pub fn Reach.best_charge(self, spot: Spot) -> Int {
  @hours.map(charges => Int(charges[spot.index()])).max() else 0
}

// The first way to `target` that leaves her enough charge to go on to one of `homes`.
pub fn Reach.by_way_of(self, almanac: Almanac, target: Spot, homes: [Spot]) -> List<Move>? {
  for steps, charges in @hours {
    arrival = Explorer { spot: target, hour: @start.hour + steps, charge: charges[target.index()] }
    if arrival.is_stranded() { continue }
    if quickest(almanac, arrival, homes) is some(back) { return @moves_to(target, steps) + back }
  }

  none
}

pub fn quickest(almanac: Almanac, start: Explorer, goals: [Spot]) -> List<Move>? {
  reach = Reach(almanac, start, goals: goals)
  steps = reach.hours.size - 1
  reach.moves_to(try goals.first_where(goal => reach.hours[steps][goal.index()] > 0), steps)
}

// Works backward through the best neighbors. Of two that are as good, the one nearer the start
// makes the straighter route.
fn Reach.moves_to(self, goal: Spot, steps: Int) -> List<Move> {
  var moves = List<Move>(), here = goal
  for charges in reverse @hours[..steps] {
    from = Move.all
        .map(move => here.after(move))
        .max_by(spot => (charges[spot.index()], -spot.squared_distance(@start.spot)))
      else panic("every spot has neighbors")
    moves.push(from.move_toward(here))
    here = from
  }

  moves.reversed()
}
