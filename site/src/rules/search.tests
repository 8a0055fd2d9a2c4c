import random
import ./explorer { Charge }
import ./helpers { at }

// Tries every list of moves.
fn best_by_trial(almanac: Almanac, from: Explorer, goal: Spot, steps: Int) -> Int {
  if steps == 0 {
    return if from.spot == goal { from.charge } else { 0 }
  }

  Move.all.map(move => best_by_trial(almanac, from.step(almanac, move), goal, steps - 1)).max()
    else 0
}

test "the search finds as much charge as trying every walk does" (seed: u16, charge: Charge) {
  var rng = random.new(seed)
  almanac = Almanac { days: List.filled_by(spot_count, _ => rng.next() & rng.next()) }
  start = Explorer { spot: at(1, 1), hour: rng.below(200), charge }
  goal = at(rng.below(6), rng.below(6))
  reach = Reach(almanac, start, limit: 4)
  for steps in 0..reach.hours.size {
    best = best_by_trial(almanac, start, goal, steps)
    expect reach.hours[steps][goal.index()] == best
    if best == 0 { continue }
    arrival = start.forecast(almanac, reach.moves_to(goal, steps))[steps]
    expect arrival.spot == goal and arrival.charge == best
  }
}
