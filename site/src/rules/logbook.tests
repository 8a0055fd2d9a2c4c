import ./helpers { almanac_where, at, small_moon }

fn log_of(moves: [Move]) -> Logbook {
  moon = small_moon()
  var log = Logbook(moon), here = moon.lander()
  for move in moves {
    here = here.after(move)
    log.record(moon, move, here)
  }

  log
}

fn crossings_of(moves: [Move]) -> List<Text> {
  log_of(moves).crossings.map(it => "{it.from.name} to {it.to.name} in {it.moves.size}")
}

test "she charts a circle of 317 square miles, and 21 more with a step" {
  expect log_of([]).is_charted.count(is_seen => is_seen) == 317
    and log_of([]).percent_charted() == 3
  expect log_of([:east]).is_charted.count(is_seen => is_seen) == 338

  shadow = Shadow { name: "", spots: [at(49, 50), at(50, 50), at(51, 50)], middle: at(50, 50) }
  expect log_of([:east]).square_miles_charted(shadow) == 2
}

test "a crossing begins when she last leaves a refuge" {
  expect crossings_of([:wait, :west, :east]).is_empty()
  expect crossings_of([:wait, :west, :east, :south, :wait, :south, :south])
    == ["The Lander to Knoll in 4"]
}

test "of two open crossings the same way, the log keeps the quicker, and it has each refuge once" {
  (down, up) = (List.filled(3, Move.south), List.filled(3, Move.north))
  slowly: List<Move> = [:south, :wait, :south, :south]
  moves = slowly + up + down + up + slowly
  expect crossings_of(moves) == ["The Lander to Knoll in 3", "Knoll to The Lander in 3"]
  expect log_of(moves).refuges.map(refuge => refuge.name) == ["The Lander", "Knoll"]
}

type Few = Int where 0 <= it <= 2

// Walks that take as long can be told apart by where they wait.
data Walk { is_back: Bool, is_open: Bool, waits_first: Few, waits_last: Few }

const sunny = almanac_where((_, _) => true)
const dark = almanac_where((_, _) => false)

fn crossing_of(moon: Moon, walk: Walk) -> Crossing {
  (from, to) = if walk.is_back { (1, 0) } else { (0, 1) }
  moves = List.filled(walk.waits_first, Move.wait)
    + moon.refuges[from].spot.line_to(moon.refuges[to].spot)
    + List.filled(walk.waits_last, Move.wait)
  Crossing(if walk.is_open { sunny } else { dark }, moon.refuges[from], moon.refuges[to], moves)
}

test "each way, the log has the earliest of the quickest that are open, or else of them all" (
  walks: List<Walk>,
) {
  moon = small_moon()
  var log = Logbook(moon)
  for walk in walks { log.keep(crossing_of(moon, walk)) }
  for is_back in [false, true] {
    that_way = walks.filter(walk => walk.is_back == is_back)
    open = that_way.filter(walk => walk.is_open)
    ranked = (if open.is_empty() { that_way } else { open }).sorted_by(
      it => it.waits_first + it.waits_last
    )
    expect log.crossings.filter(crossing => (crossing.to == moon.refuges[0]) == is_back)
      == ranked[..min(ranked.size, 1)].map(walk => crossing_of(moon, walk))
  }
}
