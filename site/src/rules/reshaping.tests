import ./helpers { at }

test "an opening wait replaces all the waiting that a plan begins with, and no other" {
  legs: List<Leg> = [[:wait], [:wait, :wait], [:east, :east], [:wait], [:north]]
  expect with_opening_wait(legs, 0) == [[:east, :east], [:wait], [:north]]
  expect with_opening_wait(legs, 2) == [[:wait, :wait], [:east, :east], [:wait], [:north]]
}

// A hint used to be saved as one leg.
test "an opening wait is taken out of a leg that goes on to walk" {
  expect with_opening_wait([[:wait, :wait, :east, :wait]], 1) == [[:wait], [:east, :wait]]
}

test "lingering splits a leg only if there's no wait to join" {
  legs: List<Leg> = [[:east, :east], [:wait], [:north], [:west]]
  expect lingering(legs, 0) == [[:wait], [:east, :east], [:wait], [:north], [:west]]
  expect lingering(legs, 1) == [[:east], [:wait], [:east], [:wait], [:north], [:west]]
  for hour in [2, 3] {
    expect lingering(legs, hour) == [[:east, :east], [:wait, :wait], [:north], [:west]]
  }

  expect lingering(legs, 4) == [[:east, :east], [:wait], [:north], [:wait], [:west]]
}

test "hurrying shortens a leg, which goes if it has no length left" {
  legs: List<Leg> = [[:wait, :wait, :wait], [:east, :wait, :east], [:wait], [:west]]
  expect hurrying(legs, 1) == [[:wait, :wait], [:east, :wait, :east], [:wait], [:west]]
  expect hurrying(legs, 4) == [[:wait, :wait, :wait], [:east, :east], [:wait], [:west]]
  expect hurrying(legs, 6) == [[:wait, :wait, :wait], [:east, :wait, :east], [:west]]
}

test "a drag straightens the legs on each side of a corner, and takes its waits along" {
  legs: List<Leg> = [[:wait], [:east], [:east, :south], [:wait], [:wait], [:south], [:west]]
  expect dragged(legs, at(0, 0), Drag { hour: 4, to: at(3, 2) })
    == [[:wait], [:east], [:southeast, :southeast], [:wait], [:wait], [:west], [:west]]

  // Onto the corner before, the corner after, and where it began.
  expect dragged(legs, at(0, 0), Drag { hour: 4, to: at(1, 0) })
    == [[:wait], [:east], [:wait], [:wait], [:southeast, :south], [:west]]
  expect dragged(legs, at(0, 0), Drag { hour: 4, to: at(2, 2) })
    == [[:wait], [:east], [:southeast, :south], [:wait], [:wait], [:west]]
  expect dragged(legs, at(0, 0), Drag { hour: 4, to: at(2, 1) }) == legs
}

test "dragging the last corner moves the plan's end, even back to her" {
  legs: List<Leg> = [[:east, :east], [:wait]]
  expect dragged(legs, at(0, 0), Drag { hour: 2, to: at(0, 1) }) == [[:south], [:wait]]
  expect dragged(legs, at(0, 0), Drag { hour: 2, to: at(0, 0) }) == [[:wait]]
}

test "a drag in an old hint's one leg leaves its other waits where they were" {
  legs: List<Leg> = [[:east, :wait, :east, :east, :wait, :east]]
  expect dragged(legs, at(0, 0), Drag { hour: 3, to: at(2, 1) })
    == [[:east, :wait], [:southeast], [:northeast], [:wait, :east]]
}

// The model goes by the ticket's words. It keeps each leg as the spots that it passes, and a wait
// is a leg that stays on one.
data Stretch { is_wait: Bool, spots: List<Spot> }

fn straight(from: Spot, to: Spot) -> Stretch {
  Stretch { is_wait: false, spots: from.trail(from.line_to(to)) }
}

fn stretches_of(legs: [Leg], start: Spot) -> List<Stretch> {
  var here = start, stretches = List<Stretch>()
  for leg in legs {
    spots = here.trail(leg)
    here = spots[leg.size]
    stretches.push(Stretch { is_wait: leg[0] == :wait, spots })
  }

  stretches
}

fn model_drag(take before: List<Stretch>, drag: Drag) -> List<Stretch> {
  var all = before, index = 0, steps = drag.hour
  while steps >= all[index].spots.size {
    steps -= all[index].spots.size - 1
    index += 1
  }

  spots = copy all[index].spots
  if spots[steps] == drag.to { return all }
  if steps < spots.size - 1 {
    all.insert(index + 1, Stretch { is_wait: false, spots: spots[steps..] })
  }

  all[index] = straight(spots[0], drag.to)
  for edit later in all[index + 1..] {
    if later.is_wait {
      later.spots.fill(drag.to)
    } else {
      later = straight(drag.to, later.spots[later.spots.size - 1])
      break
    }
  }

  all.filter(stretch => stretch.spots.size > 1)
}

// It's a small corner of the map, so that routes cross themselves and corners meet.
type Near = Int where 0 <= it <= 4
type Click = go(Near, Near) | rest(Near)

test "a drag agrees with a model that keeps every spot" (clicks: List<Click>, x: Near, y: Near) {
  start = at(1, 1)
  var legs = List<Leg>(), here = copy start
  for click in clicks[..min(clicks.size, 12)] {
    moves = match click {
      :go(east, south) => replace(edit here, at(east, south)).line_to(at(east, south))
      :rest(hours) => List.filled(hours, Move.wait)
    }

    if not moves.is_empty() { legs.push(moves) }
  }

  for i, move in legs.flat_map(leg => leg) {
    if move == :wait { continue }
    drag = Drag { hour: i + 1, to: at(x, y) }
    expect stretches_of(dragged(legs, start, drag), start)
      == model_drag(stretches_of(legs, start), drag)
  }
}

test "an hour in a wait means the step before it, or her first if there's none" {
  moves: List<Move> = [:wait, :east, :east, :wait, :wait, :west]
  expect List.filled_by(8, hour => step_at(moves, hour) else 0) == [2, 2, 2, 3, 3, 3, 6, 6]
  expect step_at([:wait], 1) is none
}
