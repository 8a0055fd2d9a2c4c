import ./helpers { almanac_where, at, small_moon }

fn walk(edit expedition: Expedition, moon: Moon, moves: [Move]) {
  expedition.change_plan(:replace(moves))
  while not expedition.plan.is_empty() and not expedition.explorer.is_stranded() {
    expedition.advance(moon)
  }
}

test "a find is carried until she reaches a refuge, and is only found once" {
  moon = small_moon()
  var expedition = Expedition(moon)
  walk(edit expedition, moon, [:east, :east, :wait, :west])
  expect expedition.carried == [:frost] and expedition.safe.is_empty()
  walk(edit expedition, moon, [:west, :east, :east, :west, :west])
  expect expedition.carried.is_empty() and expedition.safe == [:frost]
  expect not expedition.is_complete(moon)

  walk(edit expedition, moon, List.filled(3, Move.south) + List.filled(20, Move.wait))
  walk(edit expedition, moon, List.filled(4, Move.east) + List.filled(4, Move.west))
  expect expedition.is_complete(moon)
}

test "a rescue takes her to the refuge that she passed, puts back her bag, and isn't a crossing" {
  moon = small_moon()
  var expedition = Expedition(moon)
  walk(edit expedition, moon, List.filled(3, Move.south) + List.filled(12, Move.east))
  expect expedition.explorer == Explorer { spot: at(47, 53), hour: 11, charge: 0 }
  expect expedition.progress(moon.finds[1]) == :carried

  expedition.rescue()
  expect expedition.explorer == Explorer { spot: at(39, 53), hour: 120, charge: 24 }
  expect expedition.progress(moon.finds[1]) == :hidden and expedition.plan.is_empty()
  walk(edit expedition, moon, [:wait])
  expect expedition.log.crossings.size == 1

  walk(edit expedition, moon, List.filled(3, Move.north))
  expect expedition.log.crossings.map(it => "{it.from.name} in {it.moves.size}")
    == ["The Lander in 3", "Knoll in 3"]
}

test "a rescue that was saved when the rover only went to the lander still ends there" {
  (saved, spot) = each((`"rescue"`, at(39, 50)), (`"rescue_to_refuge"`, at(39, 53)))
  dash = List.filled(8, Entry.step(:east))
  journal = List.filled(3, Entry.step(:south)) + dash + [json.decode<Entry>(saved)]
  var expedition = Expedition.replay(small_moon(), journal + dash) else panic("it could happen")
  expect json.encode(expedition.journal[11]) == saved

  // Waking there made it her last refuge.
  expedition.rescue()
  expect expedition.explorer == Explorer { spot, hour: 240, charge: 24 }
  expect expedition.log.crossings.size == 1
}

// Seven steps in lasting shadow leave her 3, and the eighth takes that.
test "a find that she reaches with her last charge stays where it is" {
  (waits, charge, progress) = each((5, 3, Progress.carried), (6, 0, Progress.hidden))
  moon = small_moon()
  var expedition = Expedition(moon)
  walk(edit expedition, moon, [:east] + List.filled(waits, Move.wait) + [:east])
  expect expedition.explorer.spot == moon.finds[0].spot and expedition.explorer.charge == charge
  expect expedition.progress(moon.finds[0]) == progress
}

// The Knoll is dark, so the step onto it is her eighth in the dark if she waits three hours.
test "a refuge that she reaches with her last charge saves nothing, and isn't logged" {
  (waits, has_arrived) = each((2, true), (3, false))
  moon = Moon { ..small_moon(), almanac: almanac_where((spot, _) => spot == at(39, 50)) }
  var expedition = Expedition(moon)
  walk(edit expedition, moon, [:east, :east])
  walk(edit expedition, moon, List.filled(waits, Move.wait) + [:southwest, :southwest, :south])
  expect expedition.explorer.spot == moon.refuges[1].spot
  expect expedition.explorer.is_stranded() != has_arrived
  expect expedition.progress(moon.finds[0]) == if has_arrived { :safe } else { :carried }
  expect expedition.log.refuges.has(moon.refuges[1]) == has_arrived
  expect expedition.log.crossings.is_empty() != has_arrived
  if has_arrived { return }

  expedition.rescue()
  expect expedition.explorer.spot == moon.lander() and expedition.safe.is_empty()
  expect expedition.log.refuges.size == 1 and expedition.log.crossings.is_empty()
}

test "a journal replays to the same expedition" (legs: List<(Move, u8)>) {
  moon = small_moon()
  var expedition = Expedition(moon)
  for (move, steps) in legs {
    walk(edit expedition, moon, List.filled(steps % 10, move))
    if expedition.explorer.is_stranded() { expedition.rescue() }
    if steps % 3 == 0 { expedition.record_old_hint() }
  }

  expect Expedition.replay(moon, expedition.journal) == expedition
}

// The model looks back through all the places where she has been, and doesn't use her log.
test "she wakes at the refuge that was named, which is the last that she stood on with charge" (
  plans: List<List<(Move, u8)>>,
  is_knoll_dark: Bool,
) {
  var moon = small_moon()
  if is_knoll_dark {
    moon.almanac = almanac_where((spot, _) => spot.x < 40 and spot.y < 52)
  }

  var expedition = Expedition(moon), past: List<Explorer> = [expedition.explorer]
  for legs in plans {
    for (move, steps) in legs {
      here = expedition.route().last() else panic("a route begins where she is")
      expedition.change_plan(:add(match steps % 4 {
        0 | 1 => here.line_to(moon.refuges[steps % 4].spot)
        else => List.filled(steps % 7, move)
      }))
    }

    named = expedition.refuge_after_plan(moon)
    while not expedition.plan.is_empty() and not expedition.explorer.is_stranded() {
      expedition.advance(moon)
      past.push(expedition.explorer)
    }

    stood = past.last_where(her => her.charge > 0 and her.spot is Spot { x: 39, y: 50 | 53 })
    expect stood?.spot == named.spot
    if not expedition.explorer.is_stranded() { continue }

    before = copy expedition
    expedition.rescue()
    past.push(expedition.explorer)
    expect expedition.explorer.spot == named.spot and expedition.safe == before.safe
    expect expedition.log.refuges == before.log.refuges
    expect expedition.log.crossings == before.log.crossings
  }
}

test "an impossible journal is refused" {
  expect Expedition.replay(small_moon(), [:rescue]) is none
  expect Expedition.replay(small_moon(), [:rescue_to_refuge]) is none
  expect Expedition.replay(small_moon(), List.filled(8, Entry.step(:east))) is not none
  expect Expedition.replay(small_moon(), List.filled(9, Entry.step(:east))) is none
}
