test "a step shortens the first leg, and a leg that's all walked is gone" {
  var plan = Plan([[:east, :north], [:wait]])
  expect plan.take_first() == :east and plan.legs == [[:north], [:wait]]
  expect plan.take_first() == :north and plan.legs == [[:wait]]
  expect plan.take_first() == :wait and plan.is_empty() and not plan.can_undo()
}

// Two moves are enough, and make it likely that a hint is the plan already.
type Way = here | east
type Deed = leg(List<Way>) | hint(List<Way>) | reshape(List<Way>) | clear | undo | step | reload

fn moves_of(ways: [Way]) -> List<Move> {
  ways.map(way => if way == :east { Move.east } else { Move.wait })
}

// The model keeps a whole copy of each plan that Undo can reach, and the last is the plan now.
type Copies = List<List<List<Move>>>

fn leg_by_leg(legs: [List<Move>]) -> Copies { List.filled_by(legs.size + 1, n => copy legs[..n]) }

fn hinted_legs(moves: [Move]) -> List<List<Move>> {
  var legs = List<List<Move>>()
  for i, move in moves {
    if i == 0 or move != moves[i - 1] { legs.push([]) }
    legs[legs.size - 1].push(move)
  }

  legs
}

fn model_after(take copies: Copies, deed: Deed) -> Copies {
  legs = copy copies[copies.size - 1]
  match deed {
    :leg(ways) => if ways.is_empty() { copies } else { copies + [legs + [moves_of(ways)]] }
    :hint(ways) => {
      is_same = legs.flat_map(leg => leg) == moves_of(ways)
      if is_same { copies } else { copies + [hinted_legs(moves_of(ways))] }
    }
    :reshape(ways) => {
      is_same = legs.flat_map(leg => leg) == moves_of(ways)
      if is_same { copies } else { copies + [moves_of(ways).map(move => [move])] }
    }
    :clear => if legs.is_empty() { copies } else { copies + [[]] }
    :undo => copy copies[..max(copies.size - 1, 1)]
    :step => {
      if legs.is_empty() { return copies }
      leg_by_leg(([copy legs[0][1..]] + legs[1..]).filter(leg => leg.size > 0))
    }
    :reload => leg_by_leg(legs)
  }
}

test "a plan and its Undo agree with a list of whole copies" (deeds: List<Deed>) {
  var plan = Plan(), copies = leg_by_leg([])
  for deed in deeds + List.filled(deeds.size, Deed.undo) {
    match deed {
      :leg(ways) => plan.apply(:add(moves_of(ways)))
      :hint(ways) => plan.apply(:replace(moves_of(ways)))
      :reshape(ways) => plan.apply(:reshape(moves_of(ways).map(move => [move])))
      :clear => plan.apply(:replace([]))
      :undo => plan.apply(:undo)
      :step => if not plan.is_empty() { _ = plan.take_first() }
      :reload => plan = Plan(plan.legs)
    }

    copies = model_after(copies, deed)
    expect plan.legs.map(leg => copy leg[..]) == copies[copies.size - 1]
    expect plan.can_undo() == (copies.size > 1)
  }
}
