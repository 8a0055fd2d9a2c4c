import ./helpers { almanac_where, at, two_shores }

fn trip(from: Spot, target: Spot) -> List<Move>? {
  almanac = two_shores()
  tested_route(almanac, Reach(almanac, Explorer { spot: from, hour: 0 }), target, [from])
}

// Four steps in and three back out cost 21, and five and four would cost 27.
test "a dash can go four miles into lasting shadow, and no further" {
  expect trip(at(39, 5), at(43, 5)) == List.filled(4, Move.east) + List.filled(4, Move.west)
  expect trip(at(39, 5), at(44, 5)) is none
}

// She can bear the 11 dark hours from 9 to 19, so she's across at hour 29. The 9 dark steps at the
// end of the way back cost 18 of the 22 that she then has.
test "a route waits for a bridge to open, and is back before it's too late" {
  moves = trip(at(9, 5), at(30, 5)) else panic("there's a route")
  expect moves
    == List.filled(8, Move.wait) + List.filled(21, Move.east) + List.filled(21, Move.west)
}

test "the test refuses a route that misses the target, ends elsewhere or runs out" {
  (almanac, start) = (two_shores(), Explorer { spot: at(39, 5), hour: 0, charge: 4 })
  expect passes_test(almanac, start, [:east, :west], at(40, 5), [at(39, 5)])
  expect not passes_test(almanac, start, [:west, :east], at(40, 5), [at(39, 5)])
  expect not passes_test(almanac, start, [:east, :northwest], at(40, 5), [at(39, 5)])
  expect not passes_test(almanac, start, [:east, :wait], at(40, 5), [at(40, 5)])
}

// The refuge is dark until hour 10. She could be there at hour 1, but would run out while waiting.
test "a route doesn't end at a dark refuge until she can last there" {
  almanac = almanac_where((spot, hour) => spot == at(5, 5) or (spot == at(6, 5) and hour > 10))
  start = Explorer { spot: at(5, 5), hour: 0, charge: 3 }
  moves = tested_route(almanac, Reach(almanac, start), start.spot, [at(6, 5)])
  expect moves == List.filled(6, Move.wait) + [:east]
}
