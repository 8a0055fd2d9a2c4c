import ./helpers { at, two_shores }

fn charges(start: Explorer, moves: [Move]) -> List<Int> {
  start.forecast(two_shores(), moves).map(stage => Int(stage.charge))
}

test "sunlight gives 1 up to a full suit, shadow takes 2, and lasting shadow takes 3" {
  shore = Explorer { spot: at(8, 5), hour: 0, charge: 23 }
  expect charges(shore, [:wait, :east, :east, :wait, :west]) == [23, 24, 24, 22, 20, 21]
  rim = Explorer { spot: at(39, 5), hour: 0 }
  expect charges(rim, [:east, :southeast, :west, :west]) == [24, 21, 18, 15, 16]
}

test "it's the light at the hour when she arrives that counts, on any day" {
  day = each(0, 60, 6_000_000)
  expect charges(Explorer { spot: at(9, 5), hour: day + 18, charge: 9 }, [:east, :east])
    == [9, 7, 8]
  expect charges(Explorer { spot: at(9, 5), hour: day + 38, charge: 9 }, [:east, :east])
    == [9, 10, 8]
}

test "an empty suit stops where it is, though the sun is one step away" {
  stages = Explorer { spot: at(39, 5), hour: 7, charge: 2 }.forecast(two_shores(), [:east, :west])
  expect stages[2] == Explorer { spot: at(40, 5), hour: 8, charge: 0 }
}
