import ./helpers { at, two_shores }

fn eastward(from_x: Int, miles: Int) -> Crossing {
  (from, to) =
    (Refuge { name: "A", spot: at(from_x, 5) }, Refuge { name: "B", spot: at(from_x + miles, 5) })
  Crossing(two_shores(), from, to, List.filled(miles, Move.east))
}

// At least 9 of her 20 hours in the valley have to be among the hours 20 to 39.
test "the valley can be crossed by leaving from hour 8 to hour 30" {
  expect eastward(9, 21).windows() == [(8, 30)]
}

test "a window can run on into the next day" { expect eastward(0, 30).windows() == [(59, 21)] }

test "a walk along the shore never closes" {
  expect eastward(0, 9).is_open_at == List.filled(60, true) and eastward(0, 9).windows().is_empty()
}
