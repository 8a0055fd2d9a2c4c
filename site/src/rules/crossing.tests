import ./helpers { almanac_where, at, two_shores }

fn eastward(from_x: Int, miles: Int) -> Crossing {
  (from, to) =
    (Refuge { name: "A", spot: at(from_x, 5) }, Refuge { name: "B", spot: at(from_x + miles, 5) })
  Crossing(two_shores(), from, to, List.filled(miles, Move.east))
}

// At least 9 of her 20 hours in the valley have to be among the hours 20 to 39.
test "the valley can be crossed by leaving from hour 8 to hour 30" {
  expect eastward(9, 21).windows() == [(8, 30)]
}

test "a window can run on into the next day" { expect eastward(0, 30).windows() == [(59, 21)] }

test "a walk along the shore never closes" {
  expect eastward(0, 9).is_open_at == List.filled(60, true) and eastward(0, 9).windows().is_empty()
}

// Seven miles of lasting shadow leave her 3, and the far refuge is dark from hour 0 to hour 10. To
// last there, she has to arrive as that night ends, or in time to gain 23 by the next.
test "a crossing is closed at the hours when she'd get there only to run out" {
  almanac = almanac_where((spot, hour) => spot == at(0, 5) or (spot == at(8, 5) and hour > 10))
  (from, to) = (Refuge { name: "A", spot: at(0, 5) }, Refuge { name: "B", spot: at(8, 5) })
  expect Crossing(almanac, from, to, List.filled(8, Move.east)).windows() == [(2, 32)]
}

test "the windows list each open hour once, and no other" (bits: u64) {
  open_hours = List.filled_by(hours_per_day, hour => hour).filter(hour => ((bits >> hour) & 1) == 1)
  crossing = Crossing {
    ..eastward(0, 1),
    is_open_at: List.filled_by(hours_per_day, hour => open_hours.has(hour)),
  }

  listed = crossing.windows().flat_map(((first, last)) => {
    List.filled_by((last - first).floor_mod(hours_per_day) + 1, i => (first + i) % hours_per_day)
  })

  never_closes = open_hours.size == hours_per_day
  expect listed.sorted() == if never_closes { [] } else { open_hours }
}
