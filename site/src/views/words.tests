import ../rules/helpers { almanac_where, at }
import ../rules/places { Refuge }
import ../rules/spot { Move }

// The far refuge is dark until hour 10, and the ground between the two is dark all day.
test "a crossing's hours are put into words, even if it's always open or never is" {
  (miles, wording) = each(
    (1, "Leave at any hour."),
    (8, "Leave from hour 2 to 32."),
    (9, "It never leaves her enough charge to stay."),
  )

  almanac = almanac_where((spot, hour) => spot == at(0, 5) or (spot == at(miles, 5) and hour > 10))
  (from, to) = (Refuge { name: "A", spot: at(0, 5) }, Refuge { name: "B", spot: at(miles, 5) })
  expect opening_hours(Crossing(almanac, from, to, List.filled(miles, Move.east))) == wording
}

test good_waits {
  [false, false]                                      => "There are no good waits."
  [false, true]                                       => "Good waits: 1."
  [true, true, false, true]                           => "Good waits: 0 to 1 and 3."
  [true, false, true, true, true, false, true, false] => "Good waits: 0, 2 to 4, and 6."
}
