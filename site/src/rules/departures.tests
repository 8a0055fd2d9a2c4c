import ./helpers { at, two_shores }

fn hours_marked(start: Explorer, legs: [Leg]) -> List<Int> {
  almanac = two_shores()
  marks = good_waits(almanac, Safety(almanac, [at(9, 5), at(30, 5)]), start, legs)
  List.filled_by(marks.size, wait => wait).filter(wait => marks[wait])
}

fn hours(first: Int, last: Int) -> List<Int> { List.filled_by(last - first + 1, i => first + i) }

// The valley takes 20 steps, and is lit from hour 20 to 39. A full suit can bear 11 in the dark.
test "the good waits are counted from her own hour, whatever the plan waits for now" {
  across = List.filled(21, Move.east)
  expect hours_marked(Explorer { spot: at(9, 5), hour: 0 }, [across]) == hours(8, 30)
  expect hours_marked(Explorer { spot: at(9, 5), hour: 80 }, [[:wait], across])
    == hours(0, 10) + hours(48, 59)
}

// She'd get four miles into the lasting shadow with 12 less than she had, and needs 10 to get out.
test "a wait isn't good if she'd get there, but couldn't get back" {
  dash = List.filled(4, Move.east)
  expect hours_marked(Explorer { spot: at(39, 5), hour: 0, charge: 15 }, [dash]) == hours(7, 59)
}
