test "a line reaches its goal in the fewest moves" (from: Spot, goal: Spot) {
  var here = from
  for move in from.line_to(goal) { here = here.after(move) }
  expect here == goal and from.line_to(goal).size == from.steps_to(goal)
}

test "a line spreads its diagonal moves evenly" {
  moves = Spot { x: 0, y: 9 }.line_to(Spot { x: 6, y: 7 })
  expect moves == [:east, :northeast, :east, :east, :northeast, :east]
}

expect Spot { x: 0, y: 95 }.after(:southwest) == Spot { x: 0, y: 95 }
