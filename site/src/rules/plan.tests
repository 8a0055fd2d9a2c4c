test "a step shortens the first leg, and a leg that's all walked is gone" {
  var plan = Plan([[:east, :north], [:wait]])
  expect plan.take_first() == :east and plan.legs == [[:north], [:wait]]
  expect plan.take_first() == :north and plan.legs == [[:wait]]
  expect plan.take_first() == :wait and plan.is_empty() and not plan.can_undo()
}
