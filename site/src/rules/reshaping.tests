test "an opening wait replaces all the waiting that a plan begins with, and no other" {
  legs: List<Leg> = [[:wait], [:wait, :wait], [:east, :east], [:wait], [:north]]
  expect with_opening_wait(legs, 0) == [[:east, :east], [:wait], [:north]]
  expect with_opening_wait(legs, 2) == [[:wait, :wait], [:east, :east], [:wait], [:north]]
}

// A hint used to be saved as one leg.
test "an opening wait is taken out of a leg that goes on to walk" {
  expect with_opening_wait([[:wait, :wait, :east, :wait]], 1) == [[:wait], [:east, :wait]]
}
