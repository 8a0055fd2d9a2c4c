test "an opening wait replaces all the waiting that a plan begins with, and no other" {
  legs: List<Leg> = [[:wait], [:wait, :wait], [:east, :east], [:wait], [:north]]
  expect with_opening_wait(legs, 0) == [[:east, :east], [:wait], [:north]]
  expect with_opening_wait(legs, 2) == [[:wait, :wait], [:east, :east], [:wait], [:north]]
}

// A hint used to be saved as one leg.
test "an opening wait is taken out of a leg that goes on to walk" {
  expect with_opening_wait([[:wait, :wait, :east, :wait]], 1) == [[:wait], [:east, :wait]]
}

test "lingering splits a leg only if there's no wait to join" {
  legs: List<Leg> = [[:east, :east], [:wait], [:north], [:west]]
  expect lingering(legs, 0) == [[:wait], [:east, :east], [:wait], [:north], [:west]]
  expect lingering(legs, 1) == [[:east], [:wait], [:east], [:wait], [:north], [:west]]
  for hour in [2, 3] {
    expect lingering(legs, hour) == [[:east, :east], [:wait, :wait], [:north], [:west]]
  }

  expect lingering(legs, 4) == [[:east, :east], [:wait], [:north], [:wait], [:west]]
}

test "hurrying shortens a leg, which goes if it has no length left" {
  legs: List<Leg> = [[:wait, :wait, :wait], [:east, :wait, :east], [:wait], [:west]]
  expect hurrying(legs, 1) == [[:wait, :wait], [:east, :wait, :east], [:wait], [:west]]
  expect hurrying(legs, 4) == [[:wait, :wait, :wait], [:east, :east], [:wait], [:west]]
  expect hurrying(legs, 6) == [[:wait, :wait, :wait], [:east, :wait, :east], [:west]]
}
