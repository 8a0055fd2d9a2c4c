import ./explorer { Explorer }
import ./helpers { almanac_where, at }

test "refuges are sunny enough, inland and well apart, and the lander is on a central one" {
  var rng = random.new(1)
  almanac = almanac_where((spot, hour) => match (spot.x, spot.y) {
    (50, 50) => hour < 55
    (55, 50) | (80, 80) => hour < 49
    (10, 10) | (2, 50) => true
    (80, 10) => hour < 48
    else => false
  })

  expect refuges(almanac, edit rng).map(refuge => refuge.spot)
    == [at(50, 50), at(10, 10), at(80, 80)]
}

test "a full suit can wait for days on the dimmest refuge, from any hour" {
  almanac = almanac_where((_, hour) => hour < refuge_sun_hours)
  for hour in 0..60 {
    stages = Explorer { spot: at(0, 0), hour }.forecast(almanac, List.filled(240, Move.wait))
    expect not stages[240].is_stranded()
  }
}

test "patches that only meet at a corner are separate shadows, and a small one has no name" {
  var rng = random.new(1)
  almanac = almanac_where((spot, hour) => match (spot.x, spot.y) {
    (0..=3, 0..=3) | (4..=8, 4..=10) | (50..=52, 50..=54) => false
    else => hour == 59
  })

  found = shadows(almanac, edit rng)
  expect found.map(shadow => (Int(shadow.spots.size), shadow.middle))
    == [(35, at(6, 7)), (16, at(1, 1))]
}
