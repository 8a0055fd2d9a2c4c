import ./light { skyline }
import ./spot { all_spots }
import ./terrain

// The middle of a pit that's 9 samples wide and 2 deep is too steep a climb for the sun.
fn plain_with_pit() -> Relief {
  Relief(map_samples, (x, y) => if 80 <= x <= 88 and 160 <= y <= 168 { 0 } else { 1024 })
}

test "a pit never sees the sun, and the plain around it always does" {
  set_time_limit(120s)
  almanac = Almanac.of(plain_with_pit())
  expect all_spots().filter(spot => almanac.is_always_dark(spot)) == [Spot { x: 10, y: 20 }]
  expect all_spots().count(spot => almanac.hours_of_sun(spot) == hours_per_day) == spot_count - 1
}

test "cratered ground has every kind of light, and each spot agrees with its skyline" {
  set_time_limit(120s)
  relief = terrain.generate(1, map_samples)
  almanac = Almanac.of(relief)
  for hour in [0, 8, 23, 37, 52, 131] {
    sun = Sun.at(F64(hour))
    for kind in Light.all {
      expect all_spots().count(spot => almanac.light(spot, hour) == kind) > spot_count / 10
    }

    for spot in all_spots() {
      is_clear = skyline(relief, sun, middle_sample(spot.x), middle_sample(spot.y)) < sun.drop
      expect (almanac.light(spot, hour) == :sunlight) == is_clear
      expect almanac.is_always_dark(spot) == (almanac.hours_of_sun(spot) == 0)
    }
  }
}
