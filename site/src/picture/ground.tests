import ../rules/moon { Moon }
import ../rules/spot { map_samples, middle_sample }

test "at every hour, a spot is painted bright exactly when the almanac has it lit" {
  set_time_limit(120s)
  moon = Moon(1)
  ground = Ground(moon.relief, moon.almanac)
  for hour in 60..120 {
    pixels = ground.pixels(F64(hour), whole_map)
    for spot in all_spots() {
      red = pixels[(middle_sample(spot.y) * map_samples + middle_sample(spot.x)) * 4]
      expect (red > 80) == (moon.almanac.light(spot, hour) == :sunlight)
    }
  }
}

test "a patch is painted just as that part of the whole map is" {
  set_time_limit(120s)
  moon = Moon(1)
  ground = Ground(moon.relief, moon.almanac)
  whole = ground.pixels(12.5, whole_map)
  part = ground.pixels(12.5, Patch { left: 100, top: 300, width: 70, height: 9 })
  for down in 0..9 {
    start = ((300 + down) * map_samples + 100) * 4
    expect part[down * 280..(down + 1) * 280] == whole[start..start + 280]
  }
}
