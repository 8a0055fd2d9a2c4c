import ../rules/moon { Moon }
import ../rules/spot { map_samples, middle_sample }

test "at every hour, a spot is painted bright exactly when the almanac has it lit" {
  set_time_limit(120s)
  moon = Moon(1)
  ground = Ground(moon.relief, moon.almanac)
  for hour in 60..120 {
    pixels = ground.pixels(F64(hour))
    for spot in all_spots() {
      red = pixels[(middle_sample(spot.y) * map_samples + middle_sample(spot.x)) * 4]
      expect (red > 80) == (moon.almanac.light(spot, hour) == :sunlight)
    }
  }
}
