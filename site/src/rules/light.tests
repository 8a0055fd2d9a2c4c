import math { pi }
import ./sun { bearing, elevation, heights_per_sample, hours_per_day }

fn is_lit(relief: Relief, hour: Int, x: Int, y: Int) -> Bool {
  sun = Sun.at(F64(hour))
  (row, column) = relief.row_and_column(sun.edge, x, y)
  clearances(relief, sun)[row][column] > 0
}

// A plain with a block in the middle that's 3 samples wide and 1 high. At a slope of 0.08, its
// shadow is 12.5 samples long.
fn sundial() -> Relief {
  Relief(41, (x, y) => if 19 <= x <= 21 and 19 <= y <= 21 { u16(heights_per_sample) } else { 0 })
}

test "a shadow points away from the sun, and is as long as the sun's height makes it" {
  for (hour, dx, dy) in [(0, 0, 1), (15, -1, 0), (30, 0, -1), (45, 1, 0), (60, 0, 1)] {
    expect not is_lit(sundial(), hour, 20 + 13 * dx, 20 + 13 * dy)
    expect is_lit(sundial(), hour, 20 + 14 * dx, 20 + 14 * dy)
    expect is_lit(sundial(), hour, 20 - 2 * dx, 20 - 2 * dy)
  }
}

test "a shadow swings clockwise through every hour, and keeps its length" {
  hour = each(0..hours_per_day)
  angle = bearing(F64(hour))
  for (distance, is_sunny) in [(0.0, true), (0.9 / elevation, false), (1.3 / elevation, true)] {
    x = (20.0 - distance * angle.sin()).round().to_int_clamped()
    y = (20.0 + distance * angle.cos()).round().to_int_clamped()
    expect is_lit(sundial(), hour, x, y) == is_sunny
    expect is_lit(sundial(), hour + hours_per_day / 4, x, y)
  }
}

test "the skyline is the slope up to the block, or level where there's none" {
  expect skyline(sundial(), Sun.at(0.0), 20, 25) == heights_per_sample * parts / 4
  expect skyline(sundial(), Sun.at(30.0), 20, 25) == 0
}

// Most rays pass between samples, so this also tries how heights are read there.
test "on a tilted plain, the skyline is the plain's own slope toward the sun, at every hour" {
  plain = Relief(41, (x, y) => u16(4000 + 90 * x - 40 * y))
  for hour in 0..60 {
    angle = F64(hour) * 6.0 * pi / 180.0
    slope = max(90.0 * angle.sin() + 40.0 * angle.cos(), 0.0) / F64(heights_per_sample)
    sun = Sun.at(F64(hour))
    expect (F64(skyline(plain, sun, 20, 21)) / F64(sun.drop) - slope / 0.08).abs() < 0.01
    expect is_lit(plain, hour, 20, 21) == (slope < 0.08)
  }
}
