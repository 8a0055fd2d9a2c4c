test hours_covered {
  0  => 60
  30 => 60
  31 => 90
}

test "the outlook begins with the preview, and its skyline hides the sun just when she's in the dark" {
  set_time_limit(120s)
  moon = Moon(1)
  var expedition = Expedition(moon)
  expedition.change_plan(:replace(moon.finds[7].route))
  expedition.advance(moon)

  hours = coming_hours(moon, expedition)
  expect hours.filter(hour => hour.is_planned).map(hour => hour.explorer)
    == expedition.preview(moon)
  expect hours.all(hour => (hour.skyline < 1.0) == (hour.light == :sunlight))
}
