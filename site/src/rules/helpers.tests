import ./almanac { Almanac }
import ./spot { Mile, Spot, all_spots }
import ./sun { hours_per_day }

pub fn at(x: Mile, y: Mile) -> Spot { Spot { x, y } }

pub fn almanac_where(is_lit: fn(Spot, Int) -> Bool) -> Almanac {
  var days = List<u64>()
  for spot in all_spots() {
    var day: u64 = 0
    for hour in 0..hours_per_day {
      if is_lit(spot, hour) { day |= u64(1) << hour }
    }

    days.push(day)
  }

  Almanac { days }
}

// From west to east, there's a sunny shore, a valley that's only lit from hour 20 to hour 39, a
// second sunny shore, and then lasting shadow.
pub fn two_shores() -> Almanac {
  almanac_where((spot, hour) => match spot.x {
    0..=9 | 30..=39 => true
    10..=29 => 20 <= hour < 40
    else => false
  })
}
