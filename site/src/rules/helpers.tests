import ./almanac { Almanac }
import ./finds { Find }
import ./moon { Moon }
import ./places { Refuge }
import ./relief { Relief }
import ./spot { Mile, Spot, all_spots }
import ./sun { hours_per_day }

pub fn at(x: Mile, y: Mile) -> Spot { Spot { x, y } }

pub fn almanac_where(is_lit: fn(Spot, Int) -> Bool) -> Almanac {
  var days = List<u64>()
  for spot in all_spots() {
    var day: u64 = 0
    for hour in 0..hours_per_day {
      if is_lit(spot, hour) { day |= u64(1) << hour }
    }

    days.push(day)
  }

  Almanac { days }
}

// From west to east, there's a sunny shore, a valley that's only lit from hour 20 to hour 39, a
// second sunny shore, and then lasting shadow.
pub fn two_shores() -> Almanac {
  almanac_where((spot, hour) => match spot.x {
    0..=9 | 30..=39 => true
    10..=29 => 20 <= hour < 40
    else => false
  })
}

// The lander is on the second shore, at the edge of the lasting shadow, where there are two finds.
pub fn small_moon() -> Moon {
  Moon {
    number: 1,
    relief: Relief(1, (_, _) => 0),
    almanac: two_shores(),
    refuges: [
      Refuge { name: "The Lander", spot: at(39, 50) },
      Refuge { name: "Knoll", spot: at(39, 53) },
    ],
    shadows: [],
    finds: [
      Find { curio: :frost, place: "The Hush", spot: at(41, 50), route: [] },
      Find { curio: :ball, place: "The Hush", spot: at(43, 53), route: [] },
    ],
  }
}
