// The hours at which each spot is lit. Every day is the same, so this is worked out once for a
// moon.
import ./light { clearances, sun_clears_horizon }
import ./relief { Relief }
import ./spot { Spot, map_samples, middle_sample, spot_count }
import ./sun { Sun, hours_per_day }

// A lasting shadow is one that the sun reaches at no hour.
pub type Light = sunlight | shadow | lasting_shadow

// Each spot has a day, which has a bit for each hour.
pub data Almanac { days: List<u64> } where days.size == spot_count

pub fn Almanac.of(relief: Relief) -> Almanac {
  require relief.side == map_samples
  claim every spot: Spot {
    every hour in 0..hours_per_day {
      (result.light(spot, hour) == :sunlight) == sees_sun(relief, Sun.at(F64(hour)), spot)
    }
  }

  var hours = List<List<Bool>>()
  for hour in 0..hours_per_day { hours.push(lit_spots(relief, Sun.at(F64(hour)))) }

  Almanac { days: List.filled_by(spot_count, index => day_of(hours, index)) }
}

pub spec fn sees_sun(relief: Relief, sun: Sun, spot: Spot) -> Bool {
  sun_clears_horizon(relief, sun, middle_sample(spot.x), middle_sample(spot.y))
}

fn lit_spots(relief: Relief, sun: Sun) -> List<Bool> {
  require relief.side == map_samples
  claim result.size == spot_count
  claim every spot: Spot { result[spot.index()] == sees_sun(relief, sun, spot) }

  rows = clearances(relief, sun)
  List.filled_by(spot_count, index => {
    spot = Spot.at(index)
    (row, column) = relief.row_and_column(sun.edge, middle_sample(spot.x), middle_sample(spot.y))
    rows[row][column] > 0
  })
}

fn day_of(hours: [List<Bool>], index: Int) -> u64 {
  proved require hours.size == hours_per_day and every lit in hours { 0 <= index < lit.size }
  claim every hour in 0..hours_per_day { has_hour(result, hour) == hours[hour][index] }

  var day: u64 = 0
  for hour in 0..hours_per_day {
    if hours[hour][index] { day |= u64(1) << hour }
  }

  day
}

fn has_hour(day: u64, hour: Int) -> Bool { ((day >> hour) & 1) == 1 }

const whole_day = (u64(1) << hours_per_day) - 1

pub fn Almanac.light(self, spot: Spot, hour: Int) -> Light {
  day = @days[spot.index()]
  if has_hour(day, hour.floor_mod(hours_per_day)) { return :sunlight }
  if (day & whole_day) == 0 { :lasting_shadow } else { :shadow }
}

// The claim of `Almanac.of` is only about the first day's sunlight. That decides all the rest.
pub proof fn the_first_day_decides(almanac: Almanac, spot: Spot, hour: Int) {
  claim almanac.light(spot, hour) == almanac.light(spot, hour.floor_mod(hours_per_day))
  claim (almanac.light(spot, hour) == :lasting_shadow)
    == every other in 0..hours_per_day { almanac.light(spot, other) != :sunlight }
}

pub fn Almanac.is_always_dark(self, spot: Spot) -> Bool {
  claim if result {
    every hour: Int { @light(spot, hour) == :lasting_shadow }
  }

  @light(spot, 0) == :lasting_shadow
}

pub fn Almanac.hours_of_sun(self, spot: Spot) -> Int {
  (@days[spot.index()] & whole_day).count_ones()
}
