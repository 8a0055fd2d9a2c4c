// From where, when and with what charge she can still get to a refuge, and stay there.
//
// The search answers that for one start. A drag asks about sixty at each move of the pointer, so
// this works backward from the refuges, once for a moon, and looks just as far ahead.
import ./almanac { Almanac }
import ./explorer { Explorer, charge_from, full_charge }
import ./search { most_hours }
import ./spot { Spot, all_spots, map_miles, spot_count }
import ./sun { hours_per_day }

// For each spot, the most charge that's too little. Where it's a full charge, nothing is enough.
pub type Shortfalls = List<u8> where it.size == spot_count

const hopeless = u8(full_charge)

pub data Safety { hours: List<Shortfalls> } where hours.size == hours_per_day

pub fn Safety.new(almanac: Almanac, homes: [Spot]) -> Safety {
  spots = all_spots()
  staying = List.filled_by(hours_per_day, hour => shortfalls_for_staying(almanac, homes, hour))
  tolls = List.filled_by(hours_per_day, hour => {
    spots.map(spot => u8(1 - charge_from(almanac.light(spot, hour))))
  })

  // Each round gives her one more hour to get there.
  var hours = staying
  for _ in 0..most_hours {
    sooner = List.filled_by(hours_per_day, hour => {
      next = (hour + 1) % hours_per_day
      step_back(hours[next], tolls[next], staying[hour])
    })

    if sooner == hours { break }
    hours = sooner
  }

  Safety { hours }
}

pub fn Safety.is_in_reach_of(self, explorer: Explorer) -> Bool {
  explorer.charge > @hours[explorer.hour.floor_mod(hours_per_day)][explorer.spot.index()]
}

// She has some charge, but too little to reach a refuge and stay there.
pub fn Safety.is_dead_end(self, explorer: Explorer) -> Bool {
  not explorer.is_stranded() and not @is_in_reach_of(explorer)
}

fn shortfalls_for_staying(almanac: Almanac, homes: [Spot], hour: Int) -> Shortfalls {
  var shortfalls = List.filled(spot_count, hopeless)
  for spot in homes {
    for charge in 1..=full_charge {
      if not Explorer { spot, hour, charge }.can_wait_a_day(almanac) { continue }
      shortfalls[spot.index()] = u8(charge - 1)
      break
    }
  }

  shortfalls
}

// An hour before `later`, she can stay, or step to the best spot that's beside her. A toll is how
// much less a step gives her than one in sunlight does.
fn step_back(later: Shortfalls, tolls: [u8], staying: Shortfalls) -> Shortfalls {
  require tolls.size == spot_count

  var before = List.filled(spot_count, hopeless)
  for i in 0..spot_count {
    tolled = min(later[i], hopeless) + min(tolls[i], hopeless)
    before[i] = if later[i] == hopeless { hopeless } else { min(max(tolled, 1) - 1, hopeless) }
  }

  var in_row = copy before
  for y in 0..map_miles {
    (west, east) = (y * map_miles, (y + 1) * map_miles)
    lower(edit in_row[west..east - 1], before[west + 1..east])
    lower(edit in_row[west + 1..east], before[west..east - 1])
  }

  var best = staying
  lower(edit best[..], in_row)
  lower(edit best[map_miles..], in_row[..spot_count - map_miles])
  lower(edit best[..spot_count - map_miles], in_row[map_miles..])
  best
}

fn lower(edit values: [u8], others: [u8]) {
  require values.size == others.size

  for i in 0..values.size { values[i] = min(values[i], others[i]) }
}
