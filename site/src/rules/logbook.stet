// What the explorer has learned: the ground that she has charted, her refuges and her crossings.
import ./crossing { Crossing }
import ./moon { Moon }
import ./places { Refuge, Shadow }
import ./spot { Move, Spot, end_of, map_miles, spot_count }

pub const miles_of_sight = 10

pub type Logbook {
  pub readonly refuges: List<Refuge>,
  pub readonly crossings: List<Crossing> = [],
  pub readonly is_charted: List<Bool>,
  pub readonly last_refuge: Refuge,
  moves_since: List<Move> = [],
}
  // So the rover only takes her where she has already raised a flag.
  claim @refuges.has(@last_refuge)
  claim every method { keeps_open_crossings(old @crossings, @crossings) }

// Once there's an open crossing from one refuge to another, there always is one.
pub spec fn keeps_open_crossings(was: [Crossing], now: [Crossing]) -> Bool {
  every known in was {
    not known.is_ever_open() or any kept in now {
      kept.from == known.from and kept.to == known.to and kept.is_ever_open()
    }
  }
}

// Where the moves that have been recorded leave her.
pub spec fn Logbook.position(self) -> Spot { end_of(@last_refuge.spot, @moves_since) }

pub spec fn Logbook.has_just_set_out(self) -> Bool { @moves_since.is_empty() }

pub fn Logbook.new(moon: Moon) -> Logbook {
  lander = moon.refuges[0]
  var log = Logbook {
    refuges: [lander],
    is_charted: List.filled(spot_count, false),
    last_refuge: lander,
  }

  log.chart_around(lander.spot)
  log
}

// Records a move, which ended at `spot`.
pub fn Logbook.record(edit self, moon: Moon, move: Move, spot: Spot) {
  proved require spot == @position().after(move)
  claim @position() == spot
  claim @last_refuge == (moon.refuge_at(spot) else old @last_refuge)

  @chart_around(spot)
  @moves_since.push(move)
  refuge = moon.refuge_at(spot) else return
  if not @refuges.has(refuge) { @refuges.push(refuge) }
  if refuge != @last_refuge {
    @keep(Crossing(moon.almanac, @last_refuge, refuge, @moves_since))
  }

  @set_out_from(refuge)
}

pub fn Logbook.set_out_from(edit self, refuge: Refuge) {
  require @refuges.has(refuge)

  @last_refuge = refuge
  @moves_since = []
}

// The log keeps the best crossing each way between two refuges, and of two as good, the earlier.
fn Logbook.keep(edit self, take crossing: Crossing) {
  match @crossings.find_where(known => known.from == crossing.from and known.to == crossing.to) {
    none => @crossings.push(crossing)
    some(i) => if crossing.beats(@crossings[i]) { @crossings[i] = crossing }
  }
}

fn Logbook.chart_around(edit self, middle: Spot) {
  for y in max(middle.y - miles_of_sight, 0)..min(middle.y + miles_of_sight + 1, map_miles) {
    for x in max(middle.x - miles_of_sight, 0)..min(middle.x + miles_of_sight + 1, map_miles) {
      spot = Spot { x, y }
      if spot.is_within(miles_of_sight, middle) { @is_charted[spot.index()] = true }
    }
  }
}

pub fn Logbook.square_miles_charted(self, shadow: Shadow) -> Int {
  shadow.spots.count(spot => @is_charted[spot.index()])
}

pub fn Logbook.percent_charted(self) -> Int {
  @is_charted.count(is_seen => is_seen) * 100 / spot_count
}
