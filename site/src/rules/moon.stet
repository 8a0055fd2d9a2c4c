// A moon is all that never changes during an expedition. Its number decides everything about it.
import random
import ./almanac { Almanac, sees_sun }
import ./finds { Find, finds_per_moon, is_fair }
import ./places { Refuge, Shadow }
import ./relief { Relief }
import ./spot { Spot, map_samples }
import ./sun { Sun, hours_per_day }
import ./terrain

pub type MoonNumber = Int where 1 <= it <= 9999, "Choose a number from 1 to 9999."

pub data Moon {
  number: MoonNumber,
  relief: Relief,
  almanac: Almanac,
  refuges: List<Refuge>,
  shadows: List<Shadow>,
  finds: List<Find>,
} where refuges.size > 0

const fewest_refuges = 4

pub fn Moon.lander(self) -> Spot { @refuges[0].spot }

pub fn Moon.refuge_spots(self) -> List<Spot> { @refuges.map(refuge => refuge.spot) }

pub fn Moon.refuge_at(self, spot: Spot) -> Refuge? {
  @refuges.first_where(refuge => refuge.spot == spot)
}

// Ground that makes a poor game is thrown away, and other ground is tried.
pub fn Moon.new(number: MoonNumber) -> Moon {
  claim keeps_the_rules(result)

  var rng = random.new(number)
  loop {
    relief = terrain.generate(u32.wrap(rng.next()), map_samples)
    if survey(number, relief, edit rng) is some(moon) { return moon }
  }
}

pub spec fn keeps_the_rules(moon: Moon) -> Bool {
  has_true_light = every spot: Spot {
    every hour in 0..hours_per_day {
      (moon.almanac.light(spot, hour) == :sunlight)
        == sees_sun(moon.relief, Sun.at(F64(hour)), spot)
    }
  }

  has_fair_finds = every find in moon.finds { is_fair(moon.almanac, moon.lander(), find) }
  has_true_light and has_fair_finds and moon.finds.size == finds_per_moon
}

fn survey(number: MoonNumber, take relief: Relief, edit rng: random.Rng) -> Moon? {
  claim if result is some(moon) { keeps_the_rules(moon) }

  almanac = Almanac.of(relief)
  refuges = places.refuges(almanac, edit rng)
  if refuges.size < fewest_refuges { return none }

  shadows = places.shadows(almanac, edit rng)
  hidden = finds.hide(almanac, refuges[0].spot, shadows, edit rng)
  if hidden.size != finds_per_moon { return none }
  Moon { number, relief, almanac, refuges, shadows, finds: hidden }
}
