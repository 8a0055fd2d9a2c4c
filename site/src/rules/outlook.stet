// The hours ahead, as the timeline shows them: her plan, and then her waiting where it ends.
import ./almanac { Light }
import ./expedition { Expedition }
import ./explorer { Explorer }
import ./light { skyline }
import ./moon { Moon }
import ./spot { Move, middle_sample }
import ./sun { Sun, hours_per_day }

// `skyline` is the height of her horizon toward the sun, where the sun's own height is 1.
pub data Hour { explorer: Explorer, light: Light, skyline: F64, is_planned: Bool }

// It covers a whole day, and at least half a day after the plan.
pub fn hours_covered(planned: Int) -> Int {
  half_day = hours_per_day / 2
  max(hours_per_day, (planned.ceil_div(half_day) + 1) * half_day)
}

pub fn coming_hours(moon: Moon, expedition: Expedition) -> List<Hour> {
  // It begins with the whole preview, and that's just the part that is marked as planned.
  claim result.size > expedition.plan.size()
  claim every ahead in 0..=expedition.plan.size() {
    result[ahead].explorer == expedition.preview(moon)[ahead]
  }

  claim every ahead in 0..result.size {
    hour = result[ahead]
    hour.is_planned == (ahead <= expedition.plan.size())
      and hour.light == moon.almanac.light(hour.explorer.spot, expedition.explorer.hour + ahead)
  }

  planned = expedition.plan.size()
  waits = List.filled(hours_covered(planned) - planned, Move.wait)
  stages = expedition.explorer.forecast(moon.almanac, expedition.plan.moves() + waits)
  List.filled_by(stages.size, ahead => {
    // An empty suit's own clock stops, but the sun goes on.
    (spot, hour) = (stages[ahead].spot, expedition.explorer.hour + ahead)
    sun = Sun.at(F64(hour))
    slope = skyline(moon.relief, sun, middle_sample(spot.x), middle_sample(spot.y))
    Hour {
      explorer: stages[ahead],
      light: moon.almanac.light(spot, hour),
      skyline: F64(slope) / F64(sun.drop),
      is_planned: ahead <= planned,
    }
  })
}
