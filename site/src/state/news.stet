// What's worth telling the player about a step or a rescue.
import ../rules/expedition { Expedition }
import ../rules/moon { Moon }
import ../rules/places { Refuge }

pub fn between(before: Expedition, after: Expedition) -> List<Text> {
  found = after.carried.filter(curio => not before.carried.has(curio))
  reached = after.log.refuges[before.log.refuges.size..]
  crossed = after.log.crossings.filter(crossing => not before.log.crossings.has(crossing))
  stowed = after.safe.size - before.safe.size

  var lines = found.map(curio => "{curio.title}! Now get back to the light.")
    + reached.map(refuge => "She raises a flag on {refuge.name}.")
    + crossed.map(crossing => "The crossing from {crossing.from.name} is in her log.")
  if stowed > 0 {
    lines.push("{stowed.with_noun("find is", "finds are")} now safe.")
  }

  lines
}

pub fn of_stranding(moon: Moon, refuge: Refuge) -> Text {
  "The rover would need more than a day to take her to {name_in_sentence(moon, refuge)}, "
    + "and any finds in her bag would go back where they lay."
}

pub fn of_waking(moon: Moon, refuge: Refuge) -> Text {
  "She wakes at {name_in_sentence(moon, refuge)}, with a full suit."
}

fn name_in_sentence(moon: Moon, refuge: Refuge) -> Text {
  if refuge.spot == moon.lander() { "the lander" } else { refuge.name }
}
