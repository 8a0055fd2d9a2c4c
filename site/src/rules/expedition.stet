// All that changes during a game: where the explorer is, what she plans, and what she has found.
import json { Json }
import ./curios { Curio }
import ./explorer { Explorer, full_charge, walked }
import ./finds { Find }
import ./logbook { Logbook }
import ./moon { Moon }
import ./search { Reach }
import ./spot { Move }
import ./sun { hours_per_day }

// Replaying these on the same moon gives the same expedition, so they're all that has to be saved.
pub type Entry = step(Move) | rescue | hint
Entry is Json

// A find is only safe once she has carried it to a refuge.
pub type Progress = hidden | carried | safe

pub type Expedition {
  pub readonly explorer: Explorer,
  pub plan: List<Move> = [],
  pub readonly carried: List<Curio> = [],
  pub readonly safe: List<Curio> = [],
  pub readonly log: Logbook,
  pub readonly journal: List<Entry> = [],
}

pub fn Expedition.new(moon: Moon) -> Expedition {
  claim result.explorer == Explorer { spot: moon.lander(), hour: 0, charge: full_charge }

  Expedition { explorer: Explorer { spot: moon.lander(), hour: 0 }, log: Logbook(moon) }
}

// Her as she is now, and then after each step of the plan.
pub fn Expedition.preview(self, moon: Moon) -> List<Explorer> {
  @explorer.forecast(moon.almanac, @plan)
}

// Takes the first step of the plan.
pub fn Expedition.advance(edit self, moon: Moon) {
  require not @plan.is_empty() and not @explorer.is_stranded()

  // What happens is what the preview showed, and the rest of the preview still stands.
  claim @explorer == (old self).preview(moon)[1]
  claim @plan == old @plan[1..]
  claim every ahead in 0..=@plan.size {
    @preview(moon)[ahead] == (old self).preview(moon)[ahead + 1]
  }

  move = @plan.remove(0)
  @explorer = @explorer.step(moon.almanac, move)
  @journal.push(:step(move))
  if @explorer.is_stranded() { return }

  @log.record(moon, move, @explorer.spot)
  @handle_finds(moon)
}

fn Expedition.handle_finds(edit self, moon: Moon) {
  here = @explorer.spot
  if moon.finds.first_where(find => find.spot == here) is some(find)
      and @progress(find) == :hidden {
    @carried.push(find.curio)
  }

  if moon.refuge_at(here) is not none { @safe.append(replace(edit @carried, [])) }
}

pub fn Expedition.progress(self, find: Find) -> Progress {
  if @safe.has(find.curio) { :safe } else if @carried.has(find.curio) { :carried } else { :hidden }
}

pub fn Expedition.is_complete(self, moon: Moon) -> Bool {
  moon.finds.all(find => @progress(find) == :safe)
}

// The rover brings her in, which takes the rest of this day and all of the next. What she carried
// goes back to where it lay.
pub fn Expedition.rescue(edit self, moon: Moon) {
  require @explorer.is_stranded()

  // Every find's tested route begins like this, so no game becomes impossible to finish.
  claim @explorer.spot == moon.lander() and @explorer.charge == full_charge
  claim @explorer.hour % hours_per_day == 0
  claim @safe == old @safe

  @explorer = Explorer {
    spot: moon.lander(),
    hour: (@explorer.hour / hours_per_day + 2) * hours_per_day,
  }

  @plan = []
  @carried = []
  @log.set_out_from(moon.refuges[0])
  @journal.push(:rescue)
}

pub fn Expedition.count_hint(edit self) { @journal.push(:hint) }

// Returns none if the journal tells of something that couldn't have happened.
pub fn Expedition.replay(moon: Moon, journal: [Entry]) -> Expedition? {
  var expedition = Expedition(moon)
  for entry in journal {
    if expedition.explorer.is_stranded() != (entry == :rescue) { return none }
    match entry {
      :step(move) => {
        expedition.plan = [move]
        expedition.advance(moon)
      }
      :rescue => expedition.rescue(moon)
      :hint => expedition.count_hint()
    }
  }

  expedition
}
