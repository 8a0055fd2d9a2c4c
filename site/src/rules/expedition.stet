// All that changes during a game: where the explorer is, what she plans, and what she has found.
import json { Json }
import ./curios { Curio }
import ./explorer { Explorer, full_charge }
import ./finds { Find }
import ./logbook { Logbook, keeps_open_crossings }
import ./moon { Moon, MoonNumber }
import ./places { Refuge }
import ./plan { Change, Leg, Plan, joined }
import ./spot { Move, Spot }
import ./sun { hours_per_day }

// Replaying these on the same moon gives the same expedition, so they're all that has to be saved.
// A plain `rescue` is from when the rover only went to the lander, and its save goes on from there.
// An `old_hint` is from when hints were saved with her steps (see old_hints.stet).
pub type Entry = step(Move) | rescue | old_hint | rescue_to_refuge
Entry is Json { old_hint as "hint" }

pub fn Entry.is_rescue(self) -> Bool { self is :rescue | :rescue_to_refuge }

// A plan as it's saved, with the point that it starts from.
pub data SavedPlan { moon: MoonNumber, start: Explorer, legs: List<Leg> }
SavedPlan is Json

// A find is only safe once she has carried it to a refuge.
pub type Progress = hidden | carried | safe

pub type Expedition {
  pub readonly explorer: Explorer,
  pub readonly plan: Plan = Plan(),
  pub readonly carried: List<Curio> = [],
  pub readonly safe: List<Curio> = [],
  pub readonly log: Logbook,
  pub readonly journal: List<Entry> = [],
}
  // The moves in her log lead to where she is, which is what makes a crossing end at its refuge.
  claim @explorer.charge == 0 or @log.position() == @explorer.spot

  // She never has two of a find, and nothing takes one away once it's safe.
  claim every curio in @carried { copies(@carried, curio) == 1 and not @safe.has(curio) }
  claim every curio in @safe { copies(@safe, curio) == 1 }
  claim every method {
    every curio in old @safe { @safe.has(curio) }
  }

  // Only a step can make a find safe. Only a step or a rescue can change her, her bag or her log.
  claim every pub method except [advance] { @safe == old @safe }
  claim every pub method except [advance, rescue] {
    @explorer == old @explorer and @carried == old @carried and @log == old @log
  }

  claim every method { keeps_open_crossings(old @log.crossings, @log.crossings) }

  // A rescue never raises a flag or logs a crossing.
  claim every method except [advance] {
    @log.refuges == old @log.refuges and @log.crossings == old @log.crossings
  }

  // Whatever moves her forgets the earlier plans, so Undo can't bring one back to a different
  // start.
  claim every pub method { @explorer == old @explorer or @plan.has_no_past() }

spec fn copies(curios: [Curio], curio: Curio) -> Int { curios.count(other => other == curio) }

pub fn Expedition.new(moon: Moon) -> Expedition {
  claim result.explorer == Explorer { spot: moon.lander(), hour: 0, charge: full_charge }
  claim result.carried.is_empty() and result.safe.is_empty() and result.journal.is_empty()
  claim not result.plan.can_undo() and result.log.last_refuge == moon.refuges[0]

  Expedition { explorer: Explorer { spot: moon.lander(), hour: 0 }, log: Logbook(moon) }
}

// Her as she is now, and then after each step of the plan.
pub fn Expedition.preview(self, moon: Moon) -> List<Explorer> {
  @explorer.forecast(moon.almanac, @plan.moves())
}

// The ground that the plan covers, hour by hour, even past the point where her suit would be empty.
pub fn Expedition.route(self) -> List<Spot> { @explorer.spot.trail(@plan.moves()) }

// Her last refuge, once she has walked as much of the plan as her suit allows.
pub fn Expedition.refuge_after_plan(self, moon: Moon) -> Refuge {
  claim result == @refuge_to_name(moon)

  // Once her suit is empty, it's the one that the rover takes her to.
  claim if @explorer.charge == 0 { result == @log.last_refuge }

  stages = @preview(moon)
  var refuge = copy @log.last_refuge
  for taken, stage in stages[1..] {
    invariant last_refuge_after(moon, refuge, stages[taken], @plan.moves()[taken..])
      == @refuge_to_name(moon)

    if stage.is_stranded() { break }
    if moon.refuge_at(stage.spot) is some(reached) { refuge = reached }
  }

  refuge
}

spec fn Expedition.refuge_to_name(self, moon: Moon) -> Refuge {
  last_refuge_after(moon, @log.last_refuge, @explorer, joined(@plan.legs))
}

spec fn last_refuge_after(moon: Moon, before: Refuge, start: Explorer, moves: [Move]) -> Refuge {
  move = moves.first() else return before
  next = start.step(moon.almanac, move)
  if next.charge == 0 { return before }
  last_refuge_after(moon, moon.refuge_at(next.spot) else before, next, moves[1..])
}

// Returns false if that's no change.
pub fn Expedition.change_plan(edit self, change: Change) -> ignorable Bool {
  claim @journal == old @journal
  claim if change is :replace(moves) {
    @plan.moves() == moves and result == (moves != old @plan.moves())
  }

  claim if change is :reshape(legs) { @plan.moves() == joined(legs) }

  @plan.apply(change)
}

pub fn Expedition.plan_to_save(self, moon: Moon) -> SavedPlan {
  claim result.moon == moon.number and result.start == @explorer and result.legs == @plan.legs

  SavedPlan { moon: moon.number, start: @explorer, legs: @plan.legs }
}

// From any other point, the same moves would be a walk that the player has never seen.
pub fn Expedition.resume_plan(edit self, moon: Moon, saved: SavedPlan) {
  claim if saved.moon == moon.number and saved.start == @explorer {
    @plan.legs == saved.legs and @plan.has_no_past()
  } else {
    @plan == old @plan
  }

  claim @journal == old @journal

  if saved.moon == moon.number and saved.start == @explorer { @plan = Plan(saved.legs) }
}

// Takes the first step of the plan.
pub fn Expedition.advance(edit self, moon: Moon) {
  require not @plan.is_empty() and not @explorer.is_stranded()

  // What happens is what the preview showed, and the rest of the preview still stands.
  claim @explorer == (old self).preview(moon)[1]
  claim @plan.moves() == old @plan.moves()[1..]
  claim every ahead in 0..=@plan.size() {
    @preview(moon)[ahead] == (old self).preview(moon)[ahead + 1]
  }

  // She gets a find by standing on it, and it's safe once she stands on a refuge. Arriving with an
  // empty suit doesn't count. Either way, she keeps all that she had.
  claim every curio: Curio {
    has_it =
      old @carried.has(curio) or old @safe.has(curio) or stands_on_find(moon, @explorer, curio)
    is_safe = old @safe.has(curio) or (has_it and stands_on_refuge(moon, @explorer))
    @safe.has(curio) == is_safe and @carried.has(curio) == (has_it and not is_safe)
  }

  // Her last refuge changes just when she stands on one with some charge left.
  claim if stands_on_refuge(moon, @explorer) {
    moon.refuges.has(@log.last_refuge) and @log.last_refuge.spot == @explorer.spot
  } else {
    @log.last_refuge == old @log.last_refuge
  }

  // So the refuge that's named before a walk is still the one at every step of it.
  claim @refuge_to_name(moon) == (old self).refuge_to_name(moon)

  claim if @explorer.charge == 0 { @log == old @log }
  claim @journal == old @journal + [:step(old @plan.moves()[0])]

  move = @plan.take_first()
  @explorer = @explorer.step(moon.almanac, move)
  @journal.push(:step(move))
  if @explorer.is_stranded() { return }

  @log.record(moon, move, @explorer.spot)
  prove last_refuge_after(moon, @log.last_refuge, @explorer, joined(@plan.legs))
    == (old self).refuge_to_name(moon)
  @handle_finds(moon)
}

spec fn stands_on_find(moon: Moon, explorer: Explorer, curio: Curio) -> Bool {
  explorer.charge > 0 and moon.finds.first_where(find => find.spot == explorer.spot)?.curio == curio
}

spec fn stands_on_refuge(moon: Moon, explorer: Explorer) -> Bool {
  explorer.charge > 0 and any refuge in moon.refuges { refuge.spot == explorer.spot }
}

fn Expedition.handle_finds(edit self, moon: Moon) {
  claim @explorer == old @explorer and identical(@log, old @log) and identical(@plan, old @plan)

  here = @explorer.spot
  if moon.finds.first_where(find => find.spot == here) is some(find)
      and @progress(find) == :hidden {
    @carried.push(find.curio)
  }

  if moon.refuge_at(here) is not none { @safe.append(replace(edit @carried, [])) }
}

pub fn Expedition.progress(self, find: Find) -> Progress {
  if @safe.has(find.curio) { :safe } else if @carried.has(find.curio) { :carried } else { :hidden }
}

pub fn Expedition.is_complete(self, moon: Moon) -> Bool {
  claim result == every find in moon.finds { @safe.has(find.curio) }

  moon.finds.all(find => @progress(find) == :safe)
}

// The rover takes her to her last refuge.
pub fn Expedition.rescue(edit self) {
  require @explorer.is_stranded()

  claim @explorer.spot == old @log.last_refuge.spot and @explorer.charge == full_charge
  claim @explorer.hour % hours_per_day == 0

  // She never wakes where she hasn't been, and her next crossing begins there.
  claim old @log.refuges.has(old @log.last_refuge) and @log.last_refuge == old @log.last_refuge
  claim @log.has_just_set_out()
  claim @safe == old @safe and @carried.is_empty() and not @plan.can_undo()
  claim @journal == old @journal + [:rescue_to_refuge]
  claim if old @explorer.hour >= 0 {
    hours_per_day < @explorer.hour - old @explorer.hour <= 2 * hours_per_day
  }

  @ride_to(copy @log.last_refuge)
  @journal.push(:rescue_to_refuge)
}

// A ride takes the rest of this day and all of the next. What she carried goes back to where it
// lay.
fn Expedition.ride_to(edit self, refuge: Refuge) {
  claim @explorer.spot == refuge.spot and @safe == old @safe

  @explorer = Explorer {
    spot: refuge.spot,
    hour: (@explorer.hour / hours_per_day + 2) * hours_per_day,
  }

  @plan = Plan()
  @carried = []
  @log.set_out_from(refuge)
}

pub fn Expedition.record_old_hint(edit self) {
  // A replay refuses a hint that's given to an empty suit, so one would ruin her save.
  proved require not @explorer.is_stranded()
  claim @journal == old @journal + [:old_hint] and identical(@plan, old @plan)

  @journal.push(:old_hint)
}

// Returns none if the journal tells of something that couldn't have happened.
pub fn Expedition.replay(moon: Moon, journal: [Entry]) -> Expedition? {
  claim if result is some(resumed) { resumed.journal == journal and not resumed.plan.can_undo() }

  var expedition = Expedition(moon)
  for entry in journal {
    if expedition.explorer.is_stranded() != entry.is_rescue() { return none }
    match entry {
      :step(move) => {
        expedition.plan = Plan([[move]])
        expedition.advance(moon)
      }
      :rescue_to_refuge => expedition.rescue()
      :rescue => {
        expedition.ride_to(moon.refuges[0])
        expedition.journal.push(entry)
      }
      :old_hint => expedition.record_old_hint()
    }
  }

  expedition
}
