// The moon and the expedition on it, and the five deeds that change them: a landing, a change of
// plan, a hint, a step and a rescue. Each deed catches up with other tabs, is done, and is saved.
//
// Its parts, in game/, turn what the player does into those deeds. None of them touches a save.
import widgets/dialog
import widgets/toasts
import ../engine
import ../rules/expedition { Entry, Expedition, SavedPlan }
import ../rules/finds { Find }
import ../rules/moon { Moon, MoonNumber }
import ../rules/old_hints
import ../rules/outlook { hours_covered }
import ../rules/plan { Change, Leg, joined }
import ../rules/reshaping {
  Drag, OpeningWait, dragged, hurrying, is_step, lingering, opening_wait, with_opening_wait,
}
import ../rules/spot { Move, Spot }
import ../rules/sun { hours_per_day }
import ../rules/trips { gets_there_and_back }
import ./news
import ./saving

part game/activity, game/drafts, game/hinting, game/planning

pub var moon = engine.make_moon(saving.last_stored.moon)
pub var expedition = reloaded(@moon, saving.last_stored.journal, saving.plan_at_opening)

fn reloaded(site: Moon, journal: [Entry], last_plan: SavedPlan?) -> Expedition {
  var so_far = resumed(site, journal)
  if last_plan is some(kept) { so_far.resume_plan(site, kept) }
  so_far
}

fn resumed(site: Moon, journal: [Entry]) -> Expedition {
  Expedition.replay(site, journal) else Expedition(site)
}

// The deeds

pub fn land_on(number: MoonNumber) {
  if saving.catch_up() == :moved_on { return }
  restore(number, [])
  saving.save_as_new_expedition()
}

// Returns false if that's no change, or if this tab had to catch up instead.
fn change_plan(change: Change) -> ignorable Bool {
  if saving.catch_up() == :moved_on or not apply(change) { return false }

  // Planning leaves her saved steps alone, unless some are missing.
  if saving.is_behind() { saving.save_everything() } else { saving.save_hints_and_plan() }
  true
}

// Returns whether the plan is now a trip for that find. A tab that has to catch up gives it from
// where she has got to, unless that's on another moon.
pub fn give_hint(find: Find) -> Bool {
  if saving.catch_up() == :moved_on and not @moon.finds.has(find) { return false }
  outcome = plan_and_count_hint(find)
  match outcome {
    :counted => saving.save_hints_and_plan()
    :already_planned => {}
    :no_route => toasts.show("The lander can find no safe route from here.", kind: :warning)
  }

  outcome != :no_route
}

fn take_step() {
  if saving.catch_up() == :moved_on { return }
  before = @expedition
  @expedition.advance(@moon)
  saving.save_everything()
  lines = news.between(before, @expedition)
  if not lines.is_empty() { toasts.show(lines.join(" "), kind: :success) }
}

// Returns whether the rover came.
pub fn call_rover() -> Bool {
  if not @expedition.explorer.is_stranded() or saving.catch_up() == :moved_on { return false }
  @expedition.rescue()
  look_ahead(0)
  saving.save_everything()
  toasts.show(news.of_waking(@moon, @expedition.log.last_refuge))
  true
}

// Changes in this tab alone, which a deed or another tab's save brings about

pub fn restore(number: MoonNumber, journal: [Entry]) {
  if number != @moon.number { @moon = engine.make_moon(number) }
  @expedition = resumed(@moon, journal)
  cancel_draft()
  look_ahead(0)
}

pub fn take_in_old_hints(count: Int) { old_hints.take_in(edit @expedition, count) }

// Returns false if that's no change. It stops her, so that she never walks a plan that the player
// hasn't seen.
fn apply(change: Change) -> Bool {
  claim leaves_her_alone(old @expedition, @expedition) and starts_no_walk(old @activity, @activity)
  claim @expedition.journal == old @expedition.journal
  claim saving.given_hints == old saving.given_hints
  claim if change is :replace(moves) {
    @expedition.plan.moves() == moves and result == (moves != old @expedition.plan.moves())
  }

  claim if change is :reshape(legs) { @expedition.plan.moves() == joined(legs) }

  cancel_draft()
  is_changed = @expedition.change_plan(change)
  look_ahead(@expedition.plan.size())
  is_changed
}

// Her place, hour, charge, finds and log are as they were.
spec fn leaves_her_alone(was: Expedition, now: Expedition) -> Bool {
  now.explorer == was.explorer
    and now.carried == was.carried
    and now.safe == was.safe
    and now.log == was.log
}

spec fn starts_no_walk(was: Activity, now: Activity) -> Bool { now != :walking or was == :walking }
