// The moon and the expedition on it, and all that the player can do to them.
import json { Json }
import storage
import widgets/dialog
import widgets/toasts
import ../engine
import ../rules/expedition { Entry, Expedition }
import ../rules/finds { Find }
import ../rules/moon { Moon, MoonNumber }
import ../rules/outlook { hours_covered }
import ../rules/plan { Change }
import ../rules/spot { Move, Spot }
import ../rules/trips { gets_there_and_back }
import ./news

pub const step_time = 150ms

data Saved { moon: MoonNumber = 1, journal: List<Entry> = [] }
Saved is Json

live saved = storage.slot("expedition", Saved {}, on.outside_change: follow_other_tab())

pub var moon = engine.make_moon(@saved.value.moon)
pub var expedition = resumed(@moon, @saved.value.journal)

// Playing runs the preview forward, and only walking spends her time.
type Activity = idle | playing | walking

var activity = Activity.idle

// How far into the future the map is looking.
pub var hours_ahead = 0

pub live is_first_visit = @saved.found is none
pub live preview = @expedition.preview(@moon)
pub live plan_end = @preview[@preview.size - 1]
pub live is_walking = @activity == :walking
pub live is_playing = @activity == :playing

// A wait lasts from the end of the plan to the hour that's shown, or else for an hour.
pub live hours_to_wait = max(@hours_ahead - @expedition.plan.size(), 1)

// Whether the plan leaves her some charge, but too little to reach a refuge and stay there.
pub live is_dead_end =
  not @plan_end.is_stranded() and not engine.can_get_home(@moon.almanac, @plan_end, homes(@moon))

live furthest_ahead = hours_covered(@expedition.plan.size())

fn resumed(site: Moon, journal: [Entry]) -> Expedition {
  Expedition.replay(site, journal) else Expedition(site)
}

fn restore(game: Saved) {
  if game.moon != @moon.number { @moon = engine.make_moon(game.moon) }
  @expedition = resumed(@moon, game.journal)
  look_ahead(0)
}

// If the save has only been erased, there's nothing to follow, and her next step saves it again.
fn follow_other_tab() {
  restore(@saved.found else return)
  report_lost_save()
}

task check_first_save { report_lost_save() }

// Her next step will replace a save that couldn't be resumed, so this keeps a copy for a mended
// page to read. The slot does that itself, as "expedition.unread", if it can't even read the text.
fn report_lost_save() {
  was_refused = @expedition.journal != @saved.value.journal
  if was_refused {
    _ = Storage.set(:local, "expedition.refused", json.encode(@saved.value))
  }

  if was_refused or @saved.is_unreadable {
    notice = "Her saved expedition couldn't be resumed, so she has started afresh."
    toasts.show(notice, kind: :warning, duration: 0s)
  }
}

// A frozen tab isn't told of other tabs' saves. If this one has missed any, it goes on from the
// latest and returns false, and what has just been done here is dropped.
fn save() -> ignorable Bool {
  last_heard = copy @saved.value
  @saved.read_again()
  if @saved.found is some(latest) and latest != last_heard {
    toasts.show("Her expedition has moved on in another tab, so this one has caught up.")
    return false
  }

  @saved.set(Saved { moon: @moon.number, journal: @expedition.journal })
  true
}

pub fn land_on(number: MoonNumber) {
  restore(Saved { moon: number })
  save()
}

// Her place, hour, charge, finds and log are as they were.
spec fn leaves_her_alone(was: Expedition, now: Expedition) -> Bool {
  now.explorer == was.explorer
    and now.carried == was.carried
    and now.safe == was.safe
    and now.log == was.log
}

spec fn starts_no_walk(was: Activity, now: Activity) -> Bool { now != :walking or was == :walking }

pub fn plan_wait() {
  claim leaves_her_alone(old @expedition, @expedition) and starts_no_walk(old @activity, @activity)

  add_leg(List.filled(@hours_to_wait, Move.wait))
}

pub fn plan_to(spot: Spot) {
  claim leaves_her_alone(old @expedition, @expedition) and starts_no_walk(old @activity, @activity)

  add_leg(@plan_end.spot.line_to(spot))
}

// There's no planning past the point where her suit would be empty.
fn add_leg(moves: [Move]) {
  if moves.is_empty() or @plan_end.is_stranded() { return }
  change_plan(:add(moves))
}

pub fn undo() {
  claim leaves_her_alone(old @expedition, @expedition) and starts_no_walk(old @activity, @activity)

  if @expedition.plan.can_undo() { change_plan(:undo) }
}

pub fn clear_plan() {
  claim leaves_her_alone(old @expedition, @expedition) and starts_no_walk(old @activity, @activity)

  change_plan(:replace([]))
}

pub fn ask_for_route(find: Find) {
  if plan_route(find) {
    save()
  } else {
    toasts.show("The lander can find no safe route from here.", kind: :warning)
  }
}

// Replaces the plan with a hint, or returns false if there's none to give.
fn plan_route(find: Find) -> Bool {
  claim leaves_her_alone(old @expedition, @expedition) and starts_no_walk(old @activity, @activity)

  route = route_for(@moon, @expedition, find) else return false
  if route != @expedition.plan.moves() { @expedition.count_hint() }
  change_plan(:replace(route))
  true
}

// A route that fetches a find, unless she has it already, and ends at a refuge.
fn route_for(site: Moon, so_far: Expedition, find: Find) -> List<Move>? {
  claim if result is some(moves) {
    has_it = so_far.carried.has(find.curio) or so_far.safe.has(find.curio)
    by_way_of = if has_it { so_far.explorer.spot } else { find.spot }
    gets_there_and_back(
      site.almanac,
      so_far.explorer,
      moves,
      by_way_of,
      site.refuges.map(refuge => refuge.spot),
    )
  }

  target = if so_far.progress(find) == :hidden { find.spot } else { so_far.explorer.spot }
  engine.find_route(site.almanac, so_far.explorer, target, homes(site))
}

fn homes(site: Moon) -> List<Spot> { site.refuges.map(refuge => refuge.spot) }

// A changed plan stops her, so that she never walks one that the player hasn't seen.
fn change_plan(change: Change) {
  @expedition.change_plan(change)
  look_ahead(@expedition.plan.size())
}

pub fn look_ahead(hours: Int) {
  claim leaves_her_alone(old @expedition, @expedition) and starts_no_walk(old @activity, @activity)

  @activity = :idle
  @hours_ahead = hours.clamp(0, @furthest_ahead)
}

pub fn play_or_pause() {
  claim leaves_her_alone(old @expedition, @expedition) and starts_no_walk(old @activity, @activity)

  @activity = if @activity == :playing { :idle } else { :playing }
}

task play {
  run while @is_playing

  if @hours_ahead == @furthest_ahead { @hours_ahead = 0 }
  while @hours_ahead < @furthest_ahead {
    await sleep(step_time)
    @hours_ahead += 1
  }

  @activity = :idle
}

pub action walk_or_stop() {
  skip if running

  if @is_walking {
    @activity = :idle
  } else if not @expedition.plan.is_empty() and not @expedition.explorer.is_stranded() {
    if not @plan_end.is_stranded() or await accepts_stranding() { @activity = :walking }
  }
}

fn accepts_stranding() -> Bool {
  await dialog.confirm(
    "This walk will empty her suit",
    detail: "The rover would need more than a day to fetch her, "
      + "and any finds in her bag would go back where they lay.",
    accept: "Walk anyway",
    decline: "Keep planning",
    is_destructive: true,
  )
}

pub fn call_rover() {
  if not @expedition.explorer.is_stranded() { return }
  @expedition.rescue(@moon)
  look_ahead(0)
  if save() { toasts.show("She wakes at the lander, with a full suit.") }
}

task walk {
  run while @is_walking

  // The sun needs a moment to swing back to the present.
  if replace(edit @hours_ahead, 0) > 1 { await sleep(step_time * 2) }
  while not @expedition.plan.is_empty() and not @expedition.explorer.is_stranded() {
    await sleep(step_time)
    was_complete = @expedition.is_complete(@moon)
    take_step()
    if @expedition.is_complete(@moon) and not was_complete { break }
  }

  @activity = :idle
}

fn take_step() {
  before = @expedition
  @expedition.advance(@moon)
  if not save() { return }
  lines = news.between(before, @expedition)
  if not lines.is_empty() { toasts.show(lines.join(" "), kind: :success) }
}
