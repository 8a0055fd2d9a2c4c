// The moon and the expedition on it, and all that the player can do to them.
import widgets/dialog
import widgets/toasts
import ../engine
import ../rules/expedition { Entry, Expedition, SavedPlan }
import ../rules/finds { Find }
import ../rules/moon { Moon, MoonNumber }
import ../rules/old_hints
import ../rules/outlook { hours_covered }
import ../rules/plan { Change, Leg, joined }
import ../rules/reshaping {
  Drag, OpeningWait, dragged, hurrying, is_step, lingering, opening_wait, with_opening_wait,
}
import ../rules/spot { Move, Spot }
import ../rules/sun { hours_per_day }
import ../rules/trips { gets_there_and_back }
import ./news
import ./saving

pub const step_time = 150ms

pub var moon = engine.make_moon(saving.last_stored.moon)
pub var expedition = reloaded(@moon, saving.last_stored.journal, saving.plan_at_opening)

pub live hint_count = saving.given_hints.count() + old_hints.count_in(@expedition.journal)

// Playing runs the preview forward, and only walking spends her time.
type Activity = idle | playing | walking

var activity = Activity.idle

// A change that's still in the player's hand. The page shows it, but it isn't made or saved.
type Draft = opening(OpeningWait) | drag(Drag)

var draft: Draft? = none

pub live has_draft = @draft is not none
pub live dragged_to: Spot? = if @draft is some(:drag(drag)) { drag.to } else { none }
pub live shown = if @draft is some(draft) { drafted(@expedition, draft) } else { @expedition }

// How far into the future the map is looking. A draft may shorten the timeline for a while.
var chosen_hour = @expedition.plan.size()
pub live hours_ahead = min(@chosen_hour, @furthest_ahead)

pub live preview = @shown.preview(@moon)
pub live plan_end = @preview[@preview.size - 1]
pub live route = @expedition.route()
pub live route_end = @route[@route.size - 1]
pub live is_walking = @activity == :walking
pub live is_playing = @activity == :playing

// A wait lasts from the end of the plan to the hour that's shown, or else for an hour.
pub live hours_to_wait = max(@hours_ahead - @expedition.plan.size(), 1)

pub live is_dead_end = @safety.is_dead_end(@plan_end)

pub live can_choose_wait = @shown.plan.has_a_step() and not @shown.explorer.is_stranded()
pub live present_wait = opening_wait(@shown.plan.moves())
pub live good_waits = engine.good_waits(@moon.almanac, @safety, @shown.explorer, @shown.plan.legs)

pub live can_drag = not @is_walking and not @expedition.explorer.is_stranded()
pub live can_linger = @next_move is not none
pub live can_hurry = @next_move == Move.wait

// The move just after the hour that's shown, if it's one that can still be changed.
live next_move = if @expedition.explorer.is_stranded() {
  none
} else {
  @expedition.plan.moves().get(@hours_ahead)
}

live safety = engine.make_safety(@moon.almanac, @moon.refuge_spots())
live furthest_ahead = hours_covered(@shown.plan.size())

fn resumed(site: Moon, journal: [Entry]) -> Expedition {
  Expedition.replay(site, journal) else Expedition(site)
}

fn reloaded(site: Moon, journal: [Entry], last_plan: SavedPlan?) -> Expedition {
  var so_far = resumed(site, journal)
  if last_plan is some(kept) { so_far.resume_plan(site, kept) }
  so_far
}

pub fn restore(number: MoonNumber, journal: [Entry]) {
  if number != @moon.number { @moon = engine.make_moon(number) }
  @expedition = resumed(@moon, journal)
  @draft = none
  look_ahead(0)
}

pub fn take_in_old_hints(count: Int) { old_hints.take_in(edit @expedition, count) }

pub fn land_on(number: MoonNumber) {
  if saving.catch_up() == :moved_on { return }
  restore(number, [])
  saving.save_as_new_expedition()
}

// Her place, hour, charge, finds and log are as they were.
spec fn leaves_her_alone(was: Expedition, now: Expedition) -> Bool {
  now.explorer == was.explorer
    and now.carried == was.carried
    and now.safe == was.safe
    and now.log == was.log
}

spec fn starts_no_walk(was: Activity, now: Activity) -> Bool { now != :walking or was == :walking }

pub fn plan_wait() { add_leg(List.filled(@hours_to_wait, Move.wait)) }

pub fn plan_to(spot: Spot) { add_leg(@route_end.line_to(spot)) }

fn add_leg(moves: [Move]) {
  if moves.is_empty() or @expedition.explorer.is_stranded() { return }
  change_plan(:add(moves))
}

pub fn undo() {
  if @expedition.plan.can_undo() { change_plan(:undo) }
}

pub fn clear_plan() { change_plan(:replace([])) }

pub fn linger() {
  if @can_linger {
    reshape_at_hour_shown(lingering(@expedition.plan.legs, @hours_ahead))
  }
}

pub fn hurry() {
  if @can_hurry {
    reshape_at_hour_shown(hurrying(@expedition.plan.legs, @hours_ahead))
  }
}

fn reshape_at_hour_shown(take legs: List<Leg>) {
  hour = @hours_ahead
  if change_plan(:reshape(legs)) { look_ahead(hour) }
}

fn change_for(so_far: Expedition, draft: Draft) -> Change {
  match draft {
    :opening(hours) => :reshape(with_opening_wait(so_far.plan.legs, hours))
    :drag(drag) => :reshape(dragged(so_far.plan.legs, so_far.explorer.spot, drag))
  }
}

fn drafted(take so_far: Expedition, draft: Draft) -> Expedition {
  var changed = so_far
  changed.change_plan(change_for(changed, draft))
  changed
}

// She stops, since the page no longer shows the plan that she's walking.
pub fn try_wait(hours: OpeningWait) {
  claim @expedition == old @expedition and starts_no_walk(old @activity, @activity)

  if not @can_choose_wait { return }
  if @is_walking { @activity = :idle }
  @draft = :opening(hours)
}

pub fn choose_wait(hours: OpeningWait) {
  cancel_draft()
  if @can_choose_wait { change_plan(change_for(@expedition, :opening(hours))) }
}

// From a wait that's longer than any on the strip, the first that's earlier is the strip's last.
pub fn leave_earlier() {
  choose_wait(OpeningWait.of(min(@present_wait, hours_per_day) - 1) else return)
}

pub fn leave_later() { choose_wait(OpeningWait.of(@present_wait + 1) else return) }

pub fn pick_up(hour: Int) {
  claim @expedition == old @expedition and starts_no_walk(old @activity, @activity)

  if not @can_drag or not is_step(@expedition.plan.moves(), hour) { return }
  @draft = :drag(Drag { hour, to: @route[hour] })
}

pub fn drag_to(spot: Spot) {
  claim @expedition == old @expedition and starts_no_walk(old @activity, @activity)

  if @draft is some(:drag(drag)) and drag.to != spot { @draft = :drag(Drag { ..drag, to: spot }) }
}

// A drop where the drag began leaves even the hour shown as it is.
pub fn drop_draft() {
  in_hand = @draft.take() else return
  if in_hand is :drag(drag) and drag.to == @route[drag.hour] { return }
  change_plan(change_for(@expedition, in_hand))
}

pub fn cancel_draft() { @draft = none }

// Returns false if that's no change, or if this tab had to catch up instead.
fn change_plan(change: Change) -> ignorable Bool {
  if saving.catch_up() == :moved_on or not apply(change) { return false }

  // Planning leaves her saved steps alone, unless some are missing.
  if saving.is_behind() { saving.save_everything() } else { saving.save_hints_and_plan() }
  true
}

// Returns whether the plan is now a trip for that find. A tab that has to catch up gives it from
// where she has got to, unless that's on another moon.
pub fn give_hint(find: Find) -> Bool {
  if saving.catch_up() == :moved_on and not @moon.finds.has(find) { return false }
  outcome = plan_and_count_hint(find)
  match outcome {
    :counted => saving.save_hints_and_plan()
    :already_planned => {}
    :no_route => toasts.show("The lander can find no safe route from here.", kind: :warning)
  }

  outcome != :no_route
}

type HintOutcome = counted | already_planned | no_route

fn plan_and_count_hint(find: Find) -> HintOutcome {
  claim leaves_her_alone(old @expedition, @expedition) and starts_no_walk(old @activity, @activity)
  claim (result == :counted) == (@expedition.plan.moves() != old @expedition.plan.moves())
  claim saving.given_hints.count()
    == (old saving.given_hints).count() + if result == :counted { 1 } else { 0 }
  claim @expedition.journal == old @expedition.journal

  moves = search_for_trip(@moon, @expedition, find) else return :no_route
  if not apply(:replace(moves)) { return :already_planned }
  saving.count_hint()
  :counted
}

// A route that fetches a find, unless she has it already, and ends at a refuge.
fn search_for_trip(site: Moon, so_far: Expedition, find: Find) -> List<Move>? {
  claim if result is some(moves) {
    has_it = so_far.carried.has(find.curio) or so_far.safe.has(find.curio)
    by_way_of = if has_it { so_far.explorer.spot } else { find.spot }
    gets_there_and_back(
      site.almanac,
      so_far.explorer,
      moves,
      by_way_of,
      site.refuges.map(refuge => refuge.spot),
    )
  }

  target = if so_far.progress(find) == :hidden { find.spot } else { so_far.explorer.spot }
  engine.find_route(site.almanac, so_far.explorer, target, site.refuge_spots())
}

// Returns false if that's no change. It stops her, so that she never walks a plan that the player
// hasn't seen.
fn apply(change: Change) -> Bool {
  claim leaves_her_alone(old @expedition, @expedition) and starts_no_walk(old @activity, @activity)
  claim @expedition.journal == old @expedition.journal
    and saving.given_hints == old saving.given_hints
  claim if change is :replace(moves) {
    @expedition.plan.moves() == moves and result == (moves != old @expedition.plan.moves())
  }

  claim if change is :reshape(legs) { @expedition.plan.moves() == joined(legs) }

  @draft = none
  is_changed = @expedition.change_plan(change)
  look_ahead(@expedition.plan.size())
  is_changed
}

pub fn look_ahead(hours: Int) {
  claim leaves_her_alone(old @expedition, @expedition) and starts_no_walk(old @activity, @activity)

  @activity = :idle
  @chosen_hour = hours.clamp(0, @furthest_ahead)
}

pub fn play_or_pause() {
  claim leaves_her_alone(old @expedition, @expedition) and starts_no_walk(old @activity, @activity)

  @activity = if @activity == :playing { :idle } else { :playing }
}

task play {
  run while @is_playing

  if @hours_ahead == @furthest_ahead { @chosen_hour = 0 }
  while @hours_ahead < @furthest_ahead {
    await sleep(step_time)
    @chosen_hour += 1
  }

  @activity = :idle
}

pub action walk_or_stop() {
  skip if running

  // She walks the plan that's shown.
  drop_draft()
  if @is_walking {
    @activity = :idle
  } else if not @expedition.plan.is_empty() and not @expedition.explorer.is_stranded() {
    if not @plan_end.is_stranded() or await accepts_stranding() { @activity = :walking }
  }
}

// A slider that's still held can change the plan behind the question, and a yes doesn't cover that.
fn accepts_stranding() -> Bool {
  asked_about = copy @preview
  is_accepted = await dialog.confirm(
    "This walk will empty her suit",
    detail: news.of_stranding(@moon, @expedition.refuge_after_plan(@moon)),
    accept: "Walk anyway",
    decline: "Keep planning",
    is_destructive: true,
  )

  is_accepted and @preview == asked_about
}

// Returns whether the rover came.
pub fn call_rover() -> Bool {
  if not @expedition.explorer.is_stranded() or saving.catch_up() == :moved_on { return false }
  @expedition.rescue()
  look_ahead(0)
  saving.save_everything()
  toasts.show(news.of_waking(@moon, @expedition.log.last_refuge))
  true
}

task walk {
  run while @is_walking

  // The sun needs a moment to swing back to the present.
  if replace(edit @chosen_hour, 0) > 1 { await sleep(step_time * 2) }
  while not @expedition.plan.is_empty() and not @expedition.explorer.is_stranded() {
    await sleep(step_time)
    was_complete = @expedition.is_complete(@moon)
    take_step()
    if @expedition.is_complete(@moon) and not was_complete { break }
  }

  @activity = :idle
}

fn take_step() {
  if saving.catch_up() == :moved_on { return }
  before = @expedition
  @expedition.advance(@moon)
  saving.save_everything()
  lines = news.between(before, @expedition)
  if not lines.is_empty() { toasts.show(lines.join(" "), kind: :success) }
}
