// What the plan comes to, and the changes to it that take just a click or a key.
part of game

// These are of the plan that's shown, with any draft.
pub live preview = @shown.preview(@moon)
pub live plan_end = @preview[@preview.size - 1]
pub live is_dead_end = @safety.is_dead_end(@plan_end)

live safety = engine.make_safety(@moon.almanac, @moon.refuge_spots())

// These are of the plan itself.
pub live route = @expedition.route()
pub live route_end = @route[@route.size - 1]

// Adding legs, and taking them back

// A wait lasts from the end of the plan to the hour that's shown, or else for an hour.
pub live hours_to_wait = max(@hours_ahead - @expedition.plan.size(), 1)

pub fn plan_wait() { add_leg(List.filled(@hours_to_wait, Move.wait)) }

pub fn plan_to(spot: Spot) { add_leg(@route_end.line_to(spot)) }

fn add_leg(moves: [Move]) {
  if moves.is_empty() or @expedition.explorer.is_stranded() { return }
  change_plan(:add(moves))
}

pub fn undo() {
  if @expedition.plan.can_undo() { change_plan(:undo) }
}

pub fn clear_plan() { change_plan(:replace([])) }

// Linger and Hurry

pub live can_linger = @next_move is not none
pub live can_hurry = @next_move == Move.wait

// The move just after the hour that's shown, if it's one that can still be changed.
live next_move = if @expedition.explorer.is_stranded() {
  none
} else {
  @expedition.plan.moves().get(@hours_ahead)
}

pub fn linger() {
  if @can_linger {
    reshape_at_hour_shown(lingering(@expedition.plan.legs, @hours_ahead))
  }
}

pub fn hurry() {
  if @can_hurry {
    reshape_at_hour_shown(hurrying(@expedition.plan.legs, @hours_ahead))
  }
}

fn reshape_at_hour_shown(take legs: List<Leg>) {
  hour = @hours_ahead
  if change_plan(:reshape(legs)) { look_ahead(hour) }
}

// When to leave

pub live can_choose_wait = @shown.plan.has_a_step() and not @shown.explorer.is_stranded()
pub live present_wait = opening_wait(@shown.plan.moves())
pub live good_waits = engine.good_waits(@moon.almanac, @safety, @shown.explorer, @shown.plan.legs)

pub fn choose_wait(hours: OpeningWait) {
  cancel_draft()
  if @can_choose_wait { change_plan(change_for(@expedition, :opening(hours))) }
}

// From a wait that's longer than any on the strip, the first that's earlier is the strip's last.
pub fn leave_earlier() {
  choose_wait(OpeningWait.of(min(@present_wait, hours_per_day) - 1) else return)
}

pub fn leave_later() { choose_wait(OpeningWait.of(@present_wait + 1) else return) }
