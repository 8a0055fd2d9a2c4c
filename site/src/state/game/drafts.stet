// A draft is a change that's still in the player's hand: a slide along the strip, or a drag of the
// route. The page shows it, but it isn't made or saved until it's dropped.
part of game

type Draft = opening(OpeningWait) | drag(Drag)

var draft: Draft? = none

pub live has_draft = @draft is not none
pub live dragged_to: Spot? = if @draft is some(:drag(drag)) { drag.to } else { none }
pub live shown = if @draft is some(draft) { drafted(@expedition, draft) } else { @expedition }

pub live can_drag = not @is_walking and not @expedition.explorer.is_stranded()

fn drafted(take so_far: Expedition, draft: Draft) -> Expedition {
  var changed = so_far
  changed.change_plan(change_for(changed, draft))
  changed
}

fn change_for(so_far: Expedition, draft: Draft) -> Change {
  match draft {
    :opening(hours) => :reshape(with_opening_wait(so_far.plan.legs, hours))
    :drag(drag) => :reshape(dragged(so_far.plan.legs, so_far.explorer.spot, drag))
  }
}

// She stops, since the page no longer shows the plan that she's walking.
pub fn try_wait(hours: OpeningWait) {
  claim @expedition == old @expedition and starts_no_walk(old @activity, @activity)

  if not @can_choose_wait { return }
  stop_walking()
  @draft = :opening(hours)
}

pub fn pick_up(hour: Int) {
  claim @expedition == old @expedition and starts_no_walk(old @activity, @activity)

  if not @can_drag or not is_step(@expedition.plan.moves(), hour) { return }
  @draft = :drag(Drag { hour, to: @route[hour] })
}

pub fn drag_to(spot: Spot) {
  claim @expedition == old @expedition and starts_no_walk(old @activity, @activity)

  if @draft is some(:drag(drag)) and drag.to != spot { @draft = :drag(Drag { ..drag, to: spot }) }
}

// A drop where the drag began leaves even the hour shown as it is.
pub fn drop_draft() {
  in_hand = @draft.take() else return
  if in_hand is :drag(drag) and drag.to == @route[drag.hour] { return }
  change_plan(change_for(@expedition, in_hand))
}

pub fn cancel_draft() { @draft = none }
