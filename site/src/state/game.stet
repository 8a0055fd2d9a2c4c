// The moon and the expedition on it, and all that the player can do to them.
import ../engine
import ../rules/expedition { Expedition }
import ../rules/spot { Move, Spot }

pub const step_time = 150ms

pub var moon = engine.make_moon(1)
pub var expedition = Expedition(@moon)

// How far into the future the map is looking.
pub var hours_ahead = 0

// How many moves each addition gave the plan, so that Undo can take back a whole one.
var leg_sizes = List<Int>()

pub live preview = @expedition.preview(@moon)
pub live plan_end = @preview[@preview.size - 1]
pub live is_walking = walk.running

pub fn plan_to(spot: Spot) { add_leg(@plan_end.spot.line_to(spot)) }

// There's no planning past the point where her suit would be empty.
pub fn add_leg(moves: [Move]) {
  if moves.is_empty() or @plan_end.is_stranded() { return }
  @leg_sizes.push(moves.size)
  set_plan(@expedition.plan + copy moves)
}

pub fn undo_leg() {
  size = @leg_sizes.pop() else return

  // She may have walked some of that leg already.
  set_plan(@expedition.plan[..max(@expedition.plan.size - size, 0)])
}

pub fn clear_plan() { set_plan([]) }

// A changed plan stops her, so that she never walks one that the player hasn't seen.
fn set_plan(take moves: List<Move>) {
  walk.stop()
  @hours_ahead = moves.size
  @expedition.plan = moves
}

pub fn walk_or_stop() {
  if walk.running { walk.stop() } else { walk() }
}

action walk() {
  skip if running

  // The sun needs a moment to swing back to the present.
  if replace(edit @hours_ahead, 0) > 1 { await sleep(step_time * 2) }
  while not @expedition.plan.is_empty() and not @expedition.explorer.is_stranded() {
    await sleep(step_time)
    @expedition.advance(@moon)
  }
}
