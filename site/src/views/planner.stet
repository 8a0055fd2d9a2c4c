// What the plan comes to, and the buttons that change it or set her walking.
import icons { Icon }
import ../state/game
import ../state/viewpoint
import ./words

// On a phone, the map may have been scrolled out of sight.
fn call_rover() {
  if not game.call_rover() { return }
  viewpoint.move_map(:waking)
  Window.scroll_into_view("map")
}

pub view Planner() {
  <div class="planner">
    <p
      class="summary"
      class.danger={game.plan_end.is_stranded()}
      aria-live={if game.is_walking { "off" } else { "polite" }}
    >
      {words.plan_summary(game.moon.almanac, game.expedition.explorer, game.plan_end)}
      if game.is_dead_end {
        <strong class="danger">" She can't get to safety from there."</strong>
      }
    </p>
    if game.expedition.explorer.is_stranded() {
      <button class="primary" autofocus on.click={call_rover()}>"Call the rover"</button>
    } else {
      <PlanButtons/>
    }
  </div>
}

view PlanButtons() {
  live has_plan = not game.expedition.plan.is_empty()

  <button class="ghost" disabled={not game.expedition.plan.can_undo()} on.click={game.undo()}>
    "Undo"
  </button>
  <button class="ghost" disabled={not @has_plan} on.click={game.clear_plan()}>"Clear"</button>
  <button class="wait" on.click={game.plan_wait()}>"Wait {game.hours_to_wait} h"</button>
  <button class="primary" disabled={not @has_plan} on.click={game.walk_or_stop()}>
    <Icon name={icons.footprints}/>
    if game.is_walking { "Stop" } else { "Walk" }
  </button>
}
