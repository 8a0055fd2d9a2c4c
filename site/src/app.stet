// Keep to the Sunlight: a walk among the craters at a moon's pole.
import site
import widgets/dialog
import widgets/toasts
import ./rules/expedition { Expedition }
import ./state/game
import ./state/hints { Hints }
import ./state/saving
import ./state/viewpoint
import ./views/departure { Departure }
import ./views/guide { Guide }
import ./views/keys
import ./views/log { Logbook }
import ./views/map { MapCanvas }
import ./views/moons { MoonMenu }
import ./views/planner { Planner }
import ./views/suit { Suit }
import ./views/timeline { Timeline }
import ./views/tools { MapTools }

const config = site.Config { wasm: ["site/src/engine"] }

// Whatever handler is added, she only takes a step in a walk, or as a save is replayed.
claim never uses Expedition.advance except [game.walk, Expedition.replay]

// Otherwise, only the rover, a landing or a save can move her.
claim never uses Expedition.rescue except [game.call_rover, Expedition.replay]
claim never uses Expedition.new except [game.resumed]
claim never uses game.restore except [game.land_on, saving.follow]
claim never uses game.land_on except [MoonMenu]

// Only the code for saving writes to the storage.
claim never uses Storage.set except [
  saving.save_steps,
  saving.save_hints_and_plan,
  saving.keep_refused_copy,
  Hints.erase_other_expeditions,
]

// Only these deeds save her steps, and they look first at what other tabs have saved. A hint isn't
// among them, so however it's timed, it can't save over another window's step.
claim never uses saving.save_steps except [
  game.land_on,
  game.change_plan,
  game.call_rover,
  game.take_step,
]

// Only a deed catches up with other tabs, or saves the hints and the plan.
claim never uses saving.catch_up except [
  game.land_on,
  game.change_plan,
  game.give_hint,
  game.call_rover,
  game.take_step,
]

claim never uses saving.save_hints_and_plan except [
  game.land_on,
  game.change_plan,
  game.give_hint,
  game.call_rover,
  game.take_step,
]

// Other files can call these, but they're each for one caller.
claim never uses saving.count_hint except [game.plan_and_count_hint]
claim never uses game.take_in_old_hints except [saving.follow]

view Page() {
  <main
    class="game dark"
    class.framed={viewpoint.is_chart_framed}
    on.keydown={keys.press(event)}
    on.pointerdown={map.hear_press(event)}
  >
    <div class="stage">
      <MapCanvas/>
      <Suit/>
      <MapTools/>
    </div>
    <section class="dock" aria-label="The plan">
      <Timeline/>
      <Departure/>
      <Planner/>
    </section>
    <aside class="side-panel">
      <h1>"Keep to the Sunlight"</h1>
      <Logbook/>
      <footer>
        <span class="moon-number">"Moon {game.moon.number}"</span>
        <Guide/>
        <MoonMenu/>
      </footer>
    </aside>
    <dialog.ConfirmDialog/>
    <toasts.ToastList/>
  </main>
}
