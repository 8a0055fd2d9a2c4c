// Keep to the Sunlight: a walk among the craters at a moon's pole.
import site
import widgets/dialog
import widgets/toasts
import ./state/game
import ./views/guide { Guide }
import ./views/keys
import ./views/log { Logbook }
import ./views/map { MapCanvas }
import ./views/moons { MoonMenu }
import ./views/planner { Planner }
import ./views/suit { Suit }
import ./views/timeline { Timeline }
import ./views/tools { MapTools }

const config = site.Config { wasm: ["site/src/engine"] }

view Page() {
  <main class="game dark" on.keydown={keys.press(event)}>
    <div class="stage">
      <MapCanvas/>
      <Suit/>
      <MapTools/>
    </div>
    <section class="dock" aria-label="The plan">
      <Timeline/>
      <Planner/>
    </section>
    <aside class="side-panel">
      <h1>"Keep to the Sunlight"</h1>
      <Logbook/>
      <footer>
        <span class="moon-number">"Moon {game.moon.number}"</span>
        <Guide/>
        <MoonMenu/>
      </footer>
    </aside>
    <dialog.ConfirmDialog/>
    <toasts.ToastList/>
  </main>
}
