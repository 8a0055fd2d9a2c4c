// Keep to the Sunlight: a walk among the craters at a moon's pole.
import site
import ./views/map { MapCanvas }

const config = site.Config { wasm: ["site/src/engine"] }

view Page() {
  <main class="game dark">
    <div class="stage"><MapCanvas/></div>
  </main>
}
