// The controls that float over the map.
import icons { Icon }
import ../state/game
import ../state/viewpoint
import ./map
import ./words

pub view MapTools() {
  <div class="tools glass" role="group" aria-label="Map tools">
    <button
      class="ghost small"
      aria-pressed={viewpoint.shows_chart}
      on.click={viewpoint.toggle_chart()}
    >
      <Icon name={icons.map}/>
      "Chart"
    </button>
    <button class="ghost small" on.click={viewpoint.move_map(:find_her)}>
      <Icon name={icons.locate_fixed}/>
      "Find her"
    </button>
    <button class="ghost small icon" aria-label="Zoom out" on.click={viewpoint.zoom_out()}>
      <Icon name={icons.minus}/>
    </button>
    <button class="ghost small icon" aria-label="Zoom in" on.click={viewpoint.zoom_in()}>
      <Icon name={icons.plus}/>
    </button>
  </div>
  if map.is_dragging_by_keys {
    <p class="footnote glass" role="status">
      "The arrows move it. D drops it, and Escape cancels."
    </p>
  } else if viewpoint.shows_chart {
    <ChartKey/>
  } else if game.hours_ahead > 0 {
    <p class="footnote glass">
      <span class="previewed">
        "Preview of {words.time_of(game.expedition.explorer.hour + game.hours_ahead)}"
      </span>
      <button class="link" on.click={game.look_ahead(0)}>"Back to now"</button>
    </p>
  }
}

view ChartKey() {
  <p class="footnote glass">
    <strong class="charted">"{game.expedition.log.percent_charted()}% charted"</strong>
    <span class="swatch sunny">"Sunny ground"</span>
    <span class="swatch sunless">"Lasting shadow"</span>
    <span class="swatch crossing">"Crossing"</span>
  </p>
}
