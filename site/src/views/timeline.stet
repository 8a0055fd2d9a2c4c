// A slider over the hours ahead. Its thumb is the sun, which passes behind her skyline when she'd
// be in shadow. Under the skyline is a bar for her charge at each hour.
import icons { Icon }
import ../rules/outlook { Hour }
import ../state/game
import ./words

// These are pixels from the top of the drawing, and the sun is halfway down the sky.
const sky_height = 52.0
const bottom = 104

live hours = outlook.coming_hours(game.moon, game.shown)

// A tall skyline is squeezed, so that it never leaves the drawing.
fn skyline_y(hour: Hour) -> F64 { sky_height / (1.0 + hour.skyline) }

fn skyline_points(hours: [Hour]) -> Text {
  crest = List.filled_by(hours.size, i => "{i},{skyline_y(hours[i]).to_fixed(1)}").join(" ")
  "0,{sky_height + 2.0} {crest} {hours.size - 1},{sky_height + 2.0}"
}

fn caption(ahead: Int) -> Text {
  hour = @hours[ahead]
  time = if ahead == 0 { "Now" } else { "In {words.hours(ahead)}" }
  condition = if hour.is_planned { "" } else { ", if she waits" }
  if hour.explorer.is_stranded() { return "{time}{condition}: suit empty" }
  "{time}{condition}: {words.light_name(hour.light)}, {hour.explorer.charge} charge"
}

// Otherwise the arrows would plan steps, and not move the slider.
pub fn keep_arrows(event: KeyEvent) {
  if event.key.starts_with("Arrow") { event.stop_propagation() }
}

pub view Timeline() {
  <div class="timeline">
    <div class="buttons">
      <button
        aria-label="Play the coming light"
        aria-pressed={game.is_playing}
        on.click={game.play_or_pause()}
      >
        <Icon name={if game.is_playing { icons.pause } else { icons.play }}/>
      </button>
      <button disabled={not game.can_linger} on.click={game.linger()}>"Linger"</button>
      <button disabled={not game.can_hurry} on.click={game.hurry()}>"Hurry"</button>
    </div>
    <div class="strip">
      <input
        type="range"
        aria-label="Hours ahead"
        aria-valuetext={caption(game.hours_ahead)}
        min="0"
        max={@hours.size - 1}
        value={game.hours_ahead}
        on.input={game.look_ahead(value)}
        on.keydown={keep_arrows(event)}
      />
      <svg viewBox="0 0 {@hours.size - 1} {bottom}" preserveAspectRatio="none" aria-hidden="true">
        <polygon class="skyline" points={skyline_points(@hours)}/>
        for ahead, hour in @hours key ahead { <ChargeBar ahead={ahead} hour={hour}/> }
      </svg>
    </div>
    <p class="caption">{caption(game.hours_ahead)}</p>
    <p class="advice">"Drag the sun along her skyline to see the coming light."</p>
  </div>
}

view ChargeBar(ahead: Int, hour: Hour) {
  live height = max(hour.explorer.charge * 2, 1)

  <rect
    class="bar in-{hour.light.name}"
    class.planned={hour.is_planned}
    class.shown={ahead == game.hours_ahead}
    class.spent={hour.explorer.is_stranded()}
    x={F64(ahead) - 0.4}
    y={bottom - @height}
    width="0.8"
    height={@height}
  />
}
