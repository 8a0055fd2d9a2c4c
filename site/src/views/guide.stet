// How to play. It opens by itself on a first visit, while the sun circles behind it.
import widgets/dialog { Dialog }
import ../rules/almanac { Light }
import ../rules/explorer { full_charge }
import ../rules/sun { hours_per_day }
import ../state/saving
import ./keys { KeyList }
import ./words

pub var is_open = saving.is_first_visit

action close() {
  restart if running

  @is_open = false
  await next_draw()
  Window.focus("map")
}

pub view Guide() {
  <button class="ghost small" on.click={@is_open = true}>"How to play"</button>
  if @is_open {
    <Dialog class="guide" aria-label="How to play" on.close={close()}>
      <h2>"Keep to the Sunlight"</h2>
      <p class="story">
        "At the pole of this moon, the sun rolls round the horizon every {hours_per_day} hours, "
        "and the shadows swing after it. Your explorer's suit runs on sunlight. All that's worth "
        "finding lies where the sun has never shone."
      </p>
      <ol>
        <li>
          <strong>"Drag the sun"</strong>
          " along the timeline, and watch bridges of light open and close."
        </li>
        <li>
          <strong>"Click the map"</strong>
          " to plan a walk, leg by leg. Time stands still until you press Walk."
        </li>
        <li>
          <strong>"Choose when to leave"</strong>
          " on the strip. A tall, bright wait is one that keeps her safe."
        </li>
        <li>
          <strong>"Drag the route"</strong>
          " to bend it. Linger puts in a wait at the hour shown, and Hurry takes one out."
        </li>
        <li>
          <strong>"Dash in"</strong>
          " for each "
          <span class="find">"◆ find"</span>
          ", and carry it to a sunny "
          <span class="refuge">"▲ refuge"</span> "."
        </li>
      </ol>
      <p>"A step takes an hour. Her suit holds {full_charge} charge."</p>
      <dl class="rates">
        for light in Light.all {
          <div class="in-{light.name}">
            <dt>{words.charge_rate(light)}</dt><dd>"in {words.light_name(light)}"</dd>
          </div>
        }
      </dl>
      <details><summary>"Keys"</summary><KeyList/></details>
      <button class="primary" autofocus on.click={close()}>"Step outside"</button>
    </Dialog>
  }
}
