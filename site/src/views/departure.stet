// When to leave: a strip with a cell for each opening wait, under a slider that chooses one.
import icons { Icon }
import ../rules/reshaping { OpeningWait }
import ../rules/sun { hours_per_day }
import ../state/game
import ./timeline { keep_arrows }
import ./words

const longest = hours_per_day - 1

// Its room is kept while there's no strip, so that the map doesn't shift under the pointer.
pub view Departure() {
  <div class="departure" class.unused={not game.expedition.plan.has_a_step()}>
    if game.can_choose_wait {
      <WaitStrip/>
    } else if not game.expedition.explorer.is_stranded() {
      <p class="advice">"Once there's a step in the plan, you'll see here when she can leave."</p>
    }
  </div>
}

view WaitStrip() {
  live thumb: OpeningWait = min(game.present_wait, longest)
  live leaving = if game.present_wait == 0 {
    "She leaves now."
  } else {
    "She leaves in {words.hours(game.present_wait)}."
  }

  <div class="chooser">
    <button
      class="ghost icon"
      aria-label="Leave an hour earlier"
      disabled={game.present_wait == 0}
      on.click={game.leave_earlier()}
    >
      <Icon name={icons.chevron_left}/>
    </button>
    <div class="waits">
      for wait, is_good in game.good_waits key wait {
        <span class.good={is_good} class.present={wait == game.present_wait}></span>
      }
      // A slider tells of no change if it's let go where it began, so the pointer is heard too.
      <input
        type="range"
        aria-label="Opening wait"
        aria-valuetext={@leaving}
        aria-describedby="good-waits"
        min="0"
        max={longest}
        value={@thumb}
        on.input={game.try_wait(value)}
        on.change={game.choose_wait(value)}
        on.click={game.choose_wait(@thumb)}
        on.pointerup={game.drop_draft()}
        on.pointercancel={game.cancel_draft()}
        on.keydown={keep_arrows(event)}
      />
    </div>
    <button
      class="ghost icon"
      aria-label="Leave an hour later"
      disabled={game.present_wait >= longest}
      on.click={game.leave_later()}
    >
      <Icon name={icons.chevron_right}/>
    </button>
  </div>
  <p>
    <strong class="leaving">{@leaving}</strong>
    " "
    <span id="good-waits">{words.good_waits(game.good_waits)}</span>
  </p>
}
