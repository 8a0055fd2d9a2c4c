// The explorer as she is now, whatever hour the map is previewing.
import ../rules/explorer { full_charge }
import ../state/game
import ./words

pub view Suit() {
  live explorer = game.expedition.explorer
  live light = @explorer.light(game.moon.almanac)

  <section class="suit glass in-{@light.name}" aria-label="Her suit">
    <p class="clock">{words.time_of(@explorer.hour)}</p>
    <p class="charge">"Charge " <strong>"{@explorer.charge}"</strong> " / {full_charge}"</p>
    <div class="cells" aria-hidden="true">
      for cell in 0..full_charge { <span class.full={cell < @explorer.charge}></span> }
    </div>
    <p class="rate">"In {words.light_name(@light)}, {words.charge_rate(@light)} a step"</p>
  </section>
}
