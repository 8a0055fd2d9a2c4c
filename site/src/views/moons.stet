// Finishing one moon, and choosing the next.
import widgets/dialog { Dialog }
import ../rules/moon { MoonNumber }
import ../state/game
import ../state/viewpoint
import ./words

var is_choosing = false

pub view MoonMenu() {
  <button class="ghost small" on.click={@is_choosing = true}>"Another moon"</button>
  if @is_choosing { <MoonChooser/> }
  if game.expedition.is_complete(game.moon) { <Ending/> }
}

view MoonChooser() {
  var number: MoonNumber? = MoonNumber.of(game.moon.number + 1) else 1

  fn land() {
    game.land_on(@number else return)
    viewpoint.start_over()
    @is_choosing = false
  }

  <Dialog aria-label="Another moon" on.close={@is_choosing = false}>
    <form on.submit={land()}>
      <h2>"Land on another moon"</h2>
      <p>"This ends her expedition on moon {game.moon.number}, and clears her log."</p>
      <label>
        "Moon number"
        <input inputmode="numeric" value={edit @number}/>
      </label>
      <small class="muted">
        "From 1 to 9999. A friend who picks the same number gets the same moon."
      </small>
      <footer>
        <button type="button" on.click={@is_choosing = false}>"Stay here"</button>
        <button class="primary" disabled={@number is none}>"Land"</button>
      </footer>
    </form>
  </Dialog>
}

view Ending() {
  var is_open = true
  live log = game.expedition.log
  live journal = game.expedition.journal

  fn open_chart() {
    @is_open = false
    viewpoint.show_whole_chart()
    Window.scroll_into_view("map")
  }

  if @is_open {
    <Dialog aria-label="Every find is safe" on.close={@is_open = false}>
      <h2>"Every find is safe"</h2>
      <p>
        "{words.time_of(game.expedition.explorer.hour)}. She sits down and lays them out in a row."
      </p>
      <dl class="tally">
        <div><dt>"Charted"</dt><dd>"{@log.percent_charted()}%"</dd></div>
        <div><dt>"Refuges"</dt><dd>"{@log.refuges.size}"</dd></div>
        <div><dt>"Crossings"</dt><dd>"{@log.crossings.size}"</dd></div>
        <div><dt>"Rescues"</dt><dd>"{@journal.count(entry => entry.is_rescue())}"</dd></div>
        <div><dt>"Hints"</dt><dd>"{game.hint_count}"</dd></div>
      </dl>
      <footer>
        <button on.click={@is_open = false}>"Keep roaming"</button>
        <button class="primary" autofocus on.click={open_chart()}>"See her chart"</button>
      </footer>
    </Dialog>
  }
}
