// The explorer's log, which fills up as she goes.
import widgets/tabs
import ../rules/crossing { Crossing }
import ../rules/curios
import ../rules/finds { Find }
import ../rules/spot { Spot }
import ../rules/sun { hours_per_day }
import ../state/game
import ../state/viewpoint
import ./map
import ./words

table Section | title: Str {
  finds       | "Finds"
  refuges     | "Refuges"
  crossings   | "Crossings"
  shadows     | "Shadows"
}

live log = game.expedition.log

// On a phone, the map may have been scrolled out of sight.
fn show(spot: Spot) {
  viewpoint.move_map(:place_in_log(spot))
  Window.scroll_into_view("map")
}

action show_hint(find: Find) {
  restart if running

  has_route = game.give_hint(find)
  viewpoint.move_map(:find_her)
  Window.scroll_into_view("map")
  if not has_route { return }

  // The plan brings up the note at the foot of the map, which can only be measured once it's drawn.
  await next_draw()
  viewpoint.move_map(:hint(map.panels()))
}

pub view Logbook() {
  var section = Section.finds

  <tabs.Tabs
    id="log"
    aria-label="Her log"
    items={Section.all}
    selected={@section}
    on.select={@section = value}
  >
    view label(tab) { {tab.title} }
  </tabs.Tabs>
  <tabs.Panel id="log" class="entries">
    match @section {
      :finds => <Finds/>
      :refuges => <Refuges/>
      :crossings => <Crossings/>
      :shadows => <Shadows/>
    }
  </tabs.Panel>
}

view Finds() {
  <p class="lead">
    <strong>"{game.expedition.safe.size} of {game.moon.finds.size} safe."</strong>
    " Dash in for each one, and carry it to any refuge. A hint plans the whole trip for you."
  </p>
  <ul>
    for find in game.moon.finds key find.curio { <FindEntry find={find}/> }
  </ul>
}

view FindEntry(find: Find) {
  live progress = game.expedition.progress(find)

  <li class="find {@progress.name}">
    <Place name={find.place} spot={find.spot}/>
    match @progress {
      :hidden => <small>
        "{game.expedition.explorer.spot.steps_to(find.spot).with_noun("step", "steps")} away"
      </small>
      :carried => <small>"In her bag"</small>
      :safe => <small>"Safe"</small>
    }
    if @progress != :safe {
      <button class="small" aria-label="Hint for {find.place}" on.click={show_hint(find)}>
        "Hint"
      </button>
    }
    if @progress != :hidden {
      <p class="note"><strong>"{find.curio.title}."</strong> " {curios.note(find.curio)}"</p>
    }
  </li>
}

view Refuges() {
  <p class="lead">
    <strong>"{@log.refuges.size} of {game.moon.refuges.size} reached."</strong>
    " These peaks are so sunny that a full suit could wait on one for ever."
  </p>
  <ul>
    for refuge in @log.refuges key refuge.name {
      <li class="refuge">
        <Place name={refuge.name} spot={refuge.spot}/>
        <small>"Lit {game.moon.almanac.hours_of_sun(refuge.spot)} hours in {hours_per_day}"</small>
      </li>
    }
  </ul>
}

view Crossings() {
  <p class="lead">
    <strong>"{@log.crossings.size} logged."</strong>
    " Walk from one refuge to another, and she works out when a full suit "
    "could set out to do the same, with enough left to stay there."
  </p>
  <ul>
    for i, crossing in @log.crossings key i { <CrossingEntry crossing={crossing}/> }
  </ul>
}

view CrossingEntry(crossing: Crossing) {
  <li>
    <span>"{crossing.from.name} → {crossing.to.name}"</span>
    <small>"{crossing.moves.size} h"</small>
    <div class="day" aria-hidden="true">
      for hour in 0..hours_per_day {
        <span
          class.open={crossing.is_open(hour)}
          class.now={hour == game.expedition.explorer.hour % hours_per_day}
        ></span>
      }
    </div>
    <p class="note">{words.opening_hours(crossing)}</p>
  </li>
}

view Shadows() {
  live sighted = game.moon.shadows.filter(shadow => @log.square_miles_charted(shadow) > 0)

  <p class="lead">
    <strong>"{@sighted.size} of {game.moon.shadows.size} sighted."</strong>
    " The sun never reaches these. Here is how much of each she has charted."
  </p>
  <ul>
    for shadow in @sighted key shadow.name {
      <li class="shadow">
        <Place name={shadow.name} spot={shadow.middle}/>
        <small>"{@log.square_miles_charted(shadow)} of {shadow.spots.size} square miles"</small>
      </li>
    }
  </ul>
}

view Place(name: Str, spot: Spot) {
  <button class="plain place" aria-label="Show {name}" on.click={show(spot)}>{name}</button>
}
