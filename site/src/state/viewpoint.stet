// How the player is looking at the map. The game moves in whole steps, and these glide after it.
import extra/gestures { Motion }
import ../picture/camera { Camera }
import ../picture/picking { Mark, lander_picture }
import ../picture/point { Point, middle_of }
import ../picture/room { Area }
import ../rules/spot { Move, Spot }
import ./game

// How far a key pans the map.
const pan_pixels = 70.0

// The sun jumps over all but this many hours of a long swing, which would otherwise flicker.
const widest_swing = 15.0

pub var figure = middle_of(game.expedition.explorer.spot)
pub var camera = Camera { focus: @figure }
pub var shown_hour = F64(game.expedition.explorer.hour + game.hours_ahead)
pub var shows_chart = false

// Whether the map is there to show her, and not something else that the player has asked to see.
var is_on_her = true

// Once the ending has shown her chart, the panels stand beside it whenever it's up.
var has_shown_ending = false

pub live is_chart_framed =
  @shows_chart and @has_shown_ending and game.expedition.is_complete(game.moon)

// Where the mouse is resting on the map.
pub var pointer: Point? = none

pub live pointed_spot = if @pointer is some(pixel) { spot_meant_by(pixel) } else { none }

pub fn resize(width: F64, height: F64) { @camera.resize(width, height) }
pub fn point_at(pixel: Point?) { @pointer = pixel }

pub fn follow(motion: Motion) {
  @is_on_her = false
  @camera.follow(motion)
}

pub fn keep_in_view(spot: Spot) {
  @is_on_her = false
  @camera.keep_near_middle(middle_of(spot))
}

pub fn look_at(spot: Spot) {
  @is_on_her = false
  @camera.look_at(middle_of(spot))
}

pub fn find_her() {
  @is_on_her = true
  @camera.look_at(middle_of(game.expedition.explorer.spot))
}

fn keep_up_with_her() {
  @is_on_her = true
  @camera.keep_near_middle(@figure)
}

// A walk may open with a long wait.
task watch_her_set_out {
  run while game.is_walking

  keep_up_with_her()
}

// Panels come and go, so this is done before each frame. A pile of toasts may leave her no room.
pub fn keep_her_clear(panels: [Area], toasts: [Area]) {
  if @is_on_her and not @camera.uncover_figure(@figure, panels + toasts) {
    @camera.uncover_figure(@figure, panels)
  }
}

// She's put in her place at once, since the camera would follow her if she were still gliding.
pub fn show_route(panels: [Area]) {
  @figure = middle_of(game.expedition.explorer.spot)
  @is_on_her = false
  @camera.fit_route(game.route, panels)
}

// The whole chart shows her already, and stays whole.
pub fn show_her() {
  @figure = middle_of(game.expedition.explorer.spot)
  @is_on_her = true
  if not @camera.shows_whole_map { @camera.look_at(@figure) }
}

pub fn toggle_chart() { @shows_chart = not @shows_chart }
pub fn zoom_in() { zoom(1.5) }
pub fn zoom_out() { zoom(1.0 / 1.5) }

fn zoom(scale: F64) {
  follow(Motion { x: @camera.width / 2.0, y: @camera.height / 2.0, scale })
}

pub fn pan(way: Move) {
  follow(Motion { x: 0.0, y: 0.0, dx: -pan_pixels * F64(way.dx), dy: -pan_pixels * F64(way.dy) })
}

pub fn show_whole_chart() {
  @shows_chart = true
  @has_shown_ending = true
  @is_on_her = true
  @camera.show_whole_map()
}

pub fn start_over() {
  @shows_chart = false
  @has_shown_ending = false
  @is_on_her = true
  @shown_hour = F64(game.expedition.explorer.hour)
  @figure = middle_of(game.expedition.explorer.spot)
  before = replace(edit @camera, Camera { focus: @figure })
  resize(before.width, before.height)
}

pub fn spot_meant_by(pixel: Point) -> Spot? {
  marks = game.moon.finds.map(find => Mark { spot: find.spot })
    + game.moon.refuges.map(refuge => Mark { spot: refuge.spot })
    + [lander_picture(game.moon.lander())]
  picking.spot_meant_by(@camera, pixel, marks)
}

pub fn circle_sun(seconds: F64) { @shown_hour += 2.5 * seconds }

pub fn glide(seconds: F64) {
  explorer = game.expedition.explorer
  hour = F64(explorer.hour + game.hours_ahead)
  gap = (@shown_hour - hour).clamp(-widest_swing, widest_swing)
  @shown_hour = hour + gap * share_left(gap.abs(), seconds)

  place = middle_of(explorer.spot)
  if @figure == place { return }
  @figure = place.toward(@figure, share_left(@figure.distance_to(place), seconds))
  keep_up_with_her()
}

// How much of a gap is left after a frame. A wide one closes quickly, and a narrow one at the pace
// of her walk.
fn share_left(gap: F64, seconds: F64) -> F64 {
  pace = 1000.0 / F64(game.step_time.ms())
  travel = max(gap * (1.0 - (-7.0 * seconds).exp()), pace * seconds)
  if travel >= gap { 0.0 } else { 1.0 - travel / gap }
}
