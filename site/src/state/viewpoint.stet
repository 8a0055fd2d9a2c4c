// How the player is looking at the map. The game moves in whole steps, and these glide after it.
//
// Three things move the map: a cue that's given to `move_map`, `keep_her_uncovered` before each
// frame, and `resize`.
import extra/gestures { Motion }
import ../picture/camera { Camera }
import ../picture/picking { Mark, lander_picture }
import ../picture/point { Point, middle_of }
import ../picture/room { Area }
import ../rules/spot { Move, Spot }
import ./game

// How far a key pans the map.
const pan_pixels = 70.0

// The sun jumps over all but this many hours of a long swing, which would otherwise flicker.
const widest_swing = 15.0

// Her figure glides after her place. Both are in miles.
live her_place = middle_of(game.expedition.explorer.spot)
pub var figure = @her_place

pub var camera = Camera { focus: @figure }
pub var shown_hour = F64(game.expedition.explorer.hour + game.hours_ahead)

// Moving the map

pub type Cue =
  | gesture(Motion)  // A drag, a pinch or the wheel, or a key or button that pans or zooms
  | place_in_log(Spot)
  | step_by_keys(Spot)  // A step that's planned or dragged
  | hint(panels: List<Area>)
  | find_her
  | walking
  | waking
  | ending
  | landing

// Whether a cue leaves the map there to show her, and not something else that the player asked for.
table is_about_her(cue: Cue) -> Bool {
  :gesture(_) or :place_in_log(_) or :step_by_keys(_) or :hint(_) => false
  :find_her or :walking or :waking or :ending or :landing         => true
}

var is_on_her = true

pub fn move_map(cue: Cue) {
  @is_on_her = is_about_her(cue)
  match cue {
    :gesture(motion) => @camera.follow(motion)
    :place_in_log(spot) => @camera.look_at(middle_of(spot))
    :step_by_keys(spot) => @camera.keep_near_middle(middle_of(spot))
    :hint(panels) => {
      // If she were still gliding, the map would go back to following her.
      @figure = @her_place
      @camera.fit_route(game.route, panels)
    }
    :find_her => @camera.look_at(@her_place)
    :walking => @camera.keep_near_middle(@figure)
    :waking => {
      // The whole chart shows her already, and stays whole.
      @figure = @her_place
      if not @camera.shows_whole_map { @camera.look_at(@figure) }
    }
    :ending => @camera.show_whole_map()
    :landing => {
      @figure = @her_place
      before = replace(edit @camera, Camera { focus: @figure })
      @camera.resize(before.width, before.height)
    }
  }
}

// Panels come and go, so this is done before each frame. A pile of toasts may leave her no room.
pub fn keep_her_uncovered(panels: [Area], toasts: [Area]) {
  if @is_on_her and not @camera.uncover_figure(@figure, panels + toasts) {
    @camera.uncover_figure(@figure, panels)
  }
}

pub fn resize(width: F64, height: F64) { @camera.resize(width, height) }

pub fn zoom_in() { zoom(1.5) }
pub fn zoom_out() { zoom(1.0 / 1.5) }

fn zoom(scale: F64) {
  move_map(:gesture(Motion { x: @camera.width / 2.0, y: @camera.height / 2.0, scale }))
}

pub fn pan(way: Move) {
  (dx, dy) = (-pan_pixels * F64(way.dx), -pan_pixels * F64(way.dy))
  move_map(:gesture(Motion { x: 0.0, y: 0.0, dx, dy }))
}

// The map follows her as she glides, but a walk may open with a long wait.
task watch_her_set_out {
  run while game.is_walking

  move_map(:walking)
}

// The chart

pub var shows_chart = false

// Once the ending has shown her chart, the panels stand beside it whenever it's up.
var has_shown_ending = false

pub live is_chart_framed =
  @shows_chart and @has_shown_ending and game.expedition.is_complete(game.moon)

pub fn toggle_chart() { @shows_chart = not @shows_chart }

pub fn show_whole_chart() {
  @shows_chart = true
  @has_shown_ending = true
  move_map(:ending)
}

pub fn start_over() {
  @shows_chart = false
  @has_shown_ending = false
  @shown_hour = F64(game.expedition.explorer.hour)
  move_map(:landing)
}

// The pointer

// Where the mouse is resting on the map.
pub var pointer: Point? = none

pub live pointed_spot = if @pointer is some(pixel) { spot_meant_by(pixel) } else { none }

pub fn point_at(pixel: Point?) { @pointer = pixel }

pub fn spot_meant_by(pixel: Point) -> Spot? {
  marks = game.moon.finds.map(find => Mark { spot: find.spot })
    + game.moon.refuges.map(refuge => Mark { spot: refuge.spot })
    + [lander_picture(game.moon.lander())]
  picking.spot_meant_by(@camera, pixel, marks)
}

// Gliding

pub fn circle_sun(seconds: F64) { @shown_hour += 2.5 * seconds }

pub fn glide(seconds: F64) {
  hour = F64(game.expedition.explorer.hour + game.hours_ahead)
  gap = (@shown_hour - hour).clamp(-widest_swing, widest_swing)
  @shown_hour = hour + gap * share_left(gap.abs(), seconds)

  if @figure == @her_place { return }
  @figure = @her_place.toward(@figure, share_left(@figure.distance_to(@her_place), seconds))
  move_map(:walking)
}

// How much of a gap is left after a frame. A wide one closes quickly, and a narrow one at the pace
// of her walk.
fn share_left(gap: F64, seconds: F64) -> F64 {
  pace = 1000.0 / F64(game.step_time.ms())
  travel = max(gap * (1.0 - (-7.0 * seconds).exp()), pace * seconds)
  if travel >= gap { 0.0 } else { 1.0 - travel / gap }
}
