// The canvas, and the gestures that it takes.
import browser
import page
import extra/gestures
import ../picture/grip { Grip }
import ../picture/layers { Layers }
import ../picture/point { Point }
import ../picture/room { Area }
import ../picture/scene { Scene }
import ../rules/expedition { Expedition }
import ../state/game
import ../state/saving
import ../state/viewpoint
import ./guide

var pointers = gestures.Pointers()

// The pointer that was pressed on the route. If its drag is canceled, it does nothing until it
// lifts.
var holder: (Int, Grip)? = none

live is_over_route = if viewpoint.pointer is some(pixel) {
  grip_at(pixel) is not none
} else {
  false
}

pub live is_dragging_by_keys = game.dragged_to is not none and @holder is none

fn current_scene() -> Scene {
  is_busy = game.is_walking or game.has_draft or @holder is not none
  Scene {
    camera: viewpoint.camera,
    panels: panels(),
    pixel_ratio: min(window.device_pixel_ratio, 2.0),
    hour: viewpoint.shown_hour,
    figure: viewpoint.figure,
    shows_chart: viewpoint.shows_chart,
    pointed_spot: if is_busy { none } else { viewpoint.pointed_spot },
    dragged_spot: game.dragged_to,
  }
}

// They're measured, since their sizes depend on the window, the font and the kind of pointer.
pub fn panels() -> List<Area> { areas_of([".suit", ".tools", ".footnote"]) }

fn areas_of(selectors: [Str]) -> List<Area> {
  frame = page.rect("#map") else return []
  selectors.filter_map(selector => {
    box = try page.rect(selector)
    (left, top) = (box.x - frame.x, box.y - frame.y)
    Area { left, top, right: left + box.width, bottom: top + box.height }
  })
}

fn measure(canvas: HTMLCanvasElement) {
  viewpoint.resize(F64(canvas.client_width), F64(canvas.client_height))
}

fn animate(seconds: F64) {
  if Window.matches_media("(prefers-reduced-motion: reduce)") {
    viewpoint.glide(F64.infinity())
  } else if guide.is_open and saving.is_first_visit {
    viewpoint.circle_sun(seconds)
  } else {
    viewpoint.glide(seconds)
  }

  viewpoint.keep_her_uncovered(panels(), areas_of([".toasts:has(.toast)"]))
}

fn keep_drawn(canvas: HTMLCanvasElement) {
  pen = canvas.get_context("2d") else return
  measure(canvas)
  ResizeObserver(_ => measure(canvas)).observe(canvas)

  var layers = Layers(game.moon), drawn: (Scene, Expedition)? = none
  var last_frame = await Window.next_frame()
  loop {
    now = await Window.next_frame()
    animate((now - last_frame) / 1000.0)
    last_frame = now

    // Two moons can begin with just the same scene and expedition.
    if layers.moon != game.moon.number {
      layers = Layers(game.moon)
      drawn = none
    }

    scene = current_scene()
    if drawn == (scene, game.shown) { continue }
    scene.draw(pen, edit layers, game.moon, game.shown)
    drawn = (scene, game.shown)
  }
}

fn grip_at(pixel: Point, is_finger: Bool = false) -> Grip? {
  if not game.can_drag { return none }
  (start, moves) = (game.expedition.explorer.spot, game.expedition.plan.moves())
  Grip.at(viewpoint.camera, pixel, start, moves, game.hours_ahead, is_finger: is_finger)
}

fn pixel_of(event: PointerEvent) -> Point { Point { x: event.x, y: event.y } }

fn press_pointer(event: PointerEvent) {
  if event.button != 0 { return }
  @pointers.press(event)
  game.cancel_draft()
  @holder = none
  if @pointers.count() == 1 and grip_at(pixel_of(event), is_finger: event.touch) is some(grip) {
    @holder = (event.id, grip)
    game.pick_up(grip.hour)
  }
}

// A second finger cancels a drag wherever on the page it lands.
pub fn hear_press(event: PointerEvent) {
  if @holder is some((id, _)) and id != event.id { game.cancel_draft() }
}

fn move_pointer(event: PointerEvent) {
  pixel = pixel_of(event)
  viewpoint.point_at(if event.touch { none } else { pixel })
  motion = @pointers.move(event) else return
  if @holder is some((_, grip)) {
    game.drag_to(grip.target(viewpoint.camera, pixel, viewpoint.spot_meant_by(pixel)))
  } else {
    viewpoint.move_map(:gesture(motion))
  }
}

fn lift_pointer(event: PointerEvent) {
  is_tap = @pointers.lift(event)
  if @holder is some((id, _)) and id == event.id {
    @holder = none
    if game.dragged_to is none { return }
    game.drop_draft()
  }

  if is_tap and viewpoint.spot_meant_by(pixel_of(event)) is some(spot) { game.plan_to(spot) }
}

fn lose_pointer(event: PointerEvent) {
  @pointers.cancel(event)
  if @holder.take() is not none { game.cancel_draft() }
}

pub view MapCanvas() {
  <canvas
    id="map"
    role="img"
    aria-label="Map of the pole"
    tabindex="0"
    class.over-route={@is_over_route}
    class.dragging={game.dragged_to is not none}
    on.mount={await keep_drawn(element)}
    on.pointerdown={press_pointer(event)}
    on.pointermove={move_pointer(event)}
    on.pointerup={lift_pointer(event)}
    on.pointercancel={lose_pointer(event)}
    on.pointerleave={viewpoint.point_at(none)}
    on.wheel.prevent={viewpoint.move_map(:gesture(gestures.wheel(event, always_zooms: true)))}
  ></canvas>
}
