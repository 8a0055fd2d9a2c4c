// The canvas, and the gestures that it takes.
import browser
import extra/gestures
import ../picture/camera { Point }
import ../picture/layers { Layers }
import ../picture/scene { Scene }
import ../rules/expedition { Expedition }
import ../state/game
import ../state/viewpoint
import ./guide

var pointers = gestures.Pointers()

fn current_scene() -> Scene {
  Scene {
    camera: viewpoint.camera,
    pixel_ratio: min(window.device_pixel_ratio, 2.0),
    hour: viewpoint.shown_hour,
    figure: viewpoint.figure,
    shows_chart: viewpoint.shows_chart,
    pointed_spot: if game.is_walking { none } else { viewpoint.pointed_spot },
  }
}

fn measure(canvas: HTMLCanvasElement) {
  viewpoint.resize(F64(canvas.client_width), F64(canvas.client_height))
}

fn animate(seconds: F64) {
  if Window.matches_media("(prefers-reduced-motion: reduce)") {
    viewpoint.glide(F64.infinity())
  } else if guide.is_open and game.is_first_visit {
    viewpoint.circle_sun(seconds)
  } else {
    viewpoint.glide(seconds)
  }
}

fn keep_drawn(canvas: HTMLCanvasElement) {
  pen = canvas.get_context("2d") else return
  measure(canvas)
  ResizeObserver(_ => measure(canvas)).observe(canvas)

  var layers = Layers(game.moon), drawn: (Scene, Expedition)? = none
  var last_frame = await Window.next_frame()
  loop {
    now = await Window.next_frame()
    animate((now - last_frame) / 1000.0)
    last_frame = now

    // Two moons can begin with just the same scene and expedition.
    if layers.moon != game.moon.number {
      layers = Layers(game.moon)
      drawn = none
    }

    scene = current_scene()
    if drawn == (scene, game.shown) { continue }
    scene.draw(pen, edit layers, game.moon, game.shown)
    drawn = (scene, game.shown)
  }
}

fn move_pointer(event: PointerEvent) {
  if @pointers.move(event) is some(motion) { viewpoint.follow(motion) }
  viewpoint.point_at(if event.touch { none } else { Point { x: event.x, y: event.y } })
}

fn lift_pointer(event: PointerEvent) {
  is_tap = @pointers.lift(event)
  if is_tap and viewpoint.spot_meant_by(Point { x: event.x, y: event.y }) is some(spot) {
    game.plan_to(spot)
  }
}

pub view MapCanvas() {
  <canvas
    id="map"
    role="img"
    aria-label="Map of the pole"
    tabindex="0"
    on.mount={await keep_drawn(element)}
    on.pointerdown={if event.button == 0 { @pointers.press(event) }}
    on.pointermove={move_pointer(event)}
    on.pointerup={lift_pointer(event)}
    on.pointercancel={@pointers.cancel(event)}
    on.pointerleave={viewpoint.point_at(none)}
    on.wheel.prevent={viewpoint.follow(gestures.wheel(event, always_zooms: true))}
  ></canvas>
}
