// The canvas, and the gestures that it takes.
import browser
import extra/gestures
import ../picture/layers { Layers }
import ../picture/scene { Scene }
import ../state/game
import ../state/viewpoint

var pointers = gestures.Pointers()

fn current_scene() -> Scene {
  Scene { camera: viewpoint.camera, pixel_ratio: window.device_pixel_ratio, hour: 0.0 }
}

fn measure(canvas: HTMLCanvasElement) {
  viewpoint.resize(F64(canvas.client_width), F64(canvas.client_height))
}

fn keep_drawn(canvas: HTMLCanvasElement) {
  pen = canvas.get_context("2d") else return
  measure(canvas)
  ResizeObserver(_ => measure(canvas)).observe(canvas)

  var layers = Layers(game.moon), drawn: Scene? = none
  loop {
    _ = await Window.next_frame()
    scene = current_scene()
    if drawn == scene { continue }
    scene.draw(pen, edit layers)
    drawn = scene
  }
}

pub view MapCanvas() {
  <canvas
    id="map"
    role="img"
    aria-label="Map of the pole"
    tabindex="0"
    on.mount={await keep_drawn(element)}
    on.pointerdown={if event.button == 0 { @pointers.press(event) }}
    on.pointermove={if @pointers.move(event) is some(motion) { viewpoint.follow(motion) }}
    on.pointerup={@pointers.lift(event)}
    on.pointercancel={@pointers.cancel(event)}
    on.wheel.prevent={viewpoint.follow(gestures.wheel(event, always_zooms: true))}
  ></canvas>
}
