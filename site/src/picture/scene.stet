// Draws one frame of the map.
import browser
import ./camera { Camera }
import ./layers { Layers }

// All that a frame shows. While it stays the same, there's no need to draw another.
pub data Scene { camera: Camera, pixel_ratio: F64, hour: F64 }

pub fn Scene.draw(self, pen: CanvasRenderingContext2D, edit layers: Layers) {
  @clear(pen)
  layers.draw_ground(pen, @camera, @hour)
}

fn Scene.clear(self, pen: CanvasRenderingContext2D) {
  width = (@camera.width * @pixel_ratio).round().to_int_clamped(1, 16_384)
  height = (@camera.height * @pixel_ratio).round().to_int_clamped(1, 16_384)
  if pen.canvas.width != width { pen.canvas.width = width }
  if pen.canvas.height != height { pen.canvas.height = height }
  pen.set_transform(@pixel_ratio, 0, 0, @pixel_ratio, 0, 0)
  pen.clear_rect(0, 0, @camera.width, @camera.height)
}
