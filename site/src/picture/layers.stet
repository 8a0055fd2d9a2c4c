// Pictures of the whole map, which are kept between frames because they're slow to paint.
import browser
import ../engine
import ../rules/moon { Moon, MoonNumber }
import ../rules/spot { map_miles, map_samples, samples_per_mile }
import ./brush { Pen }
import ./camera { Camera, Point }
import ./chart
import ./ground { Ground }

pub unique type Layers {
  pub readonly moon: MoonNumber,
  ground: Ground,
  lit_ground: OffscreenCanvas,
  lit_at: F64? = none,
  whole_chart: OffscreenCanvas,
  cover: OffscreenCanvas,
}

pub fn Layers.new(moon: Moon) -> Layers {
  whole_chart = OffscreenCanvas(map_samples, map_samples)
  fill(whole_chart, engine.chart_pixels(moon.relief, moon.almanac))
  Layers {
    moon: moon.number,
    ground: engine.make_ground(moon.relief, moon.almanac),
    lit_ground: OffscreenCanvas(map_samples, map_samples),
    whole_chart,
    cover: OffscreenCanvas(map_miles, map_miles),
  }
}

pub fn Layers.draw_ground(edit self, pen: Pen, camera: Camera, hour: F64) {
  if @lit_at != hour {
    fill(@lit_ground, engine.ground_pixels(@ground, hour))
    @lit_at = hour
  }

  stretch_over_map(pen, camera, @lit_ground)
}

pub fn Layers.draw_chart(self, pen: Pen, camera: Camera, is_charted: [Bool]) {
  fill(@cover, chart.cover(is_charted))
  stretch_over_map(pen, camera, @whole_chart)
  stretch_over_map(pen, camera, @cover)
}

fn fill(layer: OffscreenCanvas, pixels: [u8]) {
  pen = layer.get_context("2d") else panic("a layer only ever has a 2D context")
  pen.put_image_data(ImageData(Uint8ClampedArray(pixels), layer.width, layer.height), 0, 0)
}

fn stretch_over_map(pen: Pen, camera: Camera, layer: OffscreenCanvas) {
  // This puts the middle of a spot's own sample exactly on the spot.
  half_sample = 0.5 / F64(samples_per_mile)
  corner = camera.to_frame(Point { x: -half_sample, y: -half_sample })
  side = camera.scale * F64(map_miles)
  pen.draw_image(layer, corner.x, corner.y, side, side)
}
