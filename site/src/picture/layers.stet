// Pictures of the whole map, which are kept between frames because they're slow to paint.
import browser
import ../engine
import ../rules/moon { Moon, MoonNumber }
import ../rules/spot { map_miles, map_samples, samples_per_mile }
import ./brush { Pen }
import ./camera { Camera }
import ./chart
import ./ground { Ground, Patch, whole_map }
import ./point { Point }

pub unique type Layers {
  pub readonly moon: MoonNumber,
  ground: Ground,
  lit_ground: OffscreenCanvas,
  lit_at: F64? = none,
  lit_patch: Patch = whole_map,
  whole_chart: OffscreenCanvas,
  cover: OffscreenCanvas,
}

pub fn Layers.new(moon: Moon) -> Layers {
  whole_chart = OffscreenCanvas(map_samples, map_samples)
  fill(whole_chart, engine.chart_pixels(moon.relief, moon.almanac))
  Layers {
    moon: moon.number,
    ground: engine.make_ground(moon.relief, moon.almanac),
    lit_ground: OffscreenCanvas(map_samples, map_samples),
    whole_chart,
    cover: OffscreenCanvas(map_miles, map_miles),
  }
}

pub fn Layers.draw_ground(edit self, pen: Pen, camera: Camera, hour: F64) {
  // While the sun moves, only what's in the frame is painted. The rest is painted once, at a pan.
  in_frame = patch_in_frame(camera)
  if @lit_at != hour {
    @relight(hour, in_frame)
  } else if @lit_patch != whole_map and @lit_patch != in_frame {
    @relight(hour, whole_map)
  }

  stretch_over_map(pen, camera, @lit_ground)
}

fn Layers.relight(edit self, hour: F64, patch: Patch) {
  fill_patch(@lit_ground, engine.ground_pixels(@ground, hour, patch), patch)
  @lit_at = hour
  @lit_patch = patch
}

// It has two samples to spare on each side, since smoothing reads a pixel's neighbors.
fn patch_in_frame(camera: Camera) -> Patch {
  first = camera.to_map(Point { x: 0.0, y: 0.0 })
  last = camera.to_map(Point { x: camera.width, y: camera.height })
  (left, top) = (sample_near(first.x, -2.0), sample_near(first.y, -2.0))
  Patch {
    left,
    top,
    width: sample_near(last.x, 2.0) - left + 1,
    height: sample_near(last.y, 2.0) - top + 1,
  }
}

fn sample_near(miles: F64, spare: F64) -> Int {
  (miles * F64(samples_per_mile) + spare).to_int_clamped(0, map_samples - 1)
}

pub fn Layers.draw_chart(self, pen: Pen, camera: Camera, is_charted: [Bool]) {
  fill(@cover, chart.cover(is_charted))
  stretch_over_map(pen, camera, @whole_chart)
  stretch_over_map(pen, camera, @cover)
}

fn fill(layer: OffscreenCanvas, pixels: [u8]) {
  fill_patch(layer, pixels, Patch { left: 0, top: 0, width: layer.width, height: layer.height })
}

fn fill_patch(layer: OffscreenCanvas, pixels: [u8], patch: Patch) {
  pen = layer.get_context("2d") else panic("a layer only ever has a 2D context")
  image = ImageData(Uint8ClampedArray(pixels), patch.width, patch.height)
  pen.put_image_data(image, patch.left, patch.top)
}

fn stretch_over_map(pen: Pen, camera: Camera, layer: OffscreenCanvas) {
  // This puts the middle of a spot's own sample exactly on the spot.
  half_sample = 0.5 / F64(samples_per_mile)
  corner = camera.to_frame(Point { x: -half_sample, y: -half_sample })
  side = camera.scale * F64(map_miles)
  pen.draw_image(layer, corner.x, corner.y, side, side)
}
