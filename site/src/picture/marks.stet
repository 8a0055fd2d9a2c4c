// The things that stand on the ground. They keep their size on the screen at any zoom.
import browser
import math { tau }
import ../rules/almanac { Almanac, Light }
import ../rules/crossing { Crossing }
import ../rules/expedition { Progress }
import ../rules/explorer { Explorer }
import ../rules/plan { Leg, moves_in }
import ../rules/reshaping { opening_wait }
import ../rules/spot { Spot, map_miles }
import ./brush {
  Pen, disc, fill_outlined, glow, stroke_outlined, tag, trace_circle, trace_line, trace_shape,
}
import ./camera { Camera }
import ./point { Point }

table color_of(light: Light) -> Str {
  :sunlight       => brush.sunlight
  :shadow         => brush.shadow
  :lasting_shadow => brush.lasting_shadow
}

pub fn draw_sun(pen: Pen, at: Point) {
  glow(pen, at, 80.0, brush.sunlight)
  glow(pen, at, 30.0, brush.white)
  trace_line(pen, List.filled_by(24, corner => {
    (angle, length) = (F64(corner) * tau / 24.0, if corner % 2 == 0 { 14.0 } else { 9.5 })
    at.moved(angle.sin() * length, angle.cos() * length)
  }))

  pen.close_path()
  fill_outlined(pen, brush.sunlight)
}

// Nothing can shade the outermost samples, and this hides the bright line that they'd make.
pub fn draw_border(pen: Pen, camera: Camera) {
  corner = camera.to_frame(Point { x: 0.0, y: 0.0 })
  side = camera.scale * F64(map_miles)
  pen.line_width = camera.scale * 0.6
  pen.stroke_style = brush.ink
  pen.stroke_rect(corner.x, corner.y, side, side)
}

// Each bead has the color of the light that she'll be in when she gets there.
pub fn draw_route(pen: Pen, camera: Camera, almanac: Almanac, stages: [Explorer]) {
  trace_line(pen, stages.map(stage => camera.pixel_of(stage.spot)))
  stroke_outlined(pen, brush.white, 1.0)
  for stage in stages[1..] {
    disc(pen, camera.pixel_of(stage.spot), bead_radius(camera), bead_color(almanac, stage))
  }
}

fn bead_color(almanac: Almanac, stage: Explorer) -> Str {
  if stage.is_stranded() { brush.empty } else { color_of(stage.light(almanac)) }
}

fn bead_radius(camera: Camera) -> F64 { (camera.scale / 4.0).clamp(2.0, 5.0) }

// Past the point where her suit would be empty, the line is broken and the beads are small and
// gray.
pub fn draw_out_of_reach(pen: Pen, camera: Camera, route: [Spot], stages: [Explorer]) {
  emptied = stages.find_where(stage => stage.is_stranded()) else return
  pixels = route[emptied..].map(spot => camera.pixel_of(spot))
  trace_line(pen, pixels)
  pen.set_line_dash([2.0, 4.0])
  stroke_outlined(pen, brush.out_of_reach, 1.0)
  pen.set_line_dash([])
  for pixel in pixels[1..] {
    disc(pen, pixel, bead_radius(camera) * 0.7, brush.out_of_reach)
  }
}

// Where a leg ends, the bead is square and has a white rim. Waiting before she sets out doesn't
// make a corner.
pub fn draw_corners(
  pen: Pen,
  camera: Camera,
  almanac: Almanac,
  legs: [Leg],
  route: [Spot],
  stages: [Explorer],
) {
  (half, sets_out) = (bead_radius(camera) * 1.4, opening_wait(moves_in(legs)))
  var hour = 0
  for leg in legs {
    hour += leg.size
    if hour <= sets_out { continue }
    is_reached = not stages[hour - 1].is_stranded()
    at = camera.pixel_of(route[hour])
    pen.begin_path()
    pen.rect(at.x - half, at.y - half, 2.0 * half, 2.0 * half)
    fill_outlined(
      pen,
      if is_reached { bead_color(almanac, stages[hour]) } else { brush.out_of_reach },
    )
    if not is_reached { continue }
    pen.line_width = half / 3.0
    pen.stroke_style = brush.white
    pen.stroke()
  }
}

pub fn draw_charge_tag(pen: Pen, at: Point, charge: Int) {
  if charge == 0 {
    tag(pen, at.moved(0.0, -24.0), "Suit empty", brush.ink, plate: brush.empty)
  } else {
    tag(pen, at.moved(0.0, -24.0), "Charge {charge}", brush.ink, plate: brush.white)
  }
}

pub fn draw_ring(pen: Pen, at: Point, color: Str = brush.white) {
  trace_circle(pen, at, 9.0)
  stroke_outlined(pen, color, 1.5)
}

// This makes her easy to spot on any ground.
pub fn draw_halo(pen: Pen, at: Point, light: Light) {
  glow(
    pen,
    at.moved(0.0, -8.0),
    36.0,
    if light == :sunlight { brush.sunlight } else { brush.shadow },
  )
}

// She stands on `at`, and figure_size.stet has to agree with these shapes. The solar panels on her
// back shine while the sun is on them.
pub fn draw_explorer(pen: Pen, at: Point, light: Light) {
  trace_shape(pen, at, [(-13, -20), (0, -16), (13, -20), (11, -9), (-11, -9)])
  fill_outlined(pen, if light == :sunlight { brush.sunlight } else { "#3a4a8c" })
  trace_shape(pen, at, [(-5, -15), (5, -15), (5, 2), (2, 2), (0, -5), (-2, 2), (-5, 2)])
  fill_outlined(pen, brush.white)
  disc(pen, at.moved(0.0, -20.0), 6.0, brush.white)
  pen.begin_path()
  pen.round_rect(at.x - 3.0, at.y - 21.5, 6, 3, 1.5)
  fill_outlined(pen, "#f0a030")
}

pub fn draw_lander(pen: Pen, at: Point) {
  trace_shape(pen, at, [(-11, 7), (-6, -1), (6, -1), (11, 7), (6, -1), (-6, -1)])
  stroke_outlined(pen, brush.white, 1.5)
  trace_shape(pen, at, [(-5, -4), (-3, -11), (3, -11), (5, -4)])
  fill_outlined(pen, brush.white)
  trace_shape(pen, at, [(-7, -4), (7, -4), (7, 2), (-7, 2)])
  fill_outlined(pen, brush.sunlight)
}

// She raises a flag on each refuge that she reaches.
pub fn draw_refuge(pen: Pen, at: Point, is_visited: Bool) {
  if is_visited {
    trace_shape(pen, at, [(-1, 0), (-1, -20), (12, -16), (1, -12), (1, 0)])
    fill_outlined(pen, brush.white)
  }

  trace_shape(pen, at, [(0, -7), (7, 5), (-7, 5)])
  fill_outlined(pen, brush.sunlight)
}

pub fn draw_find(pen: Pen, at: Point, progress: Progress) {
  if progress != :hidden {
    trace_line(pen, [at.moved(-4.0, 0.0), at.moved(-1.0, 4.0), at.moved(5.0, -4.0)])
    stroke_outlined(pen, brush.signal, 1.5)
    return
  }

  glow(pen, at, 30.0, brush.signal)
  trace_shape(pen, at, [(0, -8), (6, 0), (0, 8), (-6, 0)])
  fill_outlined(pen, brush.signal)
}

pub fn draw_crossing(pen: Pen, camera: Camera, crossing: Crossing) {
  trace_line(pen, crossing.from.spot.trail(crossing.moves).map(spot => camera.pixel_of(spot)))
  pen.line_width = 3
  pen.stroke_style = "#c2381f"
  pen.stroke()
}

// Circles of latitude, and meridians that meet at the pole.
pub fn draw_polar_grid(pen: Pen, camera: Camera) {
  half = F64(map_miles) / 2.0
  (pole, radius) = (camera.to_frame(Point { x: half, y: half }), half * camera.scale)
  pen.line_width = 1
  pen.stroke_style = "#68503430"
  for i in 1..=6 {
    trace_circle(pen, pole, radius * F64(i) / 6.0)
    pen.stroke()
    angle = tau * F64(i) / 12.0
    (dx, dy) = (radius * angle.sin(), radius * angle.cos())
    trace_line(pen, [pole.moved(dx, dy), pole.moved(-dx, -dy)])
    pen.stroke()
  }
}
