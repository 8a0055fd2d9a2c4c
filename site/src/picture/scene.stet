// Draws one frame of the map.
import browser
import ../rules/expedition { Expedition }
import ../rules/explorer { Explorer }
import ../rules/logbook { Logbook }
import ../rules/moon { Moon }
import ../rules/spot { Spot }
import ../rules/sun { bearing }
import ./brush { Pen }
import ./camera { Camera }
import ./figure_size
import ./layers { Layers }
import ./marks
import ./picking { lander_picture }
import ./placing { pixel_of_name, pixel_of_sun }
import ./point { Point }
import ./room { Area }

// Below this many pixels to a mile, names would crowd each other.
const least_scale_for_names = 6.0

// How many pixels a bead covers, from its middle.
const bead_reach = 6.0

// How a frame looks at the expedition. `figure` is where the explorer is drawn, in miles.
pub data Scene {
  camera: Camera,
  panels: List<Area>,
  pixel_ratio: F64,
  hour: F64,
  figure: Point,
  pointed_spot: Spot?,
  dragged_spot: Spot?,
  shows_chart: Bool,
}

pub fn Scene.draw(self, pen: Pen, edit layers: Layers, moon: Moon, expedition: Expedition) {
  @clear(pen)
  if @shows_chart {
    layers.draw_chart(pen, @camera, expedition.log.is_charted)
    @draw_chart_notes(pen, expedition.log)
  } else {
    layers.draw_ground(pen, @camera, @hour)
    marks.draw_border(pen, @camera)
    marks.draw_sun(pen, pixel_of_sun(@camera, bearing(@hour), @panels))
  }

  (feet, light) = (@camera.to_frame(@figure), expedition.explorer.light(moon.almanac))
  (route, preview) = (expedition.route(), expedition.preview(moon))
  names = @names(pen, moon, expedition.log)
  marks.draw_halo(pen, feet, light)
  for name in names { name.draw(pen) }
  @draw_landmarks(pen, moon, expedition)
  marks.draw_out_of_reach(pen, @camera, route, preview)
  marks.draw_route(pen, @camera, moon.almanac, preview)
  marks.draw_explorer(pen, feet, light)
  marks.draw_corners(pen, @camera, moon.almanac, expedition.plan.legs, route, preview)
  @draw_future_self(pen, route, preview)
  if @dragged_spot is some(spot) {
    marks.draw_ring(pen, @camera.pixel_of(spot), color: brush.signal)
  }

  uncover(pen, names, route[1..].map(spot => @camera.pixel_of(spot)), bead_reach)
  uncover(pen, names, [figure_size.middle(feet)], figure_size.reach)
  if not expedition.explorer.is_stranded() {
    end = Explorer { ..preview[preview.size - 1], spot: route[route.size - 1] }
    @draw_next_leg(pen, moon, end, names)
  }
}

fn Scene.clear(self, pen: Pen) {
  width = (@camera.width * @pixel_ratio).round().to_int_clamped(1, 16_384)
  height = (@camera.height * @pixel_ratio).round().to_int_clamped(1, 16_384)
  if pen.canvas.width != width { pen.canvas.width = width }
  if pen.canvas.height != height { pen.canvas.height = height }
  pen.set_transform(@pixel_ratio, 0, 0, @pixel_ratio, 0, 0)
  pen.clear_rect(0, 0, @camera.width, @camera.height)
  pen.line_join = :round
}

fn Scene.draw_chart_notes(self, pen: Pen, log: Logbook) {
  marks.draw_polar_grid(pen, @camera)
  for crossing in log.crossings { marks.draw_crossing(pen, @camera, crossing) }
}

fn Scene.draw_landmarks(self, pen: Pen, moon: Moon, expedition: Expedition) {
  marks.draw_lander(pen, lander_picture(moon.lander()).pixel(@camera))
  for refuge in moon.refuges {
    marks.draw_refuge(pen, @camera.pixel_of(refuge.spot), expedition.log.refuges.has(refuge))
  }

  for find in moon.finds {
    marks.draw_find(pen, @camera.pixel_of(find.spot), expedition.progress(find))
  }
}

data Name { words: Text, color: Text, at: Point, width: F64 }

fn Scene.names(self, pen: Pen, moon: Moon, log: Logbook) -> List<Name> {
  if @camera.scale < least_scale_for_names { return [] }

  // A shadow that has a find is named beside that.
  charted = moon.shadows.filter(shadow => {
    @shows_chart
      and log.square_miles_charted(shadow) > 0
      and moon.finds.all(find => find.place != shadow.name)
  })

  charted.map(shadow => @name(pen, shadow.middle, shadow.name, brush.white))
    + moon.refuges.map(refuge => @name(pen, refuge.spot, refuge.name, brush.sunlight))
    + moon.finds.map(find => @name(pen, find.spot, find.place, brush.signal))
}

fn Scene.name(self, pen: Pen, spot: Spot, words: Str, color: Str) -> Name {
  width = brush.tag_width(pen, words)
  Name { words, color, at: pixel_of_name(@camera, spot, width, brush.tag_height), width }
}

fn Name.draw(self, pen: Pen) { brush.tag(pen, @at, @words, @color) }

// Names are under the landmarks, but they're drawn again over whatever else has covered them, which
// is anything within `radius` of these pixels.
fn uncover(pen: Pen, names: [Name], pixels: [Point], radius: F64) {
  for name in names {
    is_covered = pixels.any(pixel => {
      (pixel.x - name.at.x).abs() < name.width / 2.0 + radius
        and (pixel.y - name.at.y).abs() < brush.tag_height / 2.0 + radius
    })

    if is_covered { name.draw(pen) }
  }
}

// A ring shows where she'd be at the hour that's shown. If she'd have stopped short, a gray one
// shows where the plan has her.
fn Scene.draw_future_self(self, pen: Pen, route: [Spot], preview: [Explorer]) {
  last = preview.size - 1
  ahead = min(@hour - F64(preview[0].hour), F64(last))
  if ahead <= 0.0 { return }
  steps = ahead.to_int_clamped(0, last)
  (from, to) = (@camera.pixel_of(route[steps]), @camera.pixel_of(route[min(steps + 1, last)]))
  planned = from.toward(to, ahead - F64(steps))
  if preview[steps].is_stranded() {
    marks.draw_ring(pen, planned, color: brush.out_of_reach)
    marks.draw_ring(pen, @camera.pixel_of(preview[steps].spot))
  } else {
    marks.draw_ring(pen, planned)
  }
}

// What a click would add to the plan.
fn Scene.draw_next_leg(self, pen: Pen, moon: Moon, start: Explorer, names: [Name]) {
  goal = @pointed_spot else return
  moves = start.spot.line_to(goal)
  (spots, stages) = (start.spot.trail(moves), start.forecast(moon.almanac, moves))
  end = stages[stages.size - 1]
  pen.global_alpha = 0.7
  marks.draw_out_of_reach(pen, @camera, spots, stages)
  if not start.is_stranded() { marks.draw_route(pen, @camera, moon.almanac, stages) }
  marks.draw_ring(pen, @camera.pixel_of(goal))
  pen.global_alpha = 1
  uncover(pen, names, spots[1..].map(spot => @camera.pixel_of(spot)), bead_reach)
  tagged = if start.is_stranded() { goal } else { end.spot }
  marks.draw_charge_tag(pen, @camera.pixel_of(tagged), end.charge)
}
