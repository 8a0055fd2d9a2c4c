// Which part of the map is in the frame, and the ways to move it. state/viewpoint.stet says when.
import extra/gestures { Motion }
import ../rules/spot { Mile, Spot, map_miles }
import ./figure_size
import ./point { Point, middle_of }
import ./room { Area, least_shift }

const map_width = F64(map_miles)
const largest_scale = 40.0

// To make something fit, the map zooms out by this much at a time, and no further than this.
const zoom_step = 0.98
const least_fitted_scale = 2.0

// The map can be pulled this many pixels into the frame, to get its corners clear of the controls.
const slack = 110.0

// When the whole map is shown, this many pixels are left round it, for the marks near its edges.
const margin = 8.0

// A route that's fitted into the frame has this many pixels round it, which is room for its beads.
const route_margin = 10.0

// `focus` is in the middle of the frame, and `scale` is the pixels in a mile. Once it shows the
// whole map, it does so in a frame of any size, until the player moves it.
pub data Camera {
  focus: Point,
  scale: F64 = 14.0,
  width: F64 = 1.0,
  height: F64 = 1.0,
  shows_whole_map: Bool = false,
}

pub fn Camera.to_frame(self, place: Point) -> Point {
  Point {
    x: (place.x - @focus.x) * @scale + @width / 2.0,
    y: (place.y - @focus.y) * @scale + @height / 2.0,
  }
}

pub fn Camera.to_map(self, pixel: Point) -> Point {
  Point {
    x: (pixel.x - @width / 2.0) / @scale + @focus.x,
    y: (pixel.y - @height / 2.0) / @scale + @focus.y,
  }
}

pub fn Camera.pixel_of(self, spot: Spot) -> Point { @to_frame(middle_of(spot)) }

pub fn Camera.spot_under(self, pixel: Point) -> Spot? {
  place = @to_map(pixel)
  Spot {
    x: try Mile.of(try place.x.floor().to_int()),
    y: try Mile.of(try place.y.floor().to_int()),
  }
}

// The ground under the gesture stays under it, unless that would lose the map.
pub fn Camera.follow(edit self, motion: Motion) {
  held = @to_map(Point { x: motion.x - motion.dx, y: motion.y - motion.dy })
  least_scale = min(min(@width, @height) / map_width, @scale)
  @scale = min(max(@scale * motion.scale, least_scale), largest_scale)
  under = @to_map(Point { x: motion.x, y: motion.y })
  @look_at(Point { x: @focus.x + held.x - under.x, y: @focus.y + held.y - under.y })
}

pub fn Camera.show_whole_map(edit self) {
  side = max(min(@width, @height) - 2.0 * margin, 1.0)
  @scale = min(side / map_width, largest_scale)
  @focus = Point { x: map_width / 2.0, y: map_width / 2.0 }
  @shows_whole_map = true
}

pub fn Camera.look_at(edit self, place: Point) {
  @shows_whole_map = false
  @focus = Point {
    x: within_map(place.x, (@width - 2.0 * slack) / @scale),
    y: within_map(place.y, (@height - 2.0 * slack) / @scale),
  }
}

// The map either covers this much of the frame, or is in the middle of it.
fn within_map(focus: F64, miles_in_frame: F64) -> F64 {
  half = miles_in_frame.clamp(0.0, map_width) / 2.0
  focus.clamp(half, map_width - half)
}

// A frame that gets wider zooms in if it has to, so that a large screen is filled with ground.
pub fn Camera.resize(edit self, width: F64, height: F64) {
  if width > @width { @scale = max(@scale, width / (0.75 * map_width)) }
  @width = max(width, 1.0)
  @height = max(height, 1.0)
  @scale = max(@scale, min(@width, @height) / map_width)
  if @shows_whole_map { @show_whole_map() } else { @keep_within_limits() }
}

// A new frame may have left the zoom too close, or the map too far to one side. Every gesture is
// held to those limits, so one that goes nowhere does just that.
fn Camera.keep_within_limits(edit self) { @follow(Motion { x: 0.0, y: 0.0 }) }

// Moves just enough to keep a place in the middle half of the frame, unless it shows them all.
pub fn Camera.keep_near_middle(edit self, place: Point) {
  if @shows_whole_map { return }
  (across, down) = (@width / @scale / 4.0, @height / @scale / 4.0)
  before = @focus
  wanted = Point {
    x: @focus.x.clamp(place.x - across, place.x + across),
    y: @focus.y.clamp(place.y - down, place.y + down),
  }

  // The map's edge may stop it short, but doesn't take back a move that got her clear of a panel.
  @look_at(wanted)
  @focus = Point {
    x: @focus.x.clamp(min(before.x, wanted.x), max(before.x, wanted.x)),
    y: @focus.y.clamp(min(before.y, wanted.y), max(before.y, wanted.y)),
  }
}

// Moves just enough to have all of her figure in the frame and clear of the panels, even if that
// pulls the map's edge further in. It returns false if there's no room for her.
pub fn Camera.uncover_figure(edit self, figure: Point, panels: [Area]) -> ignorable Bool {
  // Near its edge, she's taller than the margin of the whole map, which shrinks to stay whole.
  if @shows_whole_map {
    @show_whole_map()
    corners = [Point { x: 0.0, y: 0.0 }, Point { x: map_width, y: map_width }]
    @zoom_out_to_fit([], camera => {
      corners.map(corner => camera.to_frame(corner).grown(0.0)) + [camera.area_of_figure(figure)]
    })
  }

  @move_to_fit(panels, [@area_of_figure(figure)])
}

// Zooms out and moves just enough to show her and her route, clear of the panels. If it's too long
// for the least scale, this shows as much of the start of it as there's room for.
pub fn Camera.fit_route(edit self, route: [Spot], panels: [Area]) {
  figure = middle_of(route.first() else return)
  @shows_whole_map = false
  @scale = max(@scale, least_fitted_scale)
  for steps in reverse 0..route.size {
    spots = Set.of(route[..steps + 1])
    fits = @zoom_out_to_fit(panels, camera => {
      var areas: List<Area> = [camera.area_of_figure(figure)]
      for spot in spots { areas.push(camera.area_of_step(spot)) }
      areas
    })

    if fits { return }
  }
}

// A step's square mile holds its share of the line.
fn Camera.area_of_step(self, spot: Spot) -> Area {
  @pixel_of(spot).grown(@scale / 2.0 + route_margin)
}

fn Camera.area_of_figure(self, figure: Point) -> Area { figure_size.room_needed(@to_frame(figure)) }

// Returns false, and stays where it is, if no move gets all these things clear of the panels.
fn Camera.move_to_fit(edit self, panels: [Area], things: [Area]) -> ignorable Bool {
  frame = Area { left: 0.0, top: 0.0, right: @width, bottom: @height }
  shift = least_shift(things, frame, panels) else return false

  // Rounding leaves a tiny shift after each move, which would redraw the map for ever.
  if shift.length() > 0.01 {
    @focus = @focus.moved(-shift.dx / @scale, -shift.dy / @scale)
  }

  true
}

// Returns false if they don't fit even at the least scale, which it's then left at.
fn Camera.zoom_out_to_fit(
  edit self,
  panels: [Area],
  things_in: fn(Camera) -> List<Area>,
) -> ignorable Bool {
  while not @move_to_fit(panels, things_in(self)) {
    if @scale <= least_fitted_scale { return false }
    @scale = max(@scale * zoom_step, least_fitted_scale)
  }

  true
}
