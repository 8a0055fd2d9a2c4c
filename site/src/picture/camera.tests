import ../rules/spot { Move }

pub const centered = Camera {
  focus: Point { x: 48.0, y: 48.0 },
  scale: 10.0,
  width: 400.0,
  height: 192.0,
}

test "zooming keeps the same spot under the pointer" {
  var camera = centered
  expect camera.spot_under(Point { x: 305.0, y: 51.0 }) == Spot { x: 58, y: 43 }
  camera.follow(Motion { x: 305.0, y: 51.0, scale: 2.0 })
  expect camera.scale == 20.0
    and camera.pixel_of(Spot { x: 58, y: 43 }) == Point { x: 305.0, y: 51.0 }
}

test "the map can't be dragged or zoomed out of the frame" {
  var camera = centered
  camera.follow(Motion { x: 0.0, y: 0.0, dx: 9000.0, dy: -9000.0 })
  expect camera.to_frame(Point { x: 0.0, y: 96.0 }) == Point { x: 110.0, y: 96.0 }
  camera.follow(Motion { x: 0.0, y: 0.0, scale: 0.0 })
  camera.look_at(centered.focus)
  expect camera.scale == 2.0
    and camera.spot_under(Point { x: 105.0, y: 1.0 }) == Spot { x: 0, y: 0 }
  expect camera.spot_under(Point { x: 103.0, y: 96.0 }) is none
}

test "a wide frame is filled with ground" {
  var camera = centered
  camera.resize(1800.0, 900.0)
  expect camera.scale == 25.0
}

type Pixels = Int where 1 <= it <= 8000

test "the whole map is shown in any frame, from any spot" (
  from: Spot,
  width: Pixels,
  height: Pixels,
) {
  var camera = Camera { focus: middle_of(from) }
  camera.resize(F64(width), F64(height))
  camera.show_whole_map()

  // It's centered, and as large as the frame, its margin and the closest zoom allow.
  middle = Point { x: F64(width) / 2.0, y: F64(height) / 2.0 }
  half = F64((min(width, height) - 16).clamp(1, 3840)) / 2.0
  expect camera.to_frame(Point { x: 0.0, y: 0.0 }).distance_to(middle.moved(-half, -half)) < 0.001
  expect camera.to_frame(Point { x: 96.0, y: 96.0 }).distance_to(middle.moved(half, half)) < 0.001
}

test "the whole map stays whole as the frame changes and as she walks, until it's moved" (
  width: Pixels,
  height: Pixels,
  her: Spot,
) {
  var camera = centered, fresh = Camera { ..centered, width: F64(width), height: F64(height) }
  camera.show_whole_map()
  camera.resize(F64(width), F64(height))
  camera.keep_near_middle(middle_of(her))
  fresh.show_whole_map()
  expect camera == fresh

  camera.follow(Motion { x: 0.0, y: 0.0, scale: 0.5 })
  expect not camera.shows_whole_map and camera.scale == fresh.scale
}

// There's room for the whole map at 2 pixels a mile.
type Wide = Int where 230 <= it <= 3000
type Tall = Int where 360 <= it <= 3000

test "any route can be brought into view, clear of the panels and no closer than before" (
  route: List<Spot>,
  width: Wide,
  height: Tall,
) {
  var camera = Camera { ..centered, width: F64(width), height: F64(height) }
  panels = [Area { left: 12.0, top: 12.0, right: 228.0, bottom: 128.0 }]
  camera.fit_route(route, panels)
  expect camera.scale <= centered.scale
  for spot in route { expect is_in_sight(camera, spot, 10.0, 10.0, 10.0, panels) }
}

test "a route that's in view already leaves the camera alone" {
  var camera = centered
  camera.fit_route([Spot { x: 40, y: 44 }, Spot { x: 60, y: 50 }], [])
  expect camera == centered
}

type Scale = Int where 2 <= it <= 40
type Across = Int where 333 <= it <= 2000
type Down = Int where 256 <= it <= 1400

// They're as large as they get: the suit, the tools on a touch screen, and the chart's key.
fn panels_of(camera: Camera) -> List<Area> {
  (width, height) = (camera.width, camera.height)
  [
    Area { left: 12.0, top: 12.0, right: min(276.0, width - 132.0), bottom: 97.0 },
    Area { left: width - 121.0, top: 12.0, right: width - 12.0, bottom: 129.0 },
    Area {
      left: max(12.0, width - 430.0),
      top: height - 64.0,
      right: width - 12.0,
      bottom: height - 12.0,
    },
  ]
}

// Whether all that's within these pixels of a spot is in the frame and off the panels.
fn is_in_sight(
  camera: Camera,
  spot: Spot,
  aside: F64,
  above: F64,
  below: F64,
  panels: [Area],
) -> Bool {
  at = camera.pixel_of(spot)
  (left, top, right, bottom) = (at.x - aside, at.y - above, at.x + aside, at.y + below)
  min(left, top) >= 0.0
    and right <= camera.width
    and bottom <= camera.height
    and panels.all(
      it => right <= it.left or left >= it.right or bottom <= it.top or top >= it.bottom
    )
}

fn shows_her(camera: Camera, spot: Spot, panels: [Area]) -> Bool {
  is_in_sight(camera, spot, 15.0, 28.0, 4.0, panels)
}

test "wherever she is, and wherever the map was, she can be shown without a zoom, and then it rests" (
  her: Spot,
  from: Spot,
  scale: Scale,
  width: Across,
  height: Down,
) {
  var camera = Camera {
    focus: middle_of(from),
    scale: F64(scale),
    width: F64(width),
    height: F64(height),
  }

  expect camera.uncover_figure(middle_of(her), panels_of(camera))
  expect shows_her(camera, her, panels_of(camera)) and camera.scale == F64(scale)

  before = copy camera
  camera.uncover_figure(middle_of(her), panels_of(camera))
  expect camera == before
}

test "the whole map stays whole with all of her on it, even at its edge" (
  her: Spot,
  width: Across,
  height: Down,
) {
  var camera = Camera { ..centered, width: F64(width), height: F64(height) }
  camera.show_whole_map()
  before = copy camera
  camera.uncover_figure(middle_of(her), [])
  expect shows_her(camera, her, [])
    and camera.shows_whole_map
    and camera.scale > 0.88 * before.scale

  (first, last) =
    (camera.to_frame(Point { x: 0.0, y: 0.0 }), camera.to_frame(Point { x: 96.0, y: 96.0 }))
  expect min(first.x, first.y) > -0.1
    and last.x < camera.width + 0.1
    and last.y < camera.height + 0.1
  if 10 < min(her.x, her.y) and max(her.x, her.y) < 90 { expect camera == before }
}

test "as she walks along an edge and round a corner, the map never jumps" {
  var camera = Camera { focus: Point { x: 0.5, y: 20.5 }, width: 360.0, height: 384.0 }
  camera.look_at(camera.focus)
  for tenths in -200..200 {
    figure = Point { x: 0.5 + F64(max(tenths, 0)) / 10.0, y: 0.5 + F64(max(-tenths, 0)) / 10.0 }
    before = camera.focus
    camera.keep_near_middle(figure)
    camera.uncover_figure(figure, panels_of(camera))
    expect camera.focus.distance_to(before) < 0.2
  }
}

type Length = Int where 1 <= it <= 60
type Legs = List<(Move, Length)> where it.size <= 4

// Whether any placing on a coarse grid has the route, and her at its start, well clear.
fn has_room(camera: Camera, route: [Spot], panels: [Area]) -> Bool {
  (start, spare) = (middle_of(route[0]), 10.5 + camera.scale / 2.0)
  for i in 0..30 * 30 {
    (across, down) = (F64(i % 30) / 29.0 - 0.5, F64(i / 30) / 29.0 - 0.5)
    focus = start.moved(across * camera.width / camera.scale, down * camera.height / camera.scale)
    placed = Camera { ..camera, focus }
    if is_in_sight(placed, route[0], 20.0, 32.0, 8.0, panels)
        and route.all(spot => is_in_sight(placed, spot, spare, spare, spare, panels)) {
      return true
    }
  }

  false
}

test "a route is shown as large as there's room for, or else its start is, at 2 pixels a mile" (
  start: Spot,
  legs: Legs,
  scale: Scale,
  width: Across,
  height: Down,
  is_small: Bool,
) {
  route = start.trail(legs.flat_map(((move, length)) => List.filled(length, move)))
  var camera = Camera { ..centered, scale: F64(scale), width: 360.0, height: 256.0 }
  if not is_small {
    camera = Camera { ..camera, width: F64(width), height: F64(height) }
  }

  panels = panels_of(camera)
  camera.fit_route(route, panels)
  expect 2.0 <= camera.scale <= F64(scale) and shows_her(camera, start, panels)

  if camera.scale < F64(scale) {
    closer = Camera { ..camera, scale: min(camera.scale * 1.03, F64(scale)) }
    expect not has_room(closer, route, panels)
  }

  if route.find_where(spot => not is_in_sight(camera, spot, 6.0, 6.0, 6.0, panels))
      is some(hidden) {
    expect camera.scale == 2.0 and not has_room(camera, route[..hidden + 1], panels)
  }
}
