// Where the sun and the names go in the frame.
import ../rules/spot { Spot }
import ./camera { Camera }
import ./point { Point }
import ./room { Area }

// The middle of the sun is this many pixels from the edge of the frame, and at least this many from
// a panel.
const sun_margin = 24.0
const sun_clearance = 16.0

// The middle of a name is this many pixels from its spot.
const name_drop = 24.0

// The sun goes round the edge of the frame, on the side that its light comes from. Where a panel
// would hide it, it keeps its bearing and comes nearer the middle.
pub fn pixel_of_sun(camera: Camera, bearing: F64, panels: [Area]) -> Point {
  (east, south) = (bearing.sin(), -bearing.cos())
  middle = Point { x: camera.width / 2.0, y: camera.height / 2.0 }
  var reach = 1.0 / max(east.abs() / middle.x, south.abs() / middle.y) - sun_margin
  loop {
    at = middle.moved(east * reach, south * reach)
    if reach <= 0.0 or not panels.any(panel => panel.overlaps(at.grown(sun_clearance))) {
      return at
    }

    reach -= 1.0
  }
}

// The middle of a name of this size. It's under its spot, but on the whole map, one that would
// leave the frame goes above it, or is moved in from the side.
pub fn pixel_of_name(camera: Camera, spot: Spot, width: F64, height: F64) -> Point {
  under = camera.pixel_of(spot).moved(0.0, name_drop)
  if not camera.shows_whole_map { return under }
  Point {
    x: max(min(under.x, camera.width - width / 2.0), width / 2.0),
    y: if under.y + height / 2.0 > camera.height { under.y - 2.0 * name_drop } else { under.y },
  }
}
