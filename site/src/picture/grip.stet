// Taking hold of the route with a pointer.
import ../rules/reshaping { opening_wait, step_at }
import ../rules/spot { Move, Spot }
import ./camera { Camera }
import ./point { Point }

// How many pixels from a step a press can be, and still take it.
const mouse_reach = 12.0
const finger_reach = 16.0

// A drag that comes back to within this many pixels of its press is where it began.
const slack = 4.0

// `hour` is that of the step that's held, `origin` is its spot, and `pressed` is in miles.
pub data Grip { hour: Int, origin: Spot, pressed: Point }

// It takes the step nearest the pointer, then the nearest to the hour shown, then the later. She's
// still on a step while she waits there.
pub fn Grip.at(
  camera: Camera,
  pixel: Point,
  start: Spot,
  moves: [Move],
  hour_shown: Int,
  is_finger: Bool = false,
) -> Grip? {
  route = start.trail(moves)
  hours = List.filled_by(route.size, hour => hour)
  nearest = try hours[opening_wait(moves) + 1..].min_by(hour => {
    (camera.pixel_of(route[hour]).distance_to(pixel), (hour - hour_shown).abs(), -hour)
  })

  // Close up, the line between two steps is in reach too.
  reach = max(if is_finger { finger_reach } else { mouse_reach }, 0.75 * camera.scale)
  if camera.pixel_of(route[nearest]).distance_to(pixel) > reach { return none }
  Grip { hour: try step_at(moves, nearest), origin: route[nearest], pressed: camera.to_map(pixel) }
}

// Where the step goes, if a click at `pixel` would mean `meant`. Off the map, or where the drag
// began, it stays where it was, even if there's a landmark beside it.
pub fn Grip.target(self, camera: Camera, pixel: Point, meant: Spot?) -> Spot {
  is_in_frame = 0.0 <= pixel.x < camera.width and 0.0 <= pixel.y < camera.height
  is_back =
    camera.spot_under(pixel) == @origin or camera.to_frame(@pressed).distance_to(pixel) <= slack
  if is_back or not is_in_frame { @origin } else { meant else @origin }
}
