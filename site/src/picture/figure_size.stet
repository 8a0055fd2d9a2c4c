// How large `marks.draw_explorer` draws her. It's in pixels, and is the same at any zoom.
import ./point { Point }
import ./room { Area }

// She fills a square that stands on her feet, and goes this far each way from its middle.
pub const reach = 13.0

// Her boots stick out below that square.
const boots = 2.0

// This is room for her outline, with a few pixels to spare.
const margin = 5.0

pub fn middle(feet: Point) -> Point { feet.moved(0.0, -reach) }

// What has to be clear for all of her to be seen.
pub fn room_needed(feet: Point) -> Area {
  feet.moved(0.0, boots / 2.0 - reach).grown(reach + boots / 2.0 + margin)
}
