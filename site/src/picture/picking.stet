// Which spot a click or a tap means.
import ../rules/spot { Spot }
import ./camera { Camera }
import ./point { Point }

// Something that's drawn for a spot, with its middle this many pixels to the east and south of it.
// A click that's within `reach` pixels of that middle means the spot.
pub data Mark { spot: Spot, east: F64 = 0.0, south: F64 = 0.0, reach: F64 = 12.0 }

// It's beside its spot, so that she doesn't hide it, and it reaches to the tips of its legs.
pub fn lander_picture(spot: Spot) -> Mark { Mark { spot, east: -25.0, south: -2.0, reach: 15.5 } }

pub fn Mark.pixel(self, camera: Camera) -> Point { camera.pixel_of(@spot).moved(@east, @south) }

pub fn spot_meant_by(camera: Camera, pixel: Point, marks: [Mark]) -> Spot? {
  in_reach = marks.filter(mark => mark.pixel(camera).distance_to(pixel) < mark.reach)
  nearest = in_reach.min_by(mark => mark.pixel(camera).distance_to(pixel))
  if nearest is some(mark) { mark.spot } else { camera.spot_under(pixel) }
}
