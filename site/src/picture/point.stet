// A place on the map in miles, or in the frame in pixels.
import ../rules/spot { Spot }
import ./room { Area }

pub data Point { x: F64, y: F64 }

pub fn middle_of(spot: Spot) -> Point { Point { x: F64(spot.x) + 0.5, y: F64(spot.y) + 0.5 } }

pub fn Point.distance_to(self, other: Point) -> F64 { (other.x - @x).hypot(other.y - @y) }

pub fn Point.moved(self, dx: F64, dy: F64) -> Point { Point { x: @x + dx, y: @y + dy } }

pub fn Point.toward(self, other: Point, share: F64) -> Point {
  Point { x: @x + (other.x - @x) * share, y: @y + (other.y - @y) * share }
}

pub fn Point.grown(self, pixels: F64) -> Area {
  Area { left: @x - pixels, top: @y - pixels, right: @x + pixels, bottom: @y + pixels }
}
