// Places in the picture. A square is one unit wide, and the grid's top left corner is at (0, 0).
import ../basin { Basin, Direction, Square }

pub data Point { x: F64 = 0.0, y: F64 = 0.0 }

pub fn center_of(square: Square) -> Point {
  Point { x: F64(square.x) + 0.5, y: F64(square.y) + 0.5 }
}

pub fn middle_of(basin: Basin) -> Point {
  Point { x: F64(basin.size) / 2.0, y: F64(basin.size) / 2.0 }
}

pub fn angle_of(direction: Direction) -> F64 { F64(direction.dy).atan2(F64(direction.dx)) }

pub fn Point.moved(self, angle: F64, distance: F64) -> Point {
  Point { x: @x + angle.cos() * distance, y: @y + angle.sin() * distance }
}

pub fn Point.toward(self, other: Point, share: F64) -> Point {
  Point { x: mix(@x, other.x, share), y: mix(@y, other.y, share) }
}

pub fn Point.distance_to(self, other: Point) -> F64 { length(other.x - @x, other.y - @y) }

pub fn Point.angle_to(self, other: Point) -> F64 { (other.y - @y).atan2(other.x - @x) }

pub fn length(x: F64, y: F64) -> F64 { (x * x + y * y).sqrt() }

pub fn mix(from: F64, to: F64, share: F64) -> F64 { from + (to - from) * share }

// Rises smoothly from 0 to 1 as `value` goes from `low` to `high`.
pub fn ramp(value: F64, low: F64, high: F64) -> F64 {
  share = ((value - low) / (high - low)).clamp(0.0, 1.0)
  share * share * (3.0 - 2.0 * share)
}
