// Where each ripple is drawn. A ripple is a quarter of a ring, so four on one square close it.
import ../basin { Course, Direction }
import ../water { Water }
import ./point { Point, angle_of, center_of }

pub const ring_radius = 0.36

// `tip` is the ripple's foremost point. `bulge` is 1 when it curves as a ring does, and passes
// through 0 as it bounces.
pub data Front {
  tip: Point,
  direction: Direction,
  height: Int,
  bulge: F64 = 1.0,
  opacity: F64 = 1.0,
}

pub fn at_rest(water: Water) -> List<Front> {
  water.ripples.map((course, height) => resting(course, height))
}

pub fn resting(course: Course, height: Int) -> Front {
  tip = center_of(course.square).moved(angle_of(course.direction), ring_radius)
  Front { tip, direction: course.direction, height }
}
