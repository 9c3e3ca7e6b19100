// Where each ripple is drawn. A ripple is a quarter of a ring, so four on one square close it.
import ../basin { Basin, Course, Direction }
import ../lanes { is_lasting }
import ../water { Move, Water }
import ./point { Point, angle_of, center_of, mix, ramp }

pub const ring_radius = 0.36

// `tip` is the ripple's foremost point. `bulge` is 1 when it curves as a ring does, and passes
// through 0 as it bounces.
pub data Front {
  tip: Point,
  direction: Direction,
  height: Int,
  is_bound_for_reeds: Bool,
  bulge: F64 = 1.0,
  opacity: F64 = 1.0,
}

pub fn at_rest(water: Water) -> List<Front> {
  water.ripples.map((course, height) => resting(water.basin, course, height))
}

pub fn tip_of(course: Course) -> Point {
  center_of(course.square).moved(angle_of(course.direction), ring_radius)
}

fn resting(basin: Basin, course: Course, height: Int) -> Front {
  is_bound_for_reeds = not is_lasting(basin, course)
  Front { tip: tip_of(course), direction: course.direction, height, is_bound_for_reeds }
}

// The ripples partway through a move, as `progress` goes from 0 to 1. Those that a touch sends fade
// in, and those that it cancels fade out.
pub fn during(before: Water, move: Move, progress: F64) -> List<Front> {
  sent = if move is :touch(touch) { before.touched(touch) } else { before }
  var fronts = List<Front>()
  for course, height in sent.ripples {
    var front = traveling(before.basin, course, height, progress)
    if before.height(course) == 0 { front.opacity *= ramp(progress, 0.0, 0.3) }
    fronts.push(front)
  }

  for course, height in before.ripples {
    if sent.height(course) != 0 { continue }
    var front = traveling(before.basin, course, height, 0.1 * progress)
    front.opacity *= 1.0 - ramp(progress, 0.3, 1.0)
    fronts.push(front)
  }

  fronts
}

fn traveling(basin: Basin, course: Course, height: Int, progress: F64) -> Front {
  var front = resting(basin, course, height)
  var reach = ring_radius + progress
  match basin.onward(course) {
    none => front.opacity = 1.0 - ramp(progress, 0.1, 0.8)
    some(next) if next.square == course.square => {
      // The tip turns round at the edge of its square.
      reach = min(reach, 1.0 - reach)
      front.bulge = mix(1.0, -1.0, ramp(progress, 0.05, 0.5))
      if front.bulge < 0.0 {
        front = Front { ..front, direction: next.direction, bulge: -front.bulge }
      }
    }
    some(_) => {}
  }

  Front { ..front, tip: center_of(course.square).moved(angle_of(course.direction), reach) }
}
