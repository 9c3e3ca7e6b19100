// The pond's natural outline, which follows the hidden grid without giving it away.
import math { tau }
import random { Rng }
import ../basin { Basin }
import ./contour { Outline, sample }
import ./point { Point, center_of, middle_of, mix }

// Each wet square is a mound, and the shoreline is a contour of their sum.
pub fn shoreline(basin: Basin) -> Outline {
  wet = (basin.squares_of(:water) + basin.squares_of(:stone) + basin.squares_of(:reeds)).map(
    center_of
  )
  wetness = sample(middle_of(basin), F64(basin.size) / 2.0 + 1.0, 120, at => {
    var total = 0.14 * (1.7 * at.x + 0.8 * at.y).sin() * (1.3 * at.y - 0.6 * at.x).cos()
    for center in wet {
      total += max(1.0 - at.distance_to(center).powi(2) / 1.7, 0.0).powi(2)
    }

    total
  })

  wetness.outlines(0.72).max_by(outline => outline.size) else []
}

// A place on the shoreline, and the angle that leads inland from it.
pub data Spot { at: Point, inland: F64 }

// Spots that are `spacing` apart, all the way round.
pub fn spots_along(shore: [Point], spacing: F64) -> List<Spot> {
  var spots = List<Spot>(), walked = spacing
  for i, at in shore {
    next = shore[(i + 1) % shore.size]
    if walked >= spacing {
      spots.push(Spot { at, inland: at.angle_to(next) + tau / 4.0 })
      walked -= spacing
    }

    walked += at.distance_to(next)
  }

  spots
}

// A rough circle round the origin, as for a stone.
pub fn lump(radius: F64, corners: Int, edit rng: Rng) -> Outline {
  turn = tau * rng.float()
  List.filled_by(corners, i => {
    Point {}.moved(turn + tau * F64(i) / F64(corners), radius * mix(0.86, 1.14, rng.float()))
  })
}
