// The shape of the moon's reflection. Cracks run across it, and heal one by one as the water calms.
import ../basin { Basin }
import ../lanes { is_lasting }
import ../water { Water }
import ./contour { Outline, sample }
import ./point { Point, length, middle_of, mix, ramp }

// Even one ripple leaves the moon plainly broken.
pub const least_unrest = 0.25

// These are measured in radii of the moon.
const reach = 2.2
const band_height = 0.36
const shard_width = 1.15

// How troubled the reflection is, from 0 for still water to 1 for the water that a pond starts
// with. Careless touches can push it a little higher.
pub fn unrest_of(water: Water, start: Water) -> F64 {
  claim (result == 0.0) == water.is_still()
  claim water.is_still() or least_unrest <= result <= 1.2

  if water.is_still() { return 0.0 }
  percent = (100 * trouble_in(water) / max(trouble_in(start), 1)).clamp(0, 125)
  least_unrest + (1.0 - least_unrest) * F64(percent) / 100.0
}

// A ripple that's bound for the reeds counts for little, so that the moon answers a good touch at
// once.
fn trouble_in(water: Water) -> Int {
  water.ripples
    .map((course, height) => height.abs() * (if is_lasting(water.basin, course) { 4 } else { 1 }))
    .sum()
}

// A ripple pushes aside the piece of the moon that it's under.
pub data Swell { at: Point, height: F64 }

pub data Reflection { center: Point, radius: F64, unrest: F64, time: F64, swells: List<Swell> }

pub fn Reflection.new(
  basin: Basin,
  unrest: F64,
  time: F64,
  take swells: List<Swell>,
) -> Reflection {
  Reflection { center: middle_of(basin), radius: 0.235 * F64(basin.size), unrest, time, swells }
}

pub fn Reflection.pieces(self) -> List<Outline> {
  spread = mix(1.1, reach, min(@unrest, 1.0))
  sample(@center, spread * @radius, 112, at => @brightness(at)).outlines(0.0)
}

// The rings of light round the moon, from the widest to the narrowest.
pub fn Reflection.halos(self) -> List<List<Outline>> {
  glow = sample(@center, 3.0 * @radius, 48, at => {
    (x, y) = @warped(at)
    -length(x / (1.0 + 0.25 * @unrest), y)
  })

  [-2.25, -1.85, -1.5, -1.22].map(level => glow.outlines(level))
}

// Which part of the moon the water shows at a point, in radii from the moon's center.
fn Reflection.warped(self, at: Point) -> (F64, F64) {
  x = (at.x - @center.x) / @radius
  y = (at.y - @center.y) / @radius
  sway = 0.2 * (4.1 * y + 1.3 * x + 0.5 * @time).sin()
  heave = 0.12 * (2.6 * x + 1.7 * y - 0.4 * @time).sin()
    + 0.055 * (5.3 * x - 2.9 * y + 0.63 * @time).sin()
  (x + @unrest * sway, y + @unrest * heave)
}

// This is positive inside a piece of the moon, and is roughly the distance to that piece's edge.
fn Reflection.brightness(self, at: Point) -> F64 {
  (x, warped_y) = @warped(at)
  y = warped_y + @lift(at)

  // Each band of the moon slides sideways by itself.
  band = (y / band_height).floor()
  slide = @unrest * @unrest * 0.6 * (2.4 * band + 0.9 + 0.3 * (0.3 * @time + band).sin()).sin()
  disc = 1.0 - length((x - slide) / (1.0 + 0.35 * @unrest), y / (1.0 + 0.4 * @unrest))
  if disc < -0.1 { return disc }

  across = @clearance(y, band_height, 0.0)
  down = @clearance(x - slide + 0.9 * y + 0.47 * band, shard_width, 0.3)
  rounding = 0.3 * @unrest
  soft_min(soft_min(0.5 * disc, 0.6 * down, rounding), across, 0.6 * rounding)
}

// How far a position is from the nearest of some evenly spaced cracks. Each heals at an unrest of
// its own, which is at least `first_healed`, and the one through the middle heals last.
fn Reflection.clearance(self, position: F64, spacing: F64, first_healed: F64) -> F64 {
  crack = (position / spacing).round()
  healed_at = first_healed + 0.45 * (0.618 * crack).floor_mod(1.0)
  openness = ramp(@unrest, healed_at, healed_at + least_unrest)
  (position - crack * spacing).abs() + mix(0.15, -0.035, openness)
}

fn Reflection.lift(self, at: Point) -> F64 {
  var lift = 0.0
  for swell in @swells {
    (dx, dy) = (at.x - swell.at.x, at.y - swell.at.y)
    nearness = 1.0 - (dx * dx + dy * dy) / 0.6
    if nearness > 0.0 { lift += 0.09 * swell.height * nearness * nearness }
  }

  lift.clamp(-0.15, 0.15)
}

// The lesser of two values, with the corner between them rounded off.
fn soft_min(a: F64, b: F64, rounding: F64) -> F64 {
  overlap = rounding - (a - b).abs()
  if overlap > 0.0 { min(a, b) - overlap * overlap / (4.0 * rounding) } else { min(a, b) }
}
