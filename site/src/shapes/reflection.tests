import ../garden { lessons }
import ../helpers { crest, played }

test "on still water the moon is one round piece, at any time" (seconds: u16) {
  moon = Reflection(Basin.rounded(7), 0.0, F64(seconds), [])
  [disc] = moon.pieces() else panic("the moon is in pieces")
  expect disc.all(at => at.distance_to(moon.center).is_near(moon.radius, 0.01))
}

type Percent = Int where 0 <= it <= 100

test "while any ripple is left the moon is in pieces" (
  seconds: u16,
  stirred: Percent,
  x: Percent,
  y: Percent,
  is_crest: Bool,
) {
  at = Point { x: 0.07 * F64(x), y: 0.07 * F64(y) }
  swell = Swell { at, height: if is_crest { 1.0 } else { -1.0 } }
  unrest = mix(least_unrest, 1.2, F64(stirred) / 100.0)
  expect Reflection(Basin.rounded(7), unrest, F64(seconds), [swell]).pieces().size >= 2
}

test "unrest falls with the number of ripples, and has a limit however many are added" {
  pond = lessons[2].pond
  expect unrest_of(pond.start, pond.start) == 1.0
  expect unrest_of(played(pond.start, pond.way[..3]), pond.start) == 0.625
  expect unrest_of(played(pond.start, pond.way), pond.start) == 0.0
  expect unrest_of(played(pond.start, List.filled(9, crest(2, 2))), pond.start) == 1.1875
}

test "the moon gathers when lasting ripples are traded for ones that the reeds will take" {
  pond = lessons[5].pond
  expect unrest_of(played(pond.start, pond.way[..4]), pond.start) == 0.4375
}
