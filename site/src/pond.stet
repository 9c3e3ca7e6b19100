// A pond is a puzzle: some troubled water, and a way to calm it.
import ./basin { Basin }
import ./lanes { least_touches, touches_needed }
import ./water { Move, Touch, Water, touch_count }

// Other files can't make a Pond except by `build`, so every pond that's played keeps these claims.
pub type Pond { pub readonly start: Water, pub readonly way: List<Move> }
  claim not @start.is_still()
  claim outcome(@start, @way) is some(end) and end.is_still()
  // The way has only as many touches as any way must, so par can't be beaten.
  claim touch_count(@way) == touches_needed(@start)

// The water after these moves, or none if one of them touches something other than water.
pub fn outcome(start: Water, moves: [Move]) -> Water? {
  var water = start
  for move in moves {
    if not water.allows(move) { return none }
    water = water.after(move)
  }

  water
}

// Builds the pond that these moves calm, and then plays them forward to be sure. It's none if they
// touch dry ground, leave nothing to calm, or have more touches than are known to be needed.
pub fn Pond.build(basin: Basin, moves: [Move]) -> Pond? {
  (start, way) = try draft(basin, moves)
  end = try outcome(start, way)
  if start.is_still() or not end.is_still() { return none }
  if touch_count(way) != least_touches(start) { return none }
  Pond { start, way }
}

// Finds a pond's start by undoing the moves from still water, and its way by playing them from
// there.
fn draft(basin: Basin, moves: [Move]) -> (Water, List<Move>)? {
  var start = Water.still(basin)
  for move in reverse moves {
    if not start.allows(move) { return none }
    start = start.retraced()
    if move is :touch(touch) {
      start = start.touched(Touch { ..touch, wave: touch.wave.opposite() })
    }
  }

  way = moves + waits_to_drain(try outcome(start, moves))
  (start, way)
}

// The last touches may leave ripples on their way to the reeds. The longest such trip is across the
// pond and back.
fn waits_to_drain(take water: Water) -> List<Move> {
  var waits = List<Move>()
  for _ in 0..2 * water.basin.size {
    if water.is_still() { break }
    water = water.advanced()
    waits.push(:wait)
  }

  waits
}

// The fewest touches that will still the pond.
pub fn Pond.par(self) -> Int { touch_count(@way) }
