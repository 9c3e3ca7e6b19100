import ./helpers { Whim, allowed_moves, basin_of, course, crest, mixed_basin, played, trough }
import ./water { Move }

test "a ripple lasts unless reeds end its lane, ahead of it or behind it" {
  expect not is_lasting(mixed_basin(), course(0, 2, each(Direction.east, Direction.west)))
  expect not is_lasting(mixed_basin(), course(3, 0, :north))
  expect is_lasting(mixed_basin(), course(0, 2, :north))
  expect is_lasting(mixed_basin(), course(3, 1, :east))
}

test "touches that share no lane each need a touch of their own" {
  still = Water.still(basin_of(". . .\n. . .\n. . ."))
  expect least_touches(still) == 0
  expect least_touches(played(still, [crest(0, 0)])) == 1
  expect least_touches(played(still, [crest(0, 0), trough(1, 1), :wait, crest(2, 2)])) == 3
}

// Still water needs none, so these two facts are what make the estimate a true lower bound.
test "a wait never lowers the estimate, and a touch lowers it by one at most" (whims: List<Whim>) {
  water = played(Water.still(mixed_basin()), allowed_moves(whims))
  before = least_touches(water)
  expect least_touches(water.after(:wait)) == before
  for square in mixed_basin().squares_of(:water) {
    for move in [crest(square.x, square.y), trough(square.x, square.y)] {
      expect least_touches(water.after(move)) >= before - 1
    }
  }
}

test "the estimate is 0 exactly when waiting stills the water" (whims: List<Whim>) {
  water = played(Water.still(mixed_basin()), allowed_moves(whims))
  expect (least_touches(water) == 0) == played(water, List.filled(8, Move.wait)).is_still()
}
