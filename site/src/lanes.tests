import ./helpers { Whim, allowed_moves, basin_of, course, crest, mixed_basin, played, trough }
import ./basin { Ground }
import ./water { Touch, Wave }

test "a ripple lasts unless reeds end its lane, ahead of it or behind it" {
  expect not is_lasting(mixed_basin(), course(0, 2, each(Direction.east, Direction.west)))
  expect not is_lasting(mixed_basin(), course(3, 0, :north))
  expect is_lasting(mixed_basin(), course(0, 2, :north))
  expect is_lasting(mixed_basin(), course(3, 1, :east))
}

test "touches that share no lane each need a touch of their own" {
  still = Water.still(basin_of(". . .\n. . .\n. . ."))
  expect least_touches(still) == 0
  expect least_touches(played(still, [crest(0, 0)])) == 1
  expect least_touches(played(still, [crest(0, 0), trough(1, 1), :wait, crest(2, 2)])) == 3
}

// Still water needs none, so these two facts are what make the bound a true one.
test "a wait never lowers the bound, and a touch lowers it by one at most" (whims: List<Whim>) {
  water = played(Water.still(mixed_basin()), allowed_moves(whims))
  before = least_touches(water)
  expect least_touches(water.after(:wait)) == before
  for square in mixed_basin().squares_of(:water) {
    for move in [crest(square.x, square.y), trough(square.x, square.y)] {
      expect least_touches(water.after(move)) >= before - 1
    }
  }
}

test "the bound is 0 exactly when waiting stills the water" (whims: List<Whim>) {
  water = played(Water.still(mixed_basin()), allowed_moves(whims))
  expect (least_touches(water) == 0) == played(water, List.filled(8, Move.wait)).is_still()
}

type Width = Int where 3 <= it <= 7

// A basin of any layout, and some touches to stir it. Their places wrap round to fit it.
data Puddle { width: Width, patches: List<(u8, u8, Ground)>, touches: List<(u8, u8, Wave)> }

fn Puddle.square(self, x: u8, y: u8) -> Square { Square { x: Int(x) % @width, y: Int(y) % @width } }

fn Puddle.water(self) -> Water {
  var basin = Basin.rounded(@width)
  for (x, y, ground) in @patches { basin.place(ground, @square(x, y)) }
  var water = Water.still(basin)
  for (x, y, wave) in @touches {
    move = Move.touch(Touch { square: @square(x, y), wave })
    water = water.after(if water.allows(move) { move } else { :wait })
  }

  water
}

test "in any basin, a wait keeps the bound, and a touch changes it by one at most" (
  puddle: Puddle,
) {
  water = puddle.water()
  before = least_touches(water)
  expect least_touches(water.after(:wait)) == before
  for square in water.basin.squares_of(:water) {
    for wave in Wave.all {
      expect (least_touches(water.after(:touch(Touch { square, wave }))) - before).abs() <= 1
    }
  }
}

test "in any basin, the ripples that last are the ones that waiting leaves" (puddle: Puddle) {
  water = puddle.water()
  end = played(water, List.filled(2 * puddle.width, Move.wait))
  expect end.ripples.size == water.ripples.count((course, _) => is_lasting(water.basin, course))
  expect (least_touches(water) == 0) == end.is_still()
}

test "a ripple that's going away from the reeds needs no touch, but has to bounce first" {
  // Only the ripple going east outlives the touch's beat.
  basin = basin_of("# | # #\n| . . .\n# | # #\n# # # #")
  water = Water.still(basin).after(crest(1, 1))
  expect least_touches(water) == 0 and water.ripple_count() == 1
  expect not played(water, List.filled(4, Move.wait)).is_still()
  expect played(water, List.filled(5, Move.wait)).is_still()
}
