import ./helpers { Whim, allowed_moves, basin_of, course, crest, mixed_basin, played, trough }

fn open_water() -> Water { Water.still(basin_of(". . .\n. . .\n. . .")) }

test "a touch sends a ripple in each of four directions" {
  water = open_water().after(trough(1, 1))
  expect water.ripple_count() == 4
  expect water.height(course(1, 0, :north)) == -1 and water.height(course(2, 1, :east)) == -1
  expect water.height(course(1, 2, :south)) == -1 and water.height(course(0, 1, :west)) == -1
}

test "ripples that come back together are canceled by the opposite touch, and doubled by the same" {
  ring = played(open_water(), [crest(1, 1), :wait, :wait])
  expect ring.after(trough(1, 1)).is_still()
  expect ring.after(crest(1, 1)).ripples.values() == [2, 2, 2, 2]
  expect ring.after(crest(1, 1)).ripple_count() == 8
}

test "a crest and a trough that meet head on pass through each other" {
  meeting = played(open_water(), [crest(0, 0), trough(1, 0)])
  expect meeting.height(course(0, 0, :west)) == -1 and meeting.height(course(1, 0, :east)) == 1
  expect meeting.after(:wait).ripple_count() == meeting.ripple_count()
}

test "reeds still the water without a touch" {
  water = Water.still(basin_of("# | #\n| . |\n# O #")).after(crest(1, 1))
  expect water.ripples.keys() == [course(1, 1, :north)]
  expect water.after(:wait).is_still()
}

test "only water can be touched" {
  water = Water.still(mixed_basin())
  expect water.allows(crest(1, 1)) and water.allows(:wait)
  expect not water.allows(each(crest(0, 0), crest(2, 1), trough(3, 2), trough(4, 0), crest(-1, 1)))
}

// The model follows each unit of a ripple by itself, and never merges two.
data Drop { x: Int, y: Int, dx: Int, dy: Int, height: Int }

fn drop_after_beat(drop: Drop) -> Drop? {
  rows = ["######", "##...#", "#..#.#", "#...|#", "#....#", "######"]
  match rows[drop.y + drop.dy + 1][drop.x + drop.dx + 1] {
    '|' => none
    '#' => Drop { ..drop, dx: -drop.dx, dy: -drop.dy }
    else => Drop { ..drop, x: drop.x + drop.dx, y: drop.y + drop.dy }
  }
}

fn drops_after(moves: [Move]) -> List<Drop> {
  var drops = List<Drop>()
  for move in moves {
    if move is :touch(touch) {
      height = if touch.wave == :crest { 1 } else { -1 }
      for (dx, dy) in [(0, 1), (0, -1), (1, 0), (-1, 0)] {
        drops.push(Drop { x: touch.square.x, y: touch.square.y, dx, dy, height })
      }
    }

    drops = drops.filter_map(drop_after_beat)
  }

  drops
}

test "the water is the sum of ripples that never notice each other" (whims: List<Whim>) {
  moves = allowed_moves(whims)
  water = played(Water.still(mixed_basin()), moves)
  drops = drops_after(moves)
  for square in mixed_basin().squares_of(:water) {
    for direction in Direction.all {
      here = (square.x, square.y, direction.dx, direction.dy)
      expected = drops.filter(it => (it.x, it.y, it.dx, it.dy) == here).sum(it => it.height)
      expect water.height(Course { square, direction }) == expected
    }
  }
}
