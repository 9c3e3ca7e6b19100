import ./helpers { Whim, allowed_moves, basin_of, course, crest, mixed_basin, played, trough }

test "a pond starts with the ripples that its touches will cancel" {
  pond = Pond.build(basin_of(". . .\n. . .\n. . ."), [:wait, trough(1, 1)]) else panic("no pond")
  expect pond.par() == 1 and pond.way == [:wait, trough(1, 1)]
  expect pond.start.ripple_count() == 4
  expect pond.start.height(course(0, 1, :east)) == 1 and pond.start.height(course(2, 1, :west)) == 1
  expect pond.start.height(course(1, 0, :south)) == 1
  expect pond.start.height(course(1, 2, :north)) == 1
}

test "a pond's way goes on until the reeds have taken the last ripple" {
  pond = Pond.build(basin_of(". . |\n. . .\n. . ."), [:wait, crest(1, 0)]) else panic("no pond")
  expect pond.way == [:wait, crest(1, 0), :wait, :wait, :wait]
}

test "there's no pond without ripples, or with a touch on dry ground" {
  expect Pond.build(mixed_basin(), []) is none
  expect Pond.build(mixed_basin(), [:wait, :wait]) is none
  expect Pond.build(mixed_basin(), [crest(1, 1), crest(2, 1)]) is none
}

test "there's no pond whose par could be beaten" {
  // The ring closes again after three beats, when the second touch undoes the first.
  basin = basin_of(". . .\n. . .\n. . .")
  wasteful = [crest(1, 1), :wait, :wait, trough(1, 1), crest(0, 0)]
  expect draft(basin, wasteful) is some((start, way)) and played(start, way).is_still()
  expect Pond.build(basin, wasteful) is none
  expect Pond.build(basin, [:wait, :wait, :wait, :wait, crest(0, 0)])?.par() == 1
}

test "any touches calm their draft, which is a pond unless some of them may be needless" (
  whims: List<Whim>,
) {
  moves = allowed_moves(whims)
  (start, way) = draft(mixed_basin(), moves) else panic("these moves only touch water")
  built = Pond.build(mixed_basin(), moves)
  if start.is_still() {
    expect built is none
    expect played(Water.still(mixed_basin()), moves + List.filled(8, Move.wait)).is_still()
    return
  }

  expect way[..moves.size] == moves and touch_count(way) == touch_count(moves)
  expect played(start, way).ripples.size == 0
  expect (built is none) == (least_touches(start) < touch_count(moves))
  if built is some(pond) {
    expect pond.start == start and pond.way == way and pond.par() == touch_count(moves)
  }
}
