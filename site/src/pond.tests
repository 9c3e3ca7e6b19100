import ./helpers { Whim, allowed_moves, basin_of, course, crest, mixed_basin, played, trough }

test "a pond starts with the ripples that its touches will cancel" {
  pond = Pond.build(basin_of(". . .\n. . .\n. . ."), [:wait, trough(1, 1)]) else panic("no pond")
  expect pond.par() == 1 and pond.way == [:wait, trough(1, 1)]
  expect pond.start.ripple_count() == 4
  expect pond.start.height(course(0, 1, :east)) == 1 and pond.start.height(course(2, 1, :west)) == 1
  expect pond.start.height(course(1, 0, :south)) == 1
  expect pond.start.height(course(1, 2, :north)) == 1
}

test "a pond's way goes on until the reeds have taken the last ripple" {
  pond = Pond.build(basin_of(". . |\n. . .\n. . ."), [:wait, crest(1, 0)]) else panic("no pond")
  expect pond.way == [:wait, crest(1, 0), :wait, :wait, :wait]
}

test "there's no pond without ripples, or with a touch on dry ground" {
  expect Pond.build(mixed_basin(), []) is none
  expect Pond.build(mixed_basin(), [:wait, :wait]) is none
  expect Pond.build(mixed_basin(), [crest(1, 1), crest(2, 1)]) is none
}

test "any touches make a pond that they calm, unless they would cancel each other" (
  whims: List<Whim>,
) {
  moves = allowed_moves(whims)
  if Pond.build(mixed_basin(), moves) is some(pond) {
    expect pond.way[..moves.size] == moves and pond.par() == touch_count(moves)
    expect played(pond.start, pond.way).ripples.size == 0
  } else {
    expect played(Water.still(mixed_basin()), moves + List.filled(8, Move.wait)).is_still()
  }
}
