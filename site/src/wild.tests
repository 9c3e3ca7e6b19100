import ./helpers { basin_of, crest, played, trough }
import ./lanes { least_touches }

test "every seed grows a pond that follows its recipe and can be calmed" (depth: Depth, seed: u32) {
  pond = grow(depth.recipe, seed)
  basin = pond.start.basin
  expect basin.size == depth.recipe.size and pond.par() == depth.recipe.touches
  expect basin.squares_of(:stone).size == depth.recipe.stones
  expect basin.squares_of(:reeds).size == depth.recipe.reeds
  expect least_touches(pond.start) == pond.par()
  expect played(pond.start, pond.way).ripples.size == 0
}

test "a seed always grows the same pond, and another seed grows another" {
  expect grow(Depth.deep.recipe, 7) == grow(Depth.deep.recipe, 7)
  expect grow(Depth.deep.recipe, 7) != grow(Depth.deep.recipe, 8)
}

test "two touches are tangled when the first sends out a ripple that the second needs" {
  basin = basin_of(". . .\n. . .\n. . .")
  tangled = Pond.build(basin, [crest(0, 1), trough(1, 1)]) else panic("no pond")
  apart = Pond.build(basin, [crest(0, 0), trough(1, 1)]) else panic("no pond")
  expect tangle_count(tangled) == 1 and tangled.start.ripple_count() == 6
  expect tangle_count(apart) == 0 and apart.start.ripple_count() == 8
}
