import ./helpers { played }
import ./lanes { least_touches }

test "every garden pond is calmed by its way, and can't be calmed in fewer touches" {
  pond = lessons[each(0..lessons.size)].pond
  expect played(pond.start, pond.way).ripples.size == 0
  expect least_touches(pond.start) == pond.par()
}

test "the garden has fifteen ponds, with these pars" {
  expect lessons.map(it => it.pond.par()) == [1, 1, 2, 3, 3, 1, 3, 4, 5, 2, 3, 4, 5, 6, 7]
}

test "the ponds that introduce an idea have it from the start" {
  expect lessons[0].pond.start.ripples.values() == [1, 1, 1, 1]
  expect lessons[1].pond.start.ripples.values() == [-1, -1, -1, -1]
  expect lessons[4].pond.start.ripples.values().any(height => height.abs() == 2)
  expect lessons[5].pond.start.ripple_count() == 2
  expect lessons[9].pond.start.ripple_count() == 6
}
