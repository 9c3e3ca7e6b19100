import ../garden { lessons }

// A line that runs east from a point inside an outline crosses it an odd number of times.
fn encloses(outline: [Point], at: Point) -> Bool {
  var is_inside = false
  for i, from in outline {
    to = outline[(i + 1) % outline.size]
    if (from.y > at.y) != (to.y > at.y) and from.x > at.x { is_inside = not is_inside }
  }

  is_inside
}

test "the shore has all the water inside it, and all the bank outside" {
  basin = lessons[each(0..lessons.size)].pond.start.basin
  shore = shoreline(basin)
  expect basin.squares_of(:water).all(square => encloses(shore, center_of(square)))
  expect not basin.squares_of(:bank).any(square => encloses(shore, center_of(square)))
}

test "inland leads out of the water" {
  shore = shoreline(Basin.rounded(6))
  spots = spots_along(shore, 0.5)
  expect spots.size > 30 and not spots.any(spot => encloses(shore, spot.at.moved(spot.inland, 0.2)))
}
