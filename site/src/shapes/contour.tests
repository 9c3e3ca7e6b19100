const center = Point { x: 3.0, y: -1.0 }

test "a cone's outline is a circle, whose points are in order" {
  [circle] = sample(center, 2.0, 41, at => 1.5 - at.distance_to(center)).outlines(0.5)
    else panic("there isn't one outline")
  expect circle.all(at => at.distance_to(center).is_near(1.0, 0.01))
  for i, at in circle { expect at.distance_to(circle[(i + 1) % circle.size]) < 0.15 }
}

test "a ring has an outer and an inner outline" {
  ring = sample(center, 2.0, 41, at => 0.3 - (at.distance_to(center) - 1.0).abs())
  expect ring.outlines(0.0).size == 2
}

test "a function that's low everywhere has no outline, and one that's high everywhere has one" {
  expect sample(center, 1.0, 9, _ => -1.0).outlines(0.0).is_empty()
  expect sample(center, 1.0, 9, _ => 1.0).outlines(0.0).size == 1
}
