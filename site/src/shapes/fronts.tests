import ../garden { lessons }
import ../helpers { Whim, allowed_moves, course, mixed_basin }

fn looks_the_same(fronts: [Front], expected: [Front]) -> Bool {
  visible = fronts.filter(front => front.opacity > 0.0)
  visible.size == expected.size and expected.all(wanted => {
    visible.any(front => {
      front.tip.distance_to(wanted.tip) < 0.001 and Front { ..front, tip: wanted.tip } == wanted
    })
  })
}

test "a ripple at rest is drawn on the side of its square that it's heading for" {
  expect tip_of(course(1, 2, :east)).distance_to(Point { x: 1.86, y: 2.5 }) < 0.001
  expect tip_of(course(1, 2, :north)).distance_to(Point { x: 1.5, y: 2.14 }) < 0.001
}

test "every move's animation ends where the rules leave the ripples" (whims: List<Whim>) {
  var water = Water.still(mixed_basin())
  for move in allowed_moves(whims) {
    expect looks_the_same(during(water, :wait, 0.0), at_rest(water))
    expect looks_the_same(during(water, move, 1.0), at_rest(water.after(move)))
    water = water.after(move)
  }
}

test "just one of The Reed Bed's ripples is drawn as bound for the reeds" {
  fronts = at_rest(lessons[6].pond.start)
  bound = fronts.filter(front => front.is_bound_for_reeds)
  expect fronts.size == 11 and bound.map(front => front.tip) == [tip_of(course(1, 3, :south))]
}
