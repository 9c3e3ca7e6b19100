import ./helpers { basin_of, course }

fn sample() -> Basin { basin_of(". . O\n. . |\n# . .") }

test "a drawing is read row by row" {
  expect sample().squares_of(:stone) == [Square { x: 2, y: 0 }]
  expect sample().squares_of(:reeds) == [Square { x: 2, y: 1 }]
  expect sample().squares_of(:bank) == [Square { x: 0, y: 2 }]
  expect sample().squares_of(:water).size == 6
}

test "a drawing that isn't a square of known marks is refused" {
  expect Basin.parse(each("", ". .", ". . .\n.", ". .\n. x")) is none
}

test "a ripple moves one square over open water" {
  expect sample().onward(course(0, 0, :east)) == course(1, 0, :east)
  expect sample().onward(course(1, 1, :north)) == course(1, 0, :north)
}

test "a ripple turns back at a stone, at the bank and at the edge of the grid" {
  expect sample().onward(course(1, 0, :east)) == course(1, 0, :west)
  expect sample().onward(course(0, 1, :south)) == course(0, 1, :north)
  expect sample().onward(course(0, 1, :west)) == course(0, 1, :east)
}

test "reeds absorb a ripple that reaches them, but not one that passes by" {
  expect sample().onward(course(1, 1, :east)) is none
  expect sample().onward(course(1, 1, :south)) == course(1, 2, :south)
}
