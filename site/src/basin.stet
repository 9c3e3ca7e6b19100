// The pond's hidden grid: what lies on each square, and where a ripple goes from there.

// No pond is nearly this large. The limit only keeps the arithmetic on squares from overflowing.
const widest = 100

// y grows toward the south, as it does on a canvas.
pub table Direction | dx: Int | dy: Int {
  north             | 0       | -1
  east              | 1       | 0
  south             | 0       | 1
  west              | -1      | 0
}

pub table Direction.opposite(self) -> Direction {
  :north => :south
  :east  => :west
  :south => :north
  :west  => :east
}

// A step goes to a square that shares a side, and no two directions take the same step.
claim every d: Direction { d.dx.abs() + d.dy.abs() == 1 }

claim every a: Direction {
  every b: Direction { (a == b) == (a.dx == b.dx and a.dy == b.dy) }
}

claim every d: Direction { d.opposite().dx == -d.dx and d.opposite().dy == -d.dy }

pub data Square { x: Int, y: Int }

pub fn Square.neighbor(self, direction: Direction) -> Square {
  claim result.x - @x == direction.dx and result.y - @y == direction.dy

  Square { x: @x + direction.dx, y: @y + direction.dy }
}

// Where a ripple is, and which way it's going.
pub data Course { square: Square, direction: Direction }

// The bank is edged with stones, so ripples treat the two alike.
pub type Ground = water | stone | bank | reeds

// A basin is as tall as it's wide, and has bank all round it.
pub type Basin { pub readonly size: Int, squares: List<Ground> }
  claim 1 <= @size <= widest and @squares.size == @size * @size

// Reads a drawing that has a line for each row, and a space between squares. Water is `.`, a stone
// is `O`, the bank is `#` and reeds are `|`.
pub fn Basin.parse(drawing: Str) -> Basin? {
  rows = drawing.lines()
  size = rows.size
  var squares = List<Ground>()
  for row in rows {
    marks = row.words().list()
    if marks.size != size { return none }
    for mark in marks { squares.push(try ground_marked(mark)) }
  }

  if size < 1 or size > widest or squares.size != size * size { return none }
  Basin { size, squares }
}

// Open water, with bank in its four corners.
pub fn Basin.rounded(size: Int) -> Basin {
  require 3 <= size <= widest

  var basin = Basin { size, squares: List.filled(size * size, Ground.water) }
  for y in [0, size - 1] {
    for x in [0, size - 1] { basin.place(:bank, Square { x, y }) }
  }

  basin
}

pub fn Basin.place(edit self, ground: Ground, square: Square) {
  require @has(square)

  @squares[square.y * @size + square.x] = ground
}

table ground_marked(mark: Str) -> Ground? {
  "."  => :water
  "O"  => :stone
  "#"  => :bank
  "|"  => :reeds
  else => none
}

pub fn Basin.has(self, square: Square) -> Bool { 0 <= square.x < @size and 0 <= square.y < @size }

pub fn Basin.ground_at(self, square: Square) -> Ground {
  claim if min(square.x, square.y) < 0 or max(square.x, square.y) >= @size { result == :bank }

  if @has(square) { @squares[square.y * @size + square.x] } else { :bank }
}

pub fn Basin.is_water(self, square: Square) -> Bool { @ground_at(square) == :water }

// The squares that have this ground, in reading order.
pub fn Basin.squares_of(self, ground: Ground) -> List<Square> {
  var found = List<Square>()
  for y in 0..@size {
    for x in 0..@size {
      if @ground_at(Square { x, y }) == ground { found.push(Square { x, y }) }
    }
  }

  found
}

// Where a ripple is one beat later, or none if reeds have absorbed it. A bounce takes a whole beat,
// half to reach the stone and half to come back.
pub fn Basin.onward(self, course: Course) -> Course? {
  spec meets = @ground_at(course.square.neighbor(course.direction))
  claim (result is none) == (meets == :reeds)
  claim if result is some(next) { (next.direction == course.direction) == (meets == :water) }

  // Over water it moves exactly one square, the way that it's going.
  claim if meets == :water and result is some(next) {
    next.square.x - course.square.x == course.direction.dx
      and next.square.y - course.square.y == course.direction.dy
  }

  // A bounce leaves it on its own square, going the opposite way.
  claim if meets is :stone | :bank and result is some(next) {
    next.square == course.square
      and next.direction.dx == -course.direction.dx
      and next.direction.dy == -course.direction.dy
  }

  ahead = course.square.neighbor(course.direction)
  match @ground_at(ahead) {
    :water => Course { ..course, square: ahead }
    :stone | :bank => Course { ..course, direction: course.direction.opposite() }
    :reeds => none
  }
}

// Where a ripple was one beat earlier, or none if it would have had to come out of the reeds.
pub fn Basin.backward(self, course: Course) -> Course? {
  behind = course.square.neighbor(course.direction.opposite())
  match @ground_at(behind) {
    :water => Course { ..course, square: behind }
    :stone | :bank => Course { ..course, direction: course.direction.opposite() }
    :reeds => none
  }
}

// Ripples stay on the water, and a beat can be retraced. So no two of them are ever run together.
pub proof fn beats_can_be_retraced(basin: Basin, from: Course, to: Course) {
  require basin.is_water(from.square)
  claim if basin.onward(from) == to { basin.is_water(to.square) and basin.backward(to) == from }
  claim if basin.backward(from) == to { basin.is_water(to.square) and basin.onward(to) == from }
}
