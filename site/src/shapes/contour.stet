// Traces the outlines of the regions in which a function is above some level, by marching squares.
import ./point { Point }

// The last point joins up with the first.
pub type Outline = List<Point>

// A function's values on a square lattice, which has `count` points along each side.
pub type Samples { corner: Point, spacing: F64, count: Int, values: List<F64> }

// The rim of the lattice is below every level, so that every outline closes.
const rim_value = -1000.0

pub fn sample(center: Point, reach: F64, count: Int, field: fn(Point) -> F64) -> Samples {
  corner = Point { x: center.x - reach, y: center.y - reach }
  spacing = 2.0 * reach / F64(count - 1)
  var values = List.filled(count * count, rim_value)
  for row in 1..count - 1 {
    for column in 1..count - 1 {
      at = Point { x: corner.x + F64(column) * spacing, y: corner.y + F64(row) * spacing }
      values[row * count + column] = field(at)
    }
  }

  Samples { corner, spacing, count, values }
}

pub fn Samples.outlines(self, level: F64) -> List<Outline> {
  var links = @links(level)
  var outlines = List<Outline>()
  for first in links.keys() {
    var outline = Outline(), side = first
    while links.swap_remove(side) is some(next) {
      outline.push(@crossing(side, level))
      side = next
    }

    if not outline.is_empty() { outlines.push(outline) }
  }

  outlines
}

// For each side of a cell that an outline crosses, this gives the next side that it crosses. A side
// is numbered by twice the index of its first point, plus 1 if it runs down and not across.
fn Samples.links(self, level: F64) -> Map<Int, Int> {
  var links = Map<Int, Int>()
  for row in 0..@count - 1 {
    for top in row * @count..(row + 1) * @count - 1 {
      bottom = top + @count
      a = @values[top] > level
      b = @values[top + 1] > level
      c = @values[bottom + 1] > level
      d = @values[bottom] > level
      if a == b and b == c and c == d { continue }
      link_cell(edit links, [a, b, c, d], [2 * top, 2 * top + 3, 2 * bottom, 2 * top + 1])
    }
  }

  links
}

// The corners and sides go clockwise. Each side that enters the region is linked to the next side
// that leaves it, which the neighboring cell sees as a side that enters.
fn link_cell(edit links: Map<Int, Int>, is_inside: [Bool; 4], sides: [Int; 4]) {
  for entering in 0..4 {
    if is_inside[entering] or not is_inside[(entering + 1) % 4] { continue }
    var leaving = entering + 1
    while is_inside[(leaving + 1) % 4] { leaving += 1 }
    links[sides[entering]] = sides[leaving % 4]
  }
}

fn Samples.crossing(self, side: Int, level: F64) -> Point {
  from = side / 2
  to = if side % 2 == 0 { from + 1 } else { from + @count }
  share = (level - @values[from]) / (@values[to] - @values[from])
  @position(from).toward(@position(to), share)
}

fn Samples.position(self, index: Int) -> Point {
  Point {
    x: @corner.x + F64(index % @count) * @spacing,
    y: @corner.y + F64(index / @count) * @spacing,
  }
}
