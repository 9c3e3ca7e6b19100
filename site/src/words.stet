// Puts the pond into words.
import ./basin { Course, Direction, Square }
import ./water { Water }

table heading(direction: Direction) -> Str {
  :north => "up"
  :east  => "right"
  :south => "down"
  :west  => "left"
}

pub fn name_of(square: Square) -> Text { "row {square.y + 1}, column {square.x + 1}" }

// What a screen reader says for a square.
pub fn describe(water: Water, square: Square) -> Text {
  ground = water.basin.ground_at(square)
  ripples = Direction.all.filter_map(direction => ripple_on(water, Course { square, direction }))
  contents = if ripples.is_empty() { Text(ground.name) } else { ripples.join(", ") }
  "{name_of(square)}: {contents}"
}

fn ripple_on(water: Water, course: Course) -> Text? {
  height = try water.ripples.get(course)
  wave = if height > 0 { "crest" } else { "trough" }
  size = if height.abs() > 1 { " of {height.abs()}" } else { "" }
  "{wave}{size} going {heading(course.direction)}"
}
