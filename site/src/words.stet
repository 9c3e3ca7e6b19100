// Puts the pond into words.
import ./basin { Course, Direction, Square }
import ./game { Game, par_is_never_beaten }
import ./garden { lessons }
import ./hint { Hint }
import ./lanes { is_lasting, least_touches, touches_needed }
import ./place { Place }
import ./water { Water }

table heading(direction: Direction) -> Str {
  :north => "up"
  :east  => "right"
  :south => "down"
  :west  => "left"
}

pub fn name_of(square: Square) -> Text { "row {square.y + 1}, column {square.x + 1}" }

// What a screen reader says for a square.
pub fn describe(water: Water, square: Square) -> Text {
  ground = water.basin.ground_at(square)
  ripples = Direction.all.filter_map(direction => ripple_on(water, Course { square, direction }))
  contents = if ripples.is_empty() { Text(ground.name) } else { ripples.join(", ") }
  "{name_of(square)}: {contents}"
}

fn ripple_on(water: Water, course: Course) -> Text? {
  height = try water.ripples.get(course)
  wave = if height > 0 { "crest" } else { "trough" }
  size = if height.abs() > 1 { " of {height.abs()}" } else { "" }
  fate = if is_lasting(water.basin, course) { "" } else { " (bound for the reeds)" }
  "{wave}{size} going {heading(course.direction)}{fate}"
}

pub fn title_of(place: Place) -> Text {
  match place {
    :garden(number) => lessons[number - 1].title
    :night(_) => "Nightly Pond"
    :wild(depth, _) => "A {depth.label} Pond"
  }
}

pub fn caption_of(place: Place) -> Text {
  match place {
    :garden(number) => "Pond {number} of {lessons.size}"
    :night(date) => "{date}"
    :wild(_, seed) => "Wild pond {seed}"
  }
}

pub fn touches(count: Int) -> Text { count.with_noun("touch", "touches") }

// What there is to say about a game as it stands.
pub fn remark(place: Place, game: Game, hint: Hint?) -> Text {
  if game.is_won() and place == :garden(lessons.size) {
    return "{verdict(game)} The garden ends here, but the wild ponds go on."
  }

  if game.is_won() { return verdict(game) }
  if least_touches(game.water()) == 0 { return suggestion(:only_wait, game.beat()) }

  // The first pond's own advice is its first hint.
  is_opening = place == :garden(1) and game.beat() == 0
  if hint is some(given) and not is_opening { return suggestion(given, game.beat()) }

  match place {
    :garden(number) => lessons[number - 1].advice
    :night(_) => "Everyone gets the same pond on this date, and there’s a new one each day."
    :wild(..) =>
      "This pond grew from a seed. Send its address to a friend, and they’ll get the same one."
  }
}

fn suggestion(hint: Hint, now: Int) -> Text {
  match hint {
    :only_wait => "Every ripple that’s left is bound for the reeds. You need only wait."
    :go_back(beat) =>
      "The firefly sees no way to par from here, but it does from {beats(now - beat)} ago."
    :touch_at(touch, beat) => {
      when = if beat == now { "Now" } else { "Wait {beats(beat - now)}, then" }
      "{when} touch the firefly’s square ({name_of(touch.square)}) with a {touch.wave.name}."
    }
  }
}

fn beats(count: Int) -> Text { count.with_noun("beat", "beats") }

fn verdict(game: Game) -> Text {
  proved require game.is_won()
  claim result.ends_with("It can’t be done in fewer.")
    == (game.touches() == touches_needed(game.pond.start))

  proof par_is_never_beaten(game)
  par = game.pond.par()
  comparison = if game.touches() <= par {
    "It can’t be done in fewer."
  } else {
    "It can be done in {par}."
  }

  "The moon is whole, in {touches(game.touches())}. {comparison}"
}
