// The ripples on a pond, and what a touch and a beat do to them.
import json { Json }
import ./basin { Basin, Course, Direction, Square }

pub table Wave | height: Int {
  crest        | 1
  trough       | -1
}

claim Wave.crest.height == 1 and Wave.trough.height == -1

pub fn Wave.opposite(self) -> Wave {
  if self == :crest { :trough } else { :crest }
}

// The wave that brings a ripple of this height closer to nothing.
pub fn Wave.canceling(height: Int) -> Wave {
  if height > 0 { :trough } else { :crest }
}

pub data Touch { square: Square, wave: Wave }

// Each move takes one beat, and nothing else moves the water.
pub type Move = wait | touch(Touch)
pub Move is Json

pub fn touch_count(moves: [Move]) -> Int { moves.count(move => move is :touch(_)) }

// Ripples that share a square and a direction are one ripple, so each course has one height.
pub type Water { pub readonly basin: Basin, pub readonly ripples: Map<Course, Int> }
  claim every course, height in @ripples { height != 0 and @basin.is_water(course.square) }

pub fn Water.still(take basin: Basin) -> Water { Water { basin, ripples: Map() } }

pub fn Water.height(self, course: Course) -> Int { @ripples.get(course) else 0 }

pub fn Water.is_still(self) -> Bool {
  claim result == every course: Course { @height(course) == 0 }

  @ripples.is_empty()
}

// How much is left to calm. A ripple of height 2 counts as two.
pub fn Water.ripple_count(self) -> Int { @ripples.values().sum(height => height.abs()) }

fn Water.raise(edit self, course: Course, by: Int) {
  proved require @basin.is_water(course.square)
  claim @basin == old @basin
  claim every other: Course {
    @height(other) == old @height(other) + (if other == course { by } else { 0 })
  }

  height = @height(course) + by
  if height == 0 { _ = @ripples.swap_remove(course) } else { @ripples[course] = height }
}

// The water at the instant of a touch, before anything has moved.
pub fn Water.touched(take self, touch: Touch) -> Water {
  require @basin.is_water(touch.square)
  claim result.basin == @basin
  claim every course: Course {
    result.height(course)
      == @height(course) + (if course.square == touch.square { touch.wave.height } else { 0 })
  }

  var water = self
  for direction in Direction.all {
    water.raise(Course { square: touch.square, direction }, touch.wave.height)
  }

  water
}

// The ripples that a touch would cancel, or at least lower.
pub fn Water.canceled_by(self, touch: Touch) -> List<Course> {
  Direction.all
    .map(direction => Course { square: touch.square, direction })
    .filter(course => @height(course) * touch.wave.height < 0)
}

// The water one beat later.
pub fn Water.advanced(take self) -> Water {
  claim result.basin == @basin

  // Every ripple that the reeds don't take arrives unchanged, whatever it meets on the way.
  claim every course, height in @ripples {
    if @basin.onward(course) is some(next) { result.height(next) == height }
  }

  // No ripple comes from nowhere.
  claim every course, height in result.ripples {
    @basin.backward(course) is some(before) and @height(before) == height
  }

  var ripples = Map<Course, Int>()
  for course, height in @ripples {
    if @basin.onward(course) is some(next) { ripples[next] = height }
  }

  Water { basin: @basin, ripples }
}

// The water one beat earlier, leaving out any ripple that would have had to come out of the reeds.
pub fn Water.retraced(take self) -> Water {
  claim result.basin == @basin

  var ripples = Map<Course, Int>()
  for course, height in @ripples {
    if @basin.backward(course) is some(before) { ripples[before] = height }
  }

  Water { basin: @basin, ripples }
}

pub fn Water.allows(self, move: Move) -> Bool {
  match move {
    :wait => true
    :touch(touch) => @basin.is_water(touch.square)
  }
}

pub fn Water.after(take self, move: Move) -> Water {
  require @allows(move)
  claim leads_to(self, move, result)

  match move {
    :wait => @advanced()
    :touch(touch) => @touched(touch).advanced()
  }
}

// What a move adds to each of a square's four directions, before the beat.
pub spec fn added_by(move: Move, square: Square) -> Int {
  if move is :touch(touch) and touch.square == square { touch.wave.height } else { 0 }
}

// All that a move does. Each ripple arrives with what the touch added to it, unless the reeds take
// it, and there are no others.
pub spec fn leads_to(water: Water, move: Move, next: Water) -> Bool {
  basin = water.basin
  arrives = every course: Course {
    if basin.is_water(course.square) and basin.onward(course) is some(onward) {
      next.height(onward) == water.height(course) + added_by(move, course.square)
    }
  }

  next.basin == basin
    and arrives
    and every course, _ in next.ripples { basin.backward(course) is not none }
}

// Whether `waters` has some water, and then what each of the moves has made of it in turn.
pub spec fn is_history(waters: [Water], moves: [Move]) -> Bool {
  waters.size == moves.size + 1
    and every beat in 0..moves.size { leads_to(waters[beat], moves[beat], waters[beat + 1]) }
}

// Stillness lasts: a mended moon never breaks by itself.
pub proof fn still_water_stays_still(water: Water) {
  require water.is_still()
  claim water.after(:wait).is_still()
}

// Only reeds can finish a pond for a player who just waits.
pub proof fn waiting_loses_no_ripple(water: Water, course: Course) {
  require water.height(course) != 0
  require water.basin.ground_at(course.square.neighbor(course.direction)) != :reeds
  claim not water.after(:wait).is_still()
}

// A move's touch meets the ripples on its own square before they travel, and reaches no others.
pub proof fn a_touch_comes_before_its_beat(
  water: Water,
  touch: Touch,
  course: Course,
  next: Course,
) {
  require water.allows(:touch(touch)) and water.basin.is_water(course.square)
  require water.basin.onward(course) == next

  spec added = if course.square == touch.square { touch.wave.height } else { 0 }
  claim water.after(:touch(touch)).height(next) == water.height(course) + added
}
