// Works out how few touches could possibly still some water.
//
// A ripple never leaves its lane, which is the run of water that it's traveling along. If reeds end
// the lane it will die by itself, and otherwise it lasts until a touch cancels it.
//
// The ripples in a lane fall into two teams, by whether the edge that they're heading for is an odd
// or an even one. Every ripple swaps at each beat, so the teams never mix. A touch adds one ripple
// to each team of one row's lane, and of one column's. So a lane needs at least as many touches as
// its larger team has ripples, and a pond needs as many as its rows do, and as its columns do.
import ./basin { Basin, Course, Direction, Square }
import ./water { Move, Water, added_by, is_history, leads_to, touch_count }

part proofs/counting
part proofs/bound
part proofs/waiting

// A lane is named by the course that runs into its west or north end.
fn lane_of(basin: Basin, course: Course) -> Course {
  require basin.is_water(course.square)
  claim result == lane_for(basin, course)

  direction = if is_across(course) { Direction.west } else { Direction.north }
  Course { square: far_end(basin, Course { ..course, direction }), direction }
}

fn is_across(course: Course) -> Bool { course.direction is :east | :west }

// The last square of water in a course's direction.
pub fn far_end(basin: Basin, course: Course) -> Square {
  require basin.is_water(course.square)
  claim result == end_of(basin, course.square, course.direction)

  var square = course.square
  while basin.is_water(square.neighbor(course.direction)) {
    invariant end_of(basin, square, course.direction)
      == end_of(basin, course.square, course.direction)

    square = square.neighbor(course.direction)
  }

  square
}

// Whether a ripple on this course would bounce to and fro for ever.
pub fn is_lasting(basin: Basin, course: Course) -> Bool {
  require basin.is_water(course.square)
  claim result == lasts(basin, course)

  [course.direction, course.direction.opposite()].all(direction => {
    end = far_end(basin, Course { ..course, direction })
    basin.ground_at(end.neighbor(direction)) != :reeds
  })
}

fn team_of(course: Course) -> Int {
  claim result == team_for(course)

  edge = if course.direction is :east | :south { 1 } else { 0 }
  (course.square.x + course.square.y + edge).floor_mod(2)
}

// The total height of each team, in each lane that has a lasting ripple.
fn teams_in(water: Water) -> Map<Course, [Int; 2]> {
  claim every lane: Course {
    tally(result, lane) == (team_size(water, lane, 0), team_size(water, lane, 1))
  }

  claim every course, _ in water.ripples {
    if lasts(water.basin, course) { result.has(lane_for(water.basin, course)) }
  }

  var teams = Map<Course, [Int; 2]>()
  for course, height in water.ripples {
    invariant every lane: Course {
      tally(teams, lane).0 + size_among(water.basin, _rest.entry_list(), lane, 0)
        == team_size(water, lane, 0)
    }

    invariant every lane: Course {
      tally(teams, lane).1 + size_among(water.basin, _rest.entry_list(), lane, 1)
        == team_size(water, lane, 1)
    }

    if not is_lasting(water.basin, course) { continue }
    edit sizes = teams.get_or_insert(lane_of(water.basin, course), [0, 0])
    sizes[team_of(course)] += height.abs()
  }

  teams
}

// No way to still this water has fewer touches, though it may need more. This is 0 exactly when
// waiting is enough.
pub fn least_touches(water: Water) -> Int {
  claim result == touches_needed(water)

  teams = teams_in(water)
  var for_rows = 0, for_columns = 0
  for lane, sizes in teams {
    invariant for_rows + needed_by(_rest.entry_list(), true) == needed_by(teams.entry_list(), true)
    invariant for_columns + needed_by(_rest.entry_list(), false)
      == needed_by(teams.entry_list(), false)

    needed = max(sizes[0], sizes[1])
    if is_across(lane) { for_rows += needed } else { for_columns += needed }
  }

  proof lanes_add_up(water, teams, true)
  proof lanes_add_up(water, teams, false)
  max(for_rows, for_columns)
}

// However it's played, water is never stilled in fewer touches than the bound.
pub proof fn no_way_has_fewer_touches(waters: [Water], moves: [Move]) {
  require is_history(waters, moves) and waters[moves.size].is_still()
  claim touch_count(moves) >= touches_needed(waters[0])

  for_one_axis(waters, moves, true)   // The rows.
  for_one_axis(waters, moves, false)  // The columns.
}

// The bound is 0 just when every ripple has reeds at an end of its lane.
pub proof fn only_lasting_ripples_need_touches(water: Water) {
  claim (touches_needed(water) == 0)
    == every course, _ in water.ripples { not lasts(water.basin, course) }

  prove every ripple in water.ripples.entry_list() {
    if lasts(water.basin, ripple.key) { touches_needed(water) > 0 }
  } by {
    a_lasting_ripple_needs_a_touch(water, ripple)
  }
}

// Then waiting stills the water, in no longer than it takes to cross the pond and come back.
pub proof fn waiting_is_enough(waters: [Water], moves: [Move]) {
  require is_history(waters, moves) and every move in moves { move == :wait }
  require touches_needed(waters[0]) == 0 and moves.size >= 2 * waters[0].basin.size
  claim waters[moves.size].is_still()

  only_lasting_ripples_need_touches(waters[0])
  waits_drain(waters, moves, 2 * waters[0].basin.size)
}
