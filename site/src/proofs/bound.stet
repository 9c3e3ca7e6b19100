// Why no way has fewer touches than the bound. The ripples that it counts along one axis never
// share a square, so a touch reaches at most one of them, and none of them dies by itself.
part of lanes

spec fn moved(basin: Basin, course: Course) -> Course {
  if basin.is_water(course.square) { basin.onward(course) else course } else { course }
}

// Two ripples on one axis never share a square if they're in different lanes, or on the same team.
spec fn never_meet(basin: Basin, a: Course, b: Course) -> Bool {
  a != b
    and is_across(a) == is_across(b)
    and (lane_for(basin, a) != lane_for(basin, b) or team_for(a) == team_for(b))
}

// Loners are lasting ripples of which no two ever meet.
spec fn are_loners(basin: Basin, courses: [Course]) -> Bool {
  (every course in courses { basin.is_water(course.square) and lasts(basin, course) })
    and every j in 0..courses.size {
      every i in 0..j { never_meet(basin, courses[i], courses[j]) }
    }
}

spec fn total_height(water: Water, courses: [Course]) -> Int {
  courses.sum(course => water.height(course).abs())
}

proof fn a_beat_keeps_the_lane(basin: Basin, course: Course) {
  require basin.is_water(course.square)

  spec next = moved(basin, course)
  claim basin.is_water(next.square) and is_across(next) == is_across(course)
  claim lane_for(basin, next) == lane_for(basin, course)
  claim lasts(basin, next) == lasts(basin, course)
  claim if lasts(basin, course) {
    basin.onward(course) == next and team_for(next) == 1 - team_for(course)
  }
}

proof fn loners_stay_apart(basin: Basin, courses: [Course]) {
  require are_loners(basin, courses)
  claim are_loners(basin, courses.map(course => moved(basin, course)))

  prove every a in courses {
    every b in courses {
      if never_meet(basin, a, b) { never_meet(basin, moved(basin, a), moved(basin, b)) }
    }
  } by {
    a_beat_keeps_the_lane(basin, a)
    a_beat_keeps_the_lane(basin, b)
  }

  prove every course in courses {
    basin.is_water(moved(basin, course).square) and lasts(basin, moved(basin, course))
  } by {
    a_beat_keeps_the_lane(basin, course)
  }
}

proof fn a_square_has_one_loner(basin: Basin, courses: [Course], square: Square) {
  require are_loners(basin, courses)
  claim courses.count(course => course.square == square) <= 1
}

proof fn a_move_lowers_one_loner(water: Water, move: Move, next: Water, courses: [Course]) {
  require leads_to(water, move, next)
  require are_loners(water.basin, courses)
  claim total_height(next, courses.map(course => moved(water.basin, course)))
    >= total_height(water, courses) - (if move is :touch(_) { 1 } else { 0 })

  heights_change_where_touched(water, move, next, courses)
  if move is :touch(touch) { a_square_has_one_loner(water.basin, courses, touch.square) }
}

proof fn heights_change_where_touched(water: Water, move: Move, next: Water, courses: [Course]) {
  require every course in courses {
    next.height(moved(water.basin, course)) == water.height(course) + added_by(move, course.square)
  }

  claim total_height(next, courses.map(course => moved(water.basin, course)))
    >= total_height(water, courses)
      - (if move is :touch(touch) {
        courses.count(course => course.square == touch.square)
      } else {
        0
      })
}

// This follows the loners through the game, one move at a time.
proof fn loners_need_touches(waters: [Water], moves: [Move], courses: [Course]) {
  require is_history(waters, moves) and waters[moves.size].is_still()
  require are_loners(waters[0].basin, courses)
  decreases moves.size
  claim touch_count(moves) >= total_height(waters[0], courses)

  if moves.size > 0 {
    spec basin = waters[0].basin
    loners_stay_apart(basin, courses)
    a_move_lowers_one_loner(waters[0], moves[0], waters[1], courses)
    loners_need_touches(waters[1..], moves[1..], courses.map(course => moved(basin, course)))
  }
}

spec fn counted(water: Water, across: Bool) -> [Course] {
  water.ripples.entry_list()
    .filter(ripple => is_counted(water, ripple.key, across))
    .map(ripple => ripple.key)
}

proof fn counted_ripples_are_loners(water: Water, across: Bool) {
  claim are_loners(water.basin, counted(water, across))
  claim total_height(water, counted(water, across)) == counted_height(water, across)
}

proof fn for_one_axis(waters: [Water], moves: [Move], across: Bool) {
  require is_history(waters, moves) and waters[moves.size].is_still()
  claim touch_count(moves) >= counted_height(waters[0], across)

  counted_ripples_are_loners(waters[0], across)
  loners_need_touches(waters, moves, counted(waters[0], across))
}
