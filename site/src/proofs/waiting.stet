// Why waiting is enough when the bound is 0. No ripple lasts then, and each gets nearer to the
// reeds at every beat.
part of lanes

proof fn each_ripple_is_in_its_team(water: Water, ripple: Ripple) {
  require water.ripples.entry_list().has(ripple) and lasts(water.basin, ripple.key)
  claim team_size(water, lane_for(water.basin, ripple.key), team_for(ripple.key)) > 0
}

proof fn larger_team_is_counted(water: Water, lane: Course) {
  claim counted_height(water, is_across(lane)) >= team_size(water, lane, larger_team(water, lane))
}

proof fn a_lasting_ripple_needs_a_touch(water: Water, ripple: Ripple) {
  require water.ripples.entry_list().has(ripple) and lasts(water.basin, ripple.key)
  claim touches_needed(water) > 0

  each_ripple_is_in_its_team(water, ripple)
  larger_team_is_counted(water, lane_for(water.basin, ripple.key))
}

// At most how many beats a ripple that doesn't last has left, with one bounce if it needs one.
spec fn beats_left(basin: Basin, course: Course) -> Int {
  to_the_end = room_ahead(basin, course.square, course.direction) + 1
  if ends_in_reeds(basin, course.square, course.direction) {
    to_the_end
  } else {
    to_the_end + basin.size
  }
}

spec fn drains_within(water: Water, beats: Int) -> Bool {
  every course, _ in water.ripples {
    not lasts(water.basin, course) and beats_left(water.basin, course) <= beats
  }
}

proof fn a_beat_brings_the_reeds_nearer(basin: Basin, course: Course, next: Course) {
  require basin.is_water(course.square)
    and not lasts(basin, course)
    and basin.onward(course) == next
  claim not lasts(basin, next) and beats_left(basin, next) < beats_left(basin, course)
}

proof fn a_wait_drains_a_beat(water: Water, next: Water, beats: Int) {
  require leads_to(water, :wait, next) and drains_within(water, beats)
  claim drains_within(next, beats - 1)

  prove every course, _ in next.ripples {
    not lasts(water.basin, course) and beats_left(water.basin, course) < beats
  } by {
    if water.basin.backward(course) is some(before) {
      a_beat_brings_the_reeds_nearer(water.basin, before, course)
    }
  }
}

proof fn waits_drain(waters: [Water], moves: [Move], beats: Int) {
  require is_history(waters, moves) and every move in moves { move == :wait }
  require drains_within(waters[0], beats)
  decreases moves.size
  claim drains_within(waters[moves.size], beats - moves.size)

  if moves.size > 0 {
    a_wait_drains_a_beat(waters[0], waters[1], beats)
    waits_drain(waters[1..], moves[1..], beats - 1)
  }
}
