// What lanes, teams and the bound are, in the plain form that the proofs use.
part of lanes

// How many squares of the grid lie ahead.
spec fn room_ahead(basin: Basin, square: Square, direction: Direction) -> Int {
  match direction {
    :north => square.y
    :east => basin.size - 1 - square.x
    :south => basin.size - 1 - square.y
    :west => square.x
  }
}

spec fn end_of(basin: Basin, square: Square, direction: Direction) -> Square {
  decreases max(room_ahead(basin, square, direction), 0)
  claim if basin.is_water(square) { basin.is_water(result) }

  if not basin.is_water(square) or not basin.is_water(square.neighbor(direction)) { return square }
  end_of(basin, square.neighbor(direction), direction)
}

spec fn ends_in_reeds(basin: Basin, square: Square, direction: Direction) -> Bool {
  basin.is_water(square)
    and basin.ground_at(end_of(basin, square, direction).neighbor(direction)) == :reeds
}

spec fn lasts(basin: Basin, course: Course) -> Bool {
  not ends_in_reeds(basin, course.square, course.direction)
    and not ends_in_reeds(basin, course.square, course.direction.opposite())
}

spec fn lane_for(basin: Basin, course: Course) -> Course {
  direction = if is_across(course) { Direction.west } else { Direction.north }
  Course { square: end_of(basin, course.square, direction), direction }
}

spec fn team_for(course: Course) -> Int {
  edge = if course.direction is :east | :south { 1 } else { 0 }
  (course.square.x + course.square.y + edge).floor_mod(2)
}

type Ripple = MapEntry<Course, Int>

spec fn share_of(basin: Basin, ripple: Ripple, lane: Course, team: Int) -> Int {
  is_member = lasts(basin, ripple.key)
    and lane_for(basin, ripple.key) == lane
    and team_for(ripple.key) == team
  if is_member { ripple.value.abs() } else { 0 }
}

spec fn size_among(basin: Basin, ripples: [Ripple], lane: Course, team: Int) -> Int {
  ripples.sum(ripple => share_of(basin, ripple, lane, team))
}

spec fn team_size(water: Water, lane: Course, team: Int) -> Int {
  size_among(water.basin, water.ripples.entry_list(), lane, team)
}

spec fn larger_team(water: Water, lane: Course) -> Int {
  if team_size(water, lane, 0) >= team_size(water, lane, 1) { 0 } else { 1 }
}

spec fn is_counted(water: Water, course: Course, across: Bool) -> Bool {
  lasts(water.basin, course)
    and is_across(course) == across
    and team_for(course) == larger_team(water, lane_for(water.basin, course))
}

spec fn counted_share(water: Water, ripple: Ripple, across: Bool) -> Int {
  if is_counted(water, ripple.key, across) { ripple.value.abs() } else { 0 }
}

spec fn counted_height(water: Water, across: Bool) -> Int {
  water.ripples.entry_list().sum(ripple => counted_share(water, ripple, across))
}

// The bound counts the lasting ripples on the larger team of each lane, along rows or columns.
pub spec fn touches_needed(water: Water) -> Int {
  max(counted_height(water, true), counted_height(water, false))
}

type Lane = MapEntry<Course, [Int; 2]>

spec fn tally(teams: Map<Course, [Int; 2]>, lane: Course) -> (Int, Int) {
  if teams.get(lane) is some(sizes) { (sizes[0], sizes[1]) } else { (0, 0) }
}

spec fn lane_needs(lane: Lane, across: Bool) -> Int {
  if is_across(lane.key) == across { max(lane.value[0], lane.value[1]) } else { 0 }
}

spec fn needed_by(lanes: [Lane], across: Bool) -> Int {
  lanes.sum(lane => lane_needs(lane, across))
}

// What one ripple adds to what one lane needs.
spec fn cell(water: Water, lane: Lane, ripple: Ripple, across: Bool) -> Int {
  if is_across(lane.key) == across {
    share_of(water.basin, ripple, lane.key, larger_team(water, lane.key))
  } else {
    0
  }
}

// The code adds up those cells lane by lane, and the bound adds them up ripple by ripple.
proof fn lanes_add_up(water: Water, teams: Map<Course, [Int; 2]>, across: Bool) {
  require every lane: Course {
    tally(teams, lane) == (team_size(water, lane, 0), team_size(water, lane, 1))
  }

  require every course, _ in water.ripples {
    if lasts(water.basin, course) { teams.has(lane_for(water.basin, course)) }
  }

  claim needed_by(teams.entry_list(), across) == counted_height(water, across)

  spec lanes = teams.entry_list()
  spec ripples = water.ripples.entry_list()

  prove every ripple in ripples {
    counted_share(water, ripple, across) == lanes.sum(lane => cell(water, lane, ripple, across))
  } by {
    ripple_is_in_one_lane(water, lanes, ripple, across)
  }

  sum_by_rows_or_columns(
    lanes,
    ripples,
    (lane, ripple) => cell(water, lane, ripple, across),
    lane => lane_needs(lane, across),
    ripple => counted_share(water, ripple, across),
  )
}

proof fn ripple_is_in_one_lane(water: Water, lanes: [Lane], ripple: Ripple, across: Bool) {
  require lanes.all_distinct(lane => lane.key)
  claim lanes.sum(lane => cell(water, lane, ripple, across))
    == if any lane in lanes { lane.key == lane_for(water.basin, ripple.key) } {
      counted_share(water, ripple, across)
    } else {
      0
    }
}
