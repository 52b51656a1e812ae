// Why no plan can beat a ceiling.
part of ceiling

spec fn is_marked(marks: [Bool], place: Int) -> Bool { marks.get(place) == true }

spec fn if_marked(marks: [Bool], place: Int, people: Int) -> Int {
  if is_marked(marks, place) { people } else { 0 }
}

spec fn people_in(places: [Place], marks: [Bool]) -> Int {
  range_list(0, places.size).sum(place => if_marked(marks, place, places[place].people))
}

spec fn room_in(places: [Place], marks: [Bool]) -> Int {
  range_list(0, places.size).sum(place => if_marked(marks, place, places[place].room))
}

spec fn coming_from(groups: [Group], marks: [Bool]) -> Int {
  groups.sum(group => if_marked(marks, group.home(), group.people))
}

spec fn going_to(groups: [Group], marks: [Bool]) -> Int {
  groups.sum(group => if_marked(marks, group.shelter(), group.people))
}

// What the people who are at `at` add to a marked place's count.
spec fn share(marks: [Bool], place: Int, at: Int, people: Int) -> Int {
  if place == at { if_marked(marks, place, people) } else { 0 }
}

proof fn counted_once(marks: [Bool], at: Int, people: Int) {
  claim range_list(0, marks.size).sum(place => share(marks, place, at, people))
    == if_marked(marks, at, people)

  if 0 <= at < marks.size {
    sum_differs_at(range_list(0, marks.size), at, place => share(marks, place, at, people), _ => 0)
  }
}

proof fn no_more_leave_than_live_there(scenario: Scenario, groups: [Group], marks: [Bool]) {
  require safety.nobody_leaves_twice(scenario, groups)
  require marks.size == scenario.neighborhood.places.size
  claim coming_from(groups, marks) <= people_in(scenario.neighborhood.places, marks)

  places = range_list(0, marks.size)
  prove every group in groups {
    places.sum(place => share(marks, place, group.home(), group.people))
      == if_marked(marks, group.home(), group.people)
  } by {
    counted_once(marks, group.home(), group.people)
  }

  sum_by_rows_or_columns(
    groups,
    places,
    (group, place) => share(marks, place, group.home(), group.people),
    group => if_marked(marks, group.home(), group.people),
    place => if_marked(marks, place, leaving(groups, place)),
  )
}

proof fn no_more_arrive_than_fit(scenario: Scenario, groups: [Group], marks: [Bool]) {
  require safety.no_shelter_is_overfull(scenario, groups)
  require marks.size == scenario.neighborhood.places.size
  claim going_to(groups, marks) <= room_in(scenario.neighborhood.places, marks)

  places = range_list(0, marks.size)
  prove every group in groups {
    places.sum(place => share(marks, place, group.shelter(), group.people))
      == if_marked(marks, group.shelter(), group.people)
  } by {
    counted_once(marks, group.shelter(), group.people)
  }

  sum_by_rows_or_columns(
    groups,
    places,
    (group, place) => share(marks, place, group.shelter(), group.people),
    group => if_marked(marks, group.shelter(), group.people),
    place => if_marked(marks, place, arriving(groups, place)),
  )
}

proof fn no_walk_breaks_a_seal(scenario: Scenario, group: Group, inside: [Bool], last: Int) {
  require is_sealed(scenario, inside), 0 <= last < group.legs.size
  require safety.uses_only_open_lanes(scenario, group), safety.never_jumps(group)
  claim group.home() < inside.size
    and is_marked(inside, group.home()) == is_marked(inside, group.legs[last].to)

  if last > 0 { no_walk_breaks_a_seal(scenario, group, inside, last - 1) }
}

// Each group either starts outside the seal, or takes up room inside it.
proof fn shortfall_stays_home(scenario: Scenario, groups: [Group], inside: [Bool]) {
  require obeys_every_rule(scenario, groups), is_sealed(scenario, inside)
  claim headcount(groups) <= population(scenario) - shortfall(scenario.neighborhood.places, inside)

  places = scenario.neighborhood.places
  outside = inside.map(is_inside => not is_inside)
  prove every group in groups {
    is_marked(outside, group.home()) or is_marked(inside, group.shelter())
  } by {
    no_walk_breaks_a_seal(scenario, group, inside, group.legs.size - 1)
  }

  no_more_leave_than_live_there(scenario, groups, outside)
  no_more_arrive_than_fit(scenario, groups, inside)
  prove people_in(places, outside) + room_in(places, inside)
    == population(scenario) - shortfall(places, inside)
}

spec fn earliest_at(earliest: [Size], place: Int) -> Int { earliest.get(place) else 0 }

// Someone can only become early in a lane by entering it from `opens` until just before `closes`.
spec fn opens(lane: Lane, earliest: [Size]) -> Int {
  min(earliest_at(earliest, lane.from), earliest_at(earliest, lane.to))
}

spec fn closes(lane: Lane, earliest: [Size]) -> Int {
  max(earliest_at(earliest, lane.from), earliest_at(earliest, lane.to)) - lane.minutes
}

// What the first `count` places add to the limit.
spec fn place_limits(places: [Place], minute: Size, earliest: [Size], count: Int) -> Int {
  range_list(0, count).sum(number => place_limit(places, minute, earliest, number))
}

spec fn place_limit(places: [Place], minute: Size, earliest: [Size], number: Int) -> Int {
  place = places.get(number) else return 0
  first = earliest_at(earliest, number)
  people = if first > 0 { place.people } else { 0 }
  if first <= minute { people + place.room } else { people }
}

// What the first `count` lanes add to it.
spec fn lane_limits(scenario: Scenario, earliest: [Size], count: Int) -> Int {
  lane = scenario.neighborhood.lanes.get(count - 1) else return 0
  minutes = if scenario.closed.has(count - 1) {
    0
  } else {
    max(closes(lane, earliest) - opens(lane, earliest), 0)
  }

  lane_limits(scenario, earliest, count - 1) + minutes * lane.capacity
}

spec fn entering_during(groups: [Group], lane: Int, from: Int, until: Int) -> Int {
  groups.sum(group => group.legs.sum(leg => if leg.lane == lane and from <= leg.start < until {
    group.people
  } else {
    0
  }))
}

spec fn is_in_cut(lanes: [Lane], earliest: [Size], leg: Leg) -> Bool {
  lanes.get(leg.lane) is some(lane) and opens(lane, earliest) <= leg.start < closes(lane, earliest)
}

// The group's people, once for each leg that's in the cut and on one of the first `count` lanes.
spec fn crossings(lanes: [Lane], earliest: [Size], group: Group, count: Int) -> Int {
  group.legs.sum(leg => if leg.lane < count and is_in_cut(lanes, earliest, leg) {
    group.people
  } else {
    0
  })
}

proof fn a_lane_takes_its_capacity(
  scenario: Scenario,
  groups: [Group],
  number: Size,
  from: Int,
  until: Int,
) {
  require safety.no_lane_is_overfull(scenario, groups), number < scenario.neighborhood.lanes.size
  require from >= 0, until <= Size.largest()
  claim entering_during(groups, number, from, until)
    <= max(until - from, 0) * scenario.neighborhood.lanes[number].capacity
  decreases max(until - from, 0)

  if from < until {
    a_lane_takes_its_capacity(scenario, groups, number, from, until - 1)
    prove entering_during(groups, number, from, until)
      == entering_during(groups, number, from, until - 1) + entering(groups, number, until - 1)
  }
}

proof fn the_lanes_limit_crossings(
  scenario: Scenario,
  groups: [Group],
  earliest: [Size],
  count: Int,
) {
  require obeys_every_rule(scenario, groups), 0 <= count <= scenario.neighborhood.lanes.size
  claim groups.sum(group => crossings(scenario.neighborhood.lanes, earliest, group, count))
    <= lane_limits(scenario, earliest, count)

  lanes = scenario.neighborhood.lanes
  if count > 0 {
    last = count - 1
    from = opens(lanes[last], earliest)
    until = closes(lanes[last], earliest)
    the_lanes_limit_crossings(scenario, groups, earliest, last)
    a_lane_takes_its_capacity(scenario, groups, last, from, until)
    prove if scenario.closed.has(last) { entering_during(groups, last, from, until) == 0 }
    prove groups.sum(group => crossings(lanes, earliest, group, count))
      == groups.sum(group => crossings(lanes, earliest, group, last))
        + entering_during(groups, last, from, until)
  }
}

proof fn only_the_cut_makes_anyone_early(
  scenario: Scenario,
  group: Group,
  earliest: [Size],
  last: Int,
) {
  require 0 <= last < group.legs.size, earliest_at(earliest, group.home()) == 0
  require safety.uses_only_open_lanes(scenario, group), safety.never_jumps(group)
  require every leg in group.legs { not is_in_cut(scenario.neighborhood.lanes, earliest, leg) }
  claim group.legs[last].end >= earliest_at(earliest, group.legs[last].to)

  if last > 0 {
    only_the_cut_makes_anyone_early(scenario, group, earliest, last - 1)
  }
}

proof fn a_group_passes_the_cut(scenario: Scenario, group: Group, minute: Size, earliest: [Size]) {
  require safety.uses_only_open_lanes(scenario, group), safety.never_jumps(group)
  require earliest.size == scenario.neighborhood.places.size
  claim crossings(scenario.neighborhood.lanes, earliest, group, scenario.neighborhood.lanes.size)
    >= 0
  claim group.shelter() < earliest.size
  claim if group.arrival() <= minute {
    earliest_at(earliest, group.home()) > 0
      or earliest_at(earliest, group.shelter()) <= minute
      or crossings(scenario.neighborhood.lanes, earliest, group, scenario.neighborhood.lanes.size)
        >= group.people
  }

  is_crossing = group.legs.any(leg => is_in_cut(scenario.neighborhood.lanes, earliest, leg))
  if earliest_at(earliest, group.home()) == 0 and not is_crossing {
    only_the_cut_makes_anyone_early(scenario, group, earliest, group.legs.size - 1)
  }
}

proof fn everyone_passes_the_cut(
  scenario: Scenario,
  groups: [Group],
  minute: Size,
  earliest: [Size],
) {
  require obeys_every_rule(scenario, groups), earliest.size == scenario.neighborhood.places.size
  claim arrived_by(groups, minute)
    <= place_limits(scenario.neighborhood.places, minute, earliest, earliest.size)
      + lane_limits(scenario, earliest, scenario.neighborhood.lanes.size)

  places = scenario.neighborhood.places
  lanes = scenario.neighborhood.lanes
  homes = earliest.map(first => first > 0)
  shelters = earliest.map(first => first <= minute)
  prove every group in groups {
    (if group.arrival() <= minute { group.people } else { 0 })
      <= if_marked(homes, group.home(), group.people)
        + if_marked(shelters, group.shelter(), group.people)
        + crossings(lanes, earliest, group, lanes.size)
  } by {
    a_group_passes_the_cut(scenario, group, minute, earliest)
  }

  prove arrived_by(groups, minute)
    <= coming_from(groups, homes)
      + going_to(groups, shelters)
      + groups.sum(group => crossings(lanes, earliest, group, lanes.size))
  no_more_leave_than_live_there(scenario, groups, homes)
  no_more_arrive_than_fit(scenario, groups, shelters)
  the_lanes_limit_crossings(scenario, groups, earliest, lanes.size)
  prove place_limits(places, minute, earliest, earliest.size)
    == people_in(places, homes) + room_in(places, shelters)
}
