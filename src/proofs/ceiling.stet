// Why no plan can beat a ceiling.
part of ceiling

spec fn is_marked(marks: [Bool], place: Int) -> Bool { marks.get(place) == true }

spec fn if_marked(marks: [Bool], place: Int, people: Int) -> Int {
  if is_marked(marks, place) { people } else { 0 }
}

spec fn people_in(places: [Place], marks: [Bool]) -> Int {
  range_list(0, places.size).sum(place => if_marked(marks, place, places[place].people))
}

spec fn room_in(places: [Place], marks: [Bool]) -> Int {
  range_list(0, places.size).sum(place => if_marked(marks, place, places[place].room))
}

spec fn coming_from(groups: [Group], marks: [Bool]) -> Int {
  groups.sum(group => if_marked(marks, group.home(), group.people))
}

spec fn going_to(groups: [Group], marks: [Bool]) -> Int {
  groups.sum(group => if_marked(marks, group.shelter(), group.people))
}

// What the people who are at `at` add to a marked place's count.
spec fn share(marks: [Bool], place: Int, at: Int, people: Int) -> Int {
  if place == at { if_marked(marks, place, people) } else { 0 }
}

proof fn counted_once(marks: [Bool], at: Int, people: Int) {
  claim range_list(0, marks.size).sum(place => share(marks, place, at, people))
    == if_marked(marks, at, people)

  if 0 <= at < marks.size {
    sum_differs_at(range_list(0, marks.size), at, place => share(marks, place, at, people), _ => 0)
  }
}

proof fn no_more_leave_than_live_there(scenario: Scenario, groups: [Group], marks: [Bool]) {
  require safety.nobody_leaves_twice(scenario, groups)
  require marks.size == scenario.neighborhood.places.size
  claim coming_from(groups, marks) <= people_in(scenario.neighborhood.places, marks)

  places = range_list(0, marks.size)
  prove every group in groups {
    places.sum(place => share(marks, place, group.home(), group.people))
      == if_marked(marks, group.home(), group.people)
  } by {
    counted_once(marks, group.home(), group.people)
  }

  sum_by_rows_or_columns(
    groups,
    places,
    (group, place) => share(marks, place, group.home(), group.people),
    group => if_marked(marks, group.home(), group.people),
    place => if_marked(marks, place, leaving(groups, place)),
  )
}

proof fn no_more_arrive_than_fit(scenario: Scenario, groups: [Group], marks: [Bool]) {
  require safety.no_shelter_is_overfull(scenario, groups)
  require marks.size == scenario.neighborhood.places.size
  claim going_to(groups, marks) <= room_in(scenario.neighborhood.places, marks)

  places = range_list(0, marks.size)
  prove every group in groups {
    places.sum(place => share(marks, place, group.shelter(), group.people))
      == if_marked(marks, group.shelter(), group.people)
  } by {
    counted_once(marks, group.shelter(), group.people)
  }

  sum_by_rows_or_columns(
    groups,
    places,
    (group, place) => share(marks, place, group.shelter(), group.people),
    group => if_marked(marks, group.shelter(), group.people),
    place => if_marked(marks, place, arriving(groups, place)),
  )
}

proof fn no_walk_breaks_a_seal(scenario: Scenario, group: Group, inside: [Bool], last: Int) {
  require is_sealed(scenario, inside), 0 <= last < group.legs.size
  require safety.uses_only_open_lanes(scenario, group), safety.never_jumps(group)
  claim group.home() < inside.size
    and is_marked(inside, group.home()) == is_marked(inside, group.legs[last].to)

  if last > 0 { no_walk_breaks_a_seal(scenario, group, inside, last - 1) }
}

// Each group either starts outside the seal, or takes up room inside it.
proof fn shortfall_stays_home(scenario: Scenario, groups: [Group], inside: [Bool]) {
  require obeys_every_rule(scenario, groups), is_sealed(scenario, inside)
  claim headcount(groups) <= population(scenario) - shortfall(scenario.neighborhood.places, inside)

  places = scenario.neighborhood.places
  outside = inside.map(is_inside => not is_inside)
  prove every group in groups {
    is_marked(outside, group.home()) or is_marked(inside, group.shelter())
  } by {
    no_walk_breaks_a_seal(scenario, group, inside, group.legs.size - 1)
  }

  prove headcount(groups) <= coming_from(groups, outside) + going_to(groups, inside)
  no_more_leave_than_live_there(scenario, groups, outside)
  no_more_arrive_than_fit(scenario, groups, inside)
  prove people_in(places, outside) + room_in(places, inside)
    == population(scenario) - shortfall(places, inside)
}
