// When room is short, gives it to those who can arrive first.
//
// The planner only minds how many are sheltered. When it moves people on to a farther shelter, it
// gives their places to whoever lives nearest, even if they have to queue for so long that someone
// else would get there sooner. So here the last to arrive at a shelter makes way for anyone at home
// who can beat them. That changes no shelter's count, and it ends because arrivals only get
// earlier.
import graph
import ./positions { positions_where }
import ./safety { Group, Leg }
import ./scenario { Scenario }
import ./traffic { Traffic }

type Seating {
  // For each place, its people who have no route.
  at_home: List<Size>,
  // For each place, the groups that are sheltered there, with the last to arrive on top.
  guests: List<Heap<Group>>,
}

// `groups` is a finished plan, and `traffic` is theirs. Returns false if nobody had to make way.
pub fn give_room(scenario: Scenario, edit traffic: Traffic, edit groups: List<Group>) -> Bool {
  places = scenario.neighborhood.places
  var seating = Seating {
    at_home: places.map(place => Size(place.people)),
    guests: List.filled(places.size, Heap<Group>()),
  }

  for group in replace(edit groups, []) { seating.admit(group) }

  var search = graph.Search.new(places.size), has_swapped = false
  while seating.swap_some(edit traffic, edit search) { has_swapped = true }

  for edit guests in seating.guests { groups.append(replace(edit guests, Heap()).into_list()) }
  has_swapped
}

fn is_later(a: Group, b: Group) -> Bool { a.arrival() > b.arrival() }

fn Seating.admit(edit self, take group: Group) {
  @at_home[group.home()] -= group.people
  shelter = group.shelter()
  @guests[shelter].push(group, is_later)
}

// Sends home up to `at_most` of the shelter's last group, and returns how many.
fn Seating.turn_away(edit self, edit traffic: Traffic, shelter: Size, at_most: Size) -> Size {
  var last = @guests[shelter].pop(is_later) else panic("the shelter is empty")
  people = min(last.people, at_most)
  @at_home[last.home()] += people
  traffic.add_along(last.legs, -people)
  last.people -= people
  if last.people > 0 { @guests[shelter].push(last, is_later) }
  people
}

// Makes at most one swap at each shelter. Returns false if there were none to make.
fn Seating.swap_some(edit self, edit traffic: Traffic, edit search: graph.Search) -> Bool {
  @find_quickest_walks(traffic, edit search)
  var has_swapped = false
  for shelter in 0..@guests.size {
    last_arrival = @guests[shelter].peek()?.arrival() else continue
    if search.paths.cost(shelter) is some(arrival) and arrival < last_arrival {
      legs = walk_to(traffic, shelter, search.paths)

      // An earlier swap may have taken the people or the lanes that this one needs.
      var spare = @at_home[legs[0].from]
      for leg in legs { spare = min(spare, traffic.spare_room(leg)) }
      if spare == 0 { continue }
      people = @turn_away(edit traffic, shelter, spare)
      traffic.add_along(legs, people)
      @admit(Group { people, legs })
      has_swapped = true
    }
  }

  has_swapped
}

// A place's cost is the first minute in which someone at home can be there, in nobody's way.
fn Seating.find_quickest_walks(self, traffic: Traffic, edit search: graph.Search) {
  homes = positions_where(@at_home.size, place => @at_home[place] > 0)

  // allow(slow-guard): it visits each start once, as the search itself does.
  search.start(homes.map(home => graph.Step { to: home, cost: 0 }))
  while search.next() is some((place, now)) {
    for number in traffic.ways_from[place] {
      way = traffic.ways[number]
      arrives_before = search.paths.cost(way.to) else traffic.entering.size - 1
      start = traffic.first_opening(number, now, arrives_before - way.minutes) else continue
      cost = u32(start + way.minutes - now)
      _ = search.relax(graph.Step { to: way.to, cost, edge: u32(number) })
    }
  }
}

fn walk_to(traffic: Traffic, shelter: Size, paths: graph.ShortestPaths) -> List<Leg> {
  path = paths.path(shelter) else panic("the shelter wasn't reached")
  path.edges.map(number => {
    way = traffic.ways[number]
    end = paths.cost(way.to) else panic("a place on the path wasn't reached")
    way.leg(end - way.minutes)
  })
}
