// The rules that every plan has to obey, and the check that it does. This shares no code with the
// planner, so that a slip there can't hide itself here.
import ./neighborhood { Lane }
import ./scenario { Scenario }

// A walk down one lane, which is entered in minute `start` and left in minute `end`. A large plan
// has millions of these, so the fields are narrow.
pub data Leg is Ordered { lane: u16, from: u16, to: u16, start: u32, end: u32 }

// People who walk together from their block to a shelter. They may wait between two legs.
pub data Group { people: Size, legs: List<Leg> } where legs.size > 0

pub fn Group.home(self) -> Size { @legs[0].from }
pub fn Group.shelter(self) -> Size { @legs[@legs.size - 1].to }
pub fn Group.departure(self) -> Size { @legs[0].start }
pub fn Group.arrival(self) -> Size { @legs[@legs.size - 1].end }

// Every leg is on a real lane that's open, and takes that lane's walking time.
pub spec fn uses_only_open_lanes(scenario: Scenario, group: Group) -> Bool {
  every leg in group.legs {
    not scenario.closed.has(leg.lane)
      and scenario.neighborhood.lanes.get(leg.lane) is some(lane)
      and leg.end == leg.start + lane.minutes
      and ((leg.from == lane.from and leg.to == lane.to)
        or (leg.from == lane.to and leg.to == lane.from))
  }
}

// Every leg begins where the last one ended, and not before it did.
pub spec fn never_jumps(group: Group) -> Bool {
  every i in 1..group.legs.size {
    group.legs[i].from == group.legs[i - 1].to and group.legs[i].start >= group.legs[i - 1].end
  }
}

pub spec fn entering(groups: [Group], lane: Size, minute: Size) -> Int {
  groups.sum(group => entering_by(group.legs, group.people, lane, minute))
}

pub spec fn entering_by(legs: [Leg], people: Size, lane: Size, minute: Size) -> Int {
  legs.sum(leg => if leg.lane == lane and leg.start == minute { people } else { 0 })
}

pub spec fn arriving(groups: [Group], place: Int) -> Int {
  groups.sum(group => if group.shelter() == place { group.people } else { 0 })
}

pub spec fn leaving(groups: [Group], place: Int) -> Int {
  groups.sum(group => if group.home() == place { group.people } else { 0 })
}

pub spec fn no_lane_is_overfull(scenario: Scenario, groups: [Group]) -> Bool {
  every number, lane in scenario.neighborhood.lanes {
    every minute: Size { entering(groups, number, minute) <= lane.capacity }
  }
}

// A block has no room, so this also says that nobody's walk ends at a block.
pub spec fn no_shelter_is_overfull(scenario: Scenario, groups: [Group]) -> Bool {
  every number, place in scenario.neighborhood.places { arriving(groups, number) <= place.room }
}

pub spec fn nobody_leaves_twice(scenario: Scenario, groups: [Group]) -> Bool {
  every number, place in scenario.neighborhood.places { leaving(groups, number) <= place.people }
}

pub spec fn obeys_every_rule(scenario: Scenario, groups: [Group]) -> Bool {
  groups.all(group => uses_only_open_lanes(scenario, group) and never_jumps(group))
    and no_lane_is_overfull(scenario, groups)
    and no_shelter_is_overfull(scenario, groups)
    and nobody_leaves_twice(scenario, groups)
}

pub fn is_safe(scenario: Scenario, groups: [Group]) -> Bool {
  claim if result { obeys_every_rule(scenario, groups) }

  groups.all(group => is_walkable(scenario, group))
    and fits_lanes(scenario, groups)
    and fits_places(scenario, groups)
}

fn is_walkable(scenario: Scenario, group: Group) -> Bool {
  claim if result { uses_only_open_lanes(scenario, group) and never_jumps(group) }

  for i, leg in group.legs {
    lane = scenario.neighborhood.lanes.get(leg.lane) else return false
    if scenario.closed.has(leg.lane) or not leg.follows(lane) { return false }
    if i > 0 and (leg.from != group.legs[i - 1].to or leg.start < group.legs[i - 1].end) {
      return false
    }
  }

  true
}

fn Leg.follows(self, lane: Lane) -> Bool {
  @end - @start == lane.minutes
    and ((@from, @to) == (lane.from, lane.to) or (@from, @to) == (lane.to, lane.from))
}

fn fits_lanes(scenario: Scenario, groups: [Group]) -> Bool {
  claim if result { no_lane_is_overfull(scenario, groups) }

  var entered = Map<(Size, Size), Int>()
  for i, group in groups {
    invariant every lane: Size, minute: Size {
      (entered.get((lane, minute)) else 0) == entering(groups[..i], lane, minute)
    }

    for j, leg in group.legs {
      invariant every lane: Size, minute: Size {
        (entered.get((lane, minute)) else 0)
          == entering(groups[..i], lane, minute)
            + entering_by(group.legs[..j], group.people, lane, minute)
      }

      entered.get_or_insert((leg.lane, leg.start), 0) += group.people
    }
  }

  entered.all(((lane, _), people) => people <= scenario.neighborhood.lanes[lane].capacity)
}

fn fits_places(scenario: Scenario, groups: [Group]) -> Bool {
  claim if result {
    no_shelter_is_overfull(scenario, groups) and nobody_leaves_twice(scenario, groups)
  }

  places = scenario.neighborhood.places
  var left = List.filled(places.size, 0), arrived = List.filled(places.size, 0)
  for i, group in groups {
    invariant every place in 0..places.size {
      left[place] == leaving(groups[..i], place) and arrived[place] == arriving(groups[..i], place)
    }

    left[group.home()] += group.people
    arrived[group.shelter()] += group.people
  }

  for number, place in places {
    if left[number] > place.people or arrived[number] > place.room { return false }
  }

  true
}
