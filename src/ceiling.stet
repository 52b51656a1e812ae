// What no plan can beat. These claims range over every plan that obeys the safety rules, and not
// just those that the planner would make.
part proofs/ceiling

import ./neighborhood { Lane, Place }
import ./safety { Group, Leg, arriving, entering, leaving, obeys_every_rule }
import ./scenario { Scenario, is_sealed, population, shortfall, strands }

pub spec fn headcount(groups: [Group]) -> Int { groups.sum(group => group.people) }

pub spec fn arrived_by(groups: [Group], minute: Int) -> Int {
  groups.sum(group => if group.arrival() <= minute { group.people } else { 0 })
}

// However long it took, no plan could shelter more than `count` people.
pub spec fn no_plan_shelters_more(scenario: Scenario, count: Int) -> Bool {
  every groups: List<Group> {
    if obeys_every_rule(scenario, groups) { headcount(groups) <= count }
  }
}

// The stranded count is never too high, so it can't excuse leaving anyone at home.
pub proof fn every_plan_leaves_the_stranded(scenario: Scenario, stranded: Int) {
  require strands(scenario, stranded)
  claim no_plan_shelters_more(scenario, population(scenario) - stranded)

  prove every groups: List<Group>, inside: List<Bool> {
    if obeys_every_rule(scenario, groups) and is_sealed(scenario, inside) {
      headcount(groups) <= population(scenario) - shortfall(scenario.neighborhood.places, inside)
    }
  } by {
    shortfall_stays_home(scenario, groups, inside)
  }
}

// No plan could have `count` people sheltered by this minute.
pub spec fn is_too_soon(scenario: Scenario, minute: Int, count: Int) -> Bool {
  every groups: List<Group> {
    if obeys_every_rule(scenario, groups) { arrived_by(groups, minute) < count }
  }
}

// A limit on how many can be sheltered by `minute`. It's a true limit whatever `earliest` holds, so
// nothing here trusts the planner. The planner's cut just makes it as low as it can be.
//
// Call someone early if they're at a place before its `earliest` minute. Whoever is sheltered in
// time was early at home, or became early by walking down a lane, or is in a shelter where they
// needn't be.
pub fn most_sheltered_by(scenario: Scenario, minute: Size, earliest: [Size]) -> Int {
  require earliest.size == scenario.neighborhood.places.size
  claim is_too_soon(scenario, minute, result + 1)

  var most = 0
  for number, place in scenario.neighborhood.places {
    // So far it counts those who are early at home, and the shelters where nobody need be early.
    invariant most == place_limits(scenario.neighborhood.places, minute, earliest, number)

    if earliest[number] > 0 { most += place.people }
    if earliest[number] <= minute { most += place.room }
  }

  spec from_places = most
  for number, lane in scenario.neighborhood.lanes {
    invariant most == from_places + lane_limits(scenario, earliest, number)

    lead = (earliest[lane.to] - earliest[lane.from]).abs() - lane.minutes
    if lead > 0 and not scenario.closed.has(number) { most += lead * lane.capacity }
  }

  prove every groups: List<Group> {
    if obeys_every_rule(scenario, groups) { arrived_by(groups, minute) <= most }
  } by {
    everyone_passes_the_cut(scenario, groups, minute, earliest)
  }

  most
}
