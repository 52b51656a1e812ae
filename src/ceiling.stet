// What no plan can beat. These claims range over every plan that obeys the safety rules, and not
// just those that the planner would make.
part proofs/ceiling

import ./neighborhood { Place }
import ./safety { Group, arriving, leaving, obeys_every_rule }
import ./scenario { Scenario, is_sealed, shortfall, strands }

pub spec fn population(scenario: Scenario) -> Int {
  scenario.neighborhood.places.sum(place => place.people)
}

pub spec fn headcount(groups: [Group]) -> Int { groups.sum(group => group.people) }

// However long it took, no plan could shelter more than `count` people.
pub spec fn no_plan_shelters_more(scenario: Scenario, count: Int) -> Bool {
  every groups: List<Group> {
    if obeys_every_rule(scenario, groups) { headcount(groups) <= count }
  }
}

// The stranded count is never too high, so it can't excuse leaving anyone at home.
pub proof fn every_plan_leaves_the_stranded(scenario: Scenario, stranded: Int) {
  require strands(scenario, stranded)
  claim no_plan_shelters_more(scenario, population(scenario) - stranded)

  prove every groups: List<Group>, inside: List<Bool> {
    if obeys_every_rule(scenario, groups) and is_sealed(scenario, inside) {
      headcount(groups) <= population(scenario) - shortfall(scenario.neighborhood.places, inside)
    }
  } by {
    shortfall_stays_home(scenario, groups, inside)
  }
}
