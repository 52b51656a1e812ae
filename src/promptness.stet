// The rule that a finished plan keeps nobody waiting without need.
import ./safety { Group, Leg, entering, never_jumps, uses_only_open_lanes }
import ./scenario { Scenario }

// Nobody could arrive sooner by their own route, while everyone else's walks stay as they are.
pub spec fn is_prompt(scenario: Scenario, groups: [Group]) -> Bool {
  every own in groups { cannot_be_sooner(scenario, groups, own) }
}

spec fn cannot_be_sooner(scenario: Scenario, groups: [Group], own: Group) -> Bool {
  every other: Group {
    if could_walk_instead(scenario, groups, own, other) { other.arrival() >= own.arrival() }
  }
}

// Someone in `own` could take the same lanes in the minutes of `other`. In each lane they either
// keep the place that they have, or take one that's free.
spec fn could_walk_instead(scenario: Scenario, groups: [Group], own: Group, other: Group) -> Bool {
  uses_only_open_lanes(scenario, other)
    and never_jumps(other)
    and other.legs.size == own.legs.size
    and every i, leg in other.legs {
      kept = own.legs[i]
      leg.lane == kept.lane
        and leg.from == kept.from
        and (leg.start == kept.start or is_free(scenario, groups, leg))
    }
}

spec fn is_free(scenario: Scenario, groups: [Group], leg: Leg) -> Bool {
  scenario.neighborhood.lanes.get(leg.lane) is some(lane)
    and entering(groups, leg.lane, leg.start) < lane.capacity
    and not groups.any(group => group.people > 0 and group.legs.any(other => meets(leg, other)))
}

spec fn meets(a: Leg, b: Leg) -> Bool {
  a.lane == b.lane and a.from != b.from and a.start < b.end and b.start < a.end
}
