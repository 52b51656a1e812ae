// Slow, plain checks of a plan, for the other tests. They share no code with what makes the plan.
import ./plan { Plan }
import ./safety { Group }
import ./scenario { Scenario }

// Whether one more person could enter the lane from this end, without getting in anyone's way.
pub fn has_room(
  scenario: Scenario,
  groups: [Group],
  number: Size,
  from: Size,
  start: Size,
) -> Bool {
  lane = scenario.neighborhood.lanes[number]
  var entering = 0
  for group in groups {
    for leg in group.legs {
      if leg.lane != number { continue }
      if leg.from != from and leg.start < start + lane.minutes and start < leg.end { return false }
      if leg.start == start { entering += group.people }
    }
  }

  entering < lane.capacity and not scenario.closed.has(number)
}

pub fn expect_no_loops_or_head_on_meetings(plan: Plan) {
  for group in plan.groups {
    expect Set.of(group.legs.map(leg => Size(leg.to)) + [group.home()]).size == group.legs.size + 1
  }

  legs = plan.groups.flat_map(group => group.legs)
  for a in legs {
    expect not legs.any(
      b => a.lane == b.lane and a.from == b.to and a.start < b.end and b.start < a.end
    )
  }
}
