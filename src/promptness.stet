// The rule that a finished plan keeps nobody waiting without need, and the check that it doesn't.
// Like the safety check, this shares no code with what makes the plan.
import ./neighborhood { Lane }
import ./safety { Group, Leg, entering, entering_by, never_jumps, uses_only_open_lanes }
import ./scenario { Scenario }

// Nobody could arrive sooner by their own route, while everyone else's walks stay as they are.
pub spec fn is_prompt(scenario: Scenario, groups: [Group]) -> Bool {
  every own in groups { cannot_be_sooner(scenario, groups, own) }
}

spec fn cannot_be_sooner(scenario: Scenario, groups: [Group], own: Group) -> Bool {
  every other: Group {
    if could_walk_instead(scenario, groups, own, other) { other.arrival() >= own.arrival() }
  }
}

// Someone in `own` could take the same lanes in the minutes of `other`. In each lane they either
// keep the place that they have, or take one that's free.
spec fn could_walk_instead(scenario: Scenario, groups: [Group], own: Group, other: Group) -> Bool {
  uses_only_open_lanes(scenario, other)
    and never_jumps(other)
    and other.legs.size == own.legs.size
    and every i, leg in other.legs {
      kept = own.legs[i]
      leg.lane == kept.lane
        and leg.from == kept.from
        and (leg.start == kept.start or is_free(scenario, groups, leg))
    }
}

spec fn is_free(scenario: Scenario, groups: [Group], leg: Leg) -> Bool {
  scenario.neighborhood.lanes.get(leg.lane) is some(lane)
    and entering(groups, leg.lane, leg.start) < lane.capacity
    and not groups.any(
      group => is_met(group.legs, group.people, leg.lane, leg.from, leg.start, lane.minutes)
    )
}

// Whoever enters the lane from this end in minute `start` meets these people head-on.
spec fn is_met(legs: [Leg], people: Size, lane: Int, from: Int, start: Int, minutes: Int) -> Bool {
  people > 0
    and legs.any(
      leg => leg.lane == lane
        and leg.from != from
        and leg.start < start + minutes
        and start < leg.end
    )
}

// One lane in one minute: how many enter it, and whether someone who entered at either end would
// meet others head-on.
data Slot { entered: u16 = 0, is_met_at_from: Bool = false, is_met_at_to: Bool = false }

pub fn keeps_nobody_waiting(scenario: Scenario, groups: [Group], last_minute: Size) -> Bool {
  claim if result { is_prompt(scenario, groups) }

  slots = fill_slots(scenario, groups, last_minute)
  groups.all(group => is_soonest(scenario, groups, slots, group))
}

// The slots have these groups in them, and `people` more who walk `legs`.
spec fn records(
  slots: [List<Slot>],
  lanes: [Lane],
  groups: [Group],
  legs: [Leg],
  people: Size,
) -> Bool {
  slots.size == lanes.size and every number, lane in lanes {
    every minute, slot in slots[number] {
      slot.entered == entering(groups, number, minute) + entering_by(legs, people, number, minute)
        and (not slot.is_met_at_from
          or is_met(legs, people, number, lane.from, minute, lane.minutes)
          or groups.any(
            group => is_met(group.legs, group.people, number, lane.from, minute, lane.minutes)
          ))
        and (not slot.is_met_at_to
          or is_met(legs, people, number, lane.to, minute, lane.minutes)
          or groups.any(
            group => is_met(group.legs, group.people, number, lane.to, minute, lane.minutes)
          ))
    }
  }
}

fn fill_slots(scenario: Scenario, groups: [Group], last_minute: Size) -> List<List<Slot>> {
  claim records(result, scenario.neighborhood.lanes, groups, [], 0)

  lanes = scenario.neighborhood.lanes
  var slots = List.filled(lanes.size, List.filled(last_minute + 1, Slot {}))
  for i, group in groups {
    invariant records(slots, lanes, groups[..i], [], 0)

    for j, leg in group.legs {
      invariant records(slots, lanes, groups[..i], group.legs[..j], group.people)

      add_leg(edit slots[leg.lane], lanes[leg.lane], leg, group.people)
    }
  }

  slots
}

fn add_leg(edit slots: [Slot], lane: Lane, leg: Leg, people: Size) {
  claim every minute, slot in slots {
    before = (old slots)[minute]
    overlaps = people > 0 and leg.start < minute + lane.minutes and minute < leg.end
    slot.entered == before.entered + (if leg.start == minute { people } else { 0 })
      and slot.is_met_at_from == (before.is_met_at_from or (overlaps and leg.from != lane.from))
      and slot.is_met_at_to == (before.is_met_at_to or (overlaps and leg.from != lane.to))
  }

  if people == 0 { return }
  for minute in max(leg.start - lane.minutes + 1, 0)..leg.end {
    if leg.from != lane.from { slots[minute].is_met_at_from = true }
    if leg.from != lane.to { slots[minute].is_met_at_to = true }
  }

  slots[leg.start].entered += u16(people)
}

// Walks the group's route, entering each lane in the first minute that it could.
fn is_soonest(scenario: Scenario, groups: [Group], slots: [List<Slot>], own: Group) -> Bool {
  proved require records(slots, scenario.neighborhood.lanes, groups, [], 0)
  claim if result { cannot_be_sooner(scenario, groups, own) }

  var now = 0
  for i, leg in own.legs {
    invariant i > 0 or now == 0
    invariant every other: Group {
      if i > 0 and could_walk_instead(scenario, groups, own, other) { other.legs[i - 1].end >= now }
    }

    now = first_free_minute(scenario, groups, slots, leg, now)
      + scenario.neighborhood.lanes[leg.lane].minutes
  }

  now >= own.arrival()
}

fn first_free_minute(
  scenario: Scenario,
  groups: [Group],
  slots: [List<Slot>],
  kept: Leg,
  now: Int,
) -> Int {
  proved require records(slots, scenario.neighborhood.lanes, groups, [], 0)
  claim result <= kept.start
  claim every leg: Leg {
    if leg.lane == kept.lane and leg.from == kept.from and now <= leg.start < result {
      not is_free(scenario, groups, leg)
    }
  }

  lane = scenario.neighborhood.lanes[kept.lane]
  for minute in now..kept.start {
    slot = slots[kept.lane][minute]
    is_met_here = (kept.from == lane.from and slot.is_met_at_from)
      or (kept.from == lane.to and slot.is_met_at_to)
    if slot.entered < lane.capacity and not is_met_here { return minute }
  }

  kept.start
}
