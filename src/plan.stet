// A plan that has passed the safety check, and where it has everyone in each minute.
import ./ceiling { arrived_by, headcount, no_plan_shelters_more }
import ./outcome { Census }
import ./safety { Group, Leg }
import ./scenario { Scenario, population, strands }

// Anyone who isn't in a group stays at home. A plan that was cut short leaves more people there
// than are stranded.
pub type Plan {
  pub readonly scenario: Scenario,
  pub readonly groups: List<Group>,
  pub readonly stranded: Size,
  // Those who could be sheltered, but aren't in a group yet.
  pub readonly unplanned: Size,
}
  claim safety.obeys_every_rule(@scenario, @groups)
  claim headcount(@groups) + @stranded + @unplanned == population(@scenario)
  claim strands(@scenario, @stranded)

// Only a bug in the planner can cause the panic, and then no plan is better than a wrong one.
pub fn Plan.new(take scenario: Scenario, take groups: List<Group>) -> Plan {
  claim identical(result.scenario, scenario) and identical(result.groups, groups)

  if not safety.is_safe(scenario, groups) { panic("the planner proposed an unsafe plan") }
  stranded = scenario.stranded()
  unplanned = scenario.neighborhood.population() - stranded - groups.sum(group => group.people)
  Plan { scenario, groups, stranded, unplanned }
}

pub spec fn Plan.is_counted_by(self, census: Census, minute: Int) -> Bool {
  // Every person is counted exactly once.
  census.waiting + census.walking + census.sheltered + census.stranded == population(@scenario)
    and census.stranded == @stranded
    and census.minute == minute
    // Nobody counts as sheltered before arriving, and everybody does afterward.
    and census.sheltered == arrived_by(@groups, minute)
    // Those who are in a lane are walking, and so anyone else who has yet to arrive is waiting.
    and census.walking == in_lanes(@groups, minute)
}

// This goes over each group once, since a large plan is too slow to go over for every minute.
pub fn Plan.timeline(self, last_minute: Size) -> List<Census> {
  claim result.size == last_minute + 1
  claim every minute, census in result { @is_counted_by(census, minute) }

  var walking = List.filled(last_minute + 1, 0), sheltered = List.filled(last_minute + 1, 0)
  for i, group in @groups {
    invariant every minute, people in walking { people == in_lanes(@groups[..i], minute) }
    invariant every minute, people in sheltered { people == arrived_by(@groups[..i], minute) }

    count_walkers(edit walking, @scenario, group)
    add_between(edit sheltered, group.arrival(), last_minute + 1, group.people)
  }

  not_stranded = @sheltered() + @unplanned
  List.filled_by(last_minute + 1, minute => Census {
    minute,
    waiting: not_stranded - walking[minute] - sheltered[minute],
    walking: walking[minute],
    sheltered: sheltered[minute],
    stranded: @stranded,
  })
}

fn count_walkers(edit walking: [Int], scenario: Scenario, group: Group) {
  proved require safety.uses_only_open_lanes(scenario, group), safety.never_jumps(group)
  claim every minute, people in walking {
    people
      == (old walking)[minute] + if is_in_a_lane(group.legs, minute) { group.people } else { 0 }
  }

  for leg in group.legs { add_between(edit walking, leg.start, leg.end, group.people) }
}

// Adds to the counts of the minutes in `from..until`, as far as the timeline goes.
fn add_between(edit counts: [Int], from: Size, until: Size, people: Size) {
  claim every minute, count in counts {
    count == (old counts)[minute] + if from <= minute < until { people } else { 0 }
  }

  for minute in from..min(until, counts.size) { counts[minute] += people }
}

spec fn is_in_a_lane(legs: [Leg], minute: Int) -> Bool {
  legs.any(leg => leg.start <= minute < leg.end)
}

spec fn in_lanes(groups: [Group], minute: Int) -> Int {
  groups.sum(group => if is_in_a_lane(group.legs, minute) { group.people } else { 0 })
}

pub spec fn Plan.leaves_nobody_out(self) -> Bool {
  headcount(@groups) + @stranded == population(@scenario)
}

// The minute in which the last person arrives, or none if the plan leaves out anyone who isn't
// stranded.
pub fn Plan.finishing_minute(self) -> Size? {
  claim (result is not none) == @leaves_nobody_out()
  claim if result is some(minute) {
    arrived_by(@groups, minute) + @stranded == population(@scenario)
  }

  claim if result is some(minute) { ends_in(@groups, minute) }

  // Nobody is left at home who could have been sheltered.
  claim if result is not none { no_plan_shelters_more(@scenario, headcount(@groups)) }

  proof ceiling.every_plan_leaves_the_stranded(@scenario, @stranded)
  if @unplanned > 0 { return none }
  @last_arrival()
}

// The last group arrives in this minute. With no groups, it's minute 0.
pub spec fn ends_in(groups: [Group], minute: Int) -> Bool {
  groups.all(group => group.arrival() <= minute)
    and if groups.is_empty() { minute == 0 } else { groups.any(group => group.arrival() == minute) }
}

pub fn Plan.last_arrival(self) -> Size {
  claim ends_in(@groups, result)

  @groups.map(group => group.arrival()).max() else 0
}

pub fn Plan.sheltered(self) -> Size { @groups.sum(group => group.people) }
