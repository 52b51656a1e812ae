// A plan that has passed the safety check, and where it has everyone in each minute.
import json { Json }
import ./ceiling { arrived_by, headcount, no_plan_shelters_more, population }
import ./safety { Group }
import ./scenario { Scenario, strands }

// Anyone who isn't in a group stays at home. A plan that was cut short leaves more people there
// than are stranded.
pub type Plan {
  pub readonly scenario: Scenario,
  pub readonly groups: List<Group>,
  pub readonly stranded: Size,
  // Those who could be sheltered, but aren't in a group yet.
  pub readonly unplanned: Size,
}
  claim safety.obeys_every_rule(@scenario, @groups)
  claim headcount(@groups) + @stranded + @unplanned == population(@scenario)
  claim strands(@scenario, @stranded)

// Only a bug in the planner can cause the panic, and then no plan is better than a wrong one.
pub fn Plan.new(take scenario: Scenario, take groups: List<Group>) -> Plan {
  claim identical(result.scenario, scenario) and identical(result.groups, groups)

  if not safety.is_safe(scenario, groups) { panic("the planner proposed an unsafe plan") }
  stranded = scenario.stranded()
  unplanned = scenario.neighborhood.population() - stranded - groups.sum(group => group.people)
  Plan { scenario, groups, stranded, unplanned }
}

pub data Census is Json {
  minute: Size,
  waiting: Size,
  walking: Size,
  sheltered: Size,
  stranded: Size,
}

type Activity = waiting | walking | sheltered

fn activity(group: Group, minute: Size) -> Activity {
  if minute >= group.arrival() { return :sheltered }
  if minute < group.departure() { return :waiting }
  if group.legs.any(leg => leg.start <= minute < leg.end) { :walking } else { :waiting }
}

pub fn Plan.census(self, minute: Size) -> Census {
  // Every person is counted exactly once.
  claim result.waiting + result.walking + result.sheltered + result.stranded
    == population(@scenario)
  claim result.stranded == @stranded and result.minute == minute

  // Nobody counts as sheltered before arriving, and everybody does afterward.
  claim result.sheltered == arrived_by(@groups, minute)

  // Those who are in a lane are walking, and so anyone else who has yet to arrive is waiting.
  claim result.walking == in_lanes(@groups, minute)

  var census = Census { minute, waiting: @unplanned, walking: 0, sheltered: 0, stranded: @stranded }
  for i, group in @groups {
    invariant census.waiting + census.walking + census.sheltered
      == @unplanned + @groups[..i].sum(counted => counted.people)

    proof legs_are_in_order(@scenario, group)
    match activity(group, minute) {
      :waiting => census.waiting += group.people
      :walking => census.walking += group.people
      :sheltered => census.sheltered += group.people
    }
  }

  census
}

spec fn in_lanes(groups: [Group], minute: Size) -> Int {
  groups.sum(group => if group.legs.any(leg => leg.start <= minute < leg.end) {
    group.people
  } else {
    0
  })
}

// Nobody is in a lane before setting off, or after arriving.
proof fn legs_are_in_order(scenario: Scenario, group: Group) {
  require safety.uses_only_open_lanes(scenario, group), safety.never_jumps(group)
  claim every leg in group.legs {
    group.departure() <= leg.start and leg.end <= group.arrival()
  }
}

pub spec fn Plan.leaves_nobody_out(self) -> Bool {
  headcount(@groups) + @stranded == population(@scenario)
}

// The minute in which the last person arrives, or none if the plan leaves out anyone who isn't
// stranded.
pub fn Plan.finishing_minute(self) -> Size? {
  claim (result is not none) == @leaves_nobody_out()
  claim if result is some(minute) {
    arrived_by(@groups, minute) + @stranded == population(@scenario)
  }

  claim if result is some(minute) { ends_in(@groups, minute) }

  // Nobody is left at home who could have been sheltered.
  claim if result is not none { no_plan_shelters_more(@scenario, headcount(@groups)) }

  proof ceiling.every_plan_leaves_the_stranded(@scenario, @stranded)
  if @unplanned > 0 { return none }
  @last_arrival()
}

// The last group arrives in this minute. With no groups, it's minute 0.
pub spec fn ends_in(groups: [Group], minute: Int) -> Bool {
  groups.all(group => group.arrival() <= minute)
    and if groups.is_empty() { minute == 0 } else { groups.any(group => group.arrival() == minute) }
}

pub fn Plan.last_arrival(self) -> Size {
  claim ends_in(@groups, result)

  @groups.map(group => group.arrival()).max() else 0
}

pub fn Plan.sheltered(self) -> Size { @groups.sum(group => group.people) }
