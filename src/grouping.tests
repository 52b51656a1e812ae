import ./plan { Plan }
import ./plan_checks { expect_no_loops_or_head_on_meetings }
import ./runs { run_planner }
import ./samples { build, closing, random_scenario }
import ./scenario { Scenario }

fn plan_of(planner: Planner) -> Plan { Plan(planner.scenario, groups_of(planner)) }

test "a block leaves in groups, as fast as the narrowest lane on its way allows" {
  lanes = [("a", "corner", 1, 50), ("corner", "s", 2, 10)]
  plan = plan_of(run_planner(closing(build([("a", 15), ("corner", 0)], [("s", 99)], lanes))))
  expect plan.groups.map(group => (group.people, group.legs.map(leg => Int(leg.start))))
    == [(10, [0, 1]), (5, [1, 2])]
}

test "those who find a shelter full walk on to the next" {
  lanes = [("a", "near", 1, 10), ("near", "far", 2, 10)]
  plan = plan_of(run_planner(closing(build([("a", 10)], [("near", 4), ("far", 99)], lanes))))
  expect plan.groups.map(group => (group.people, group.shelter(), group.arrival()))
    == [(4, 1, 1), (6, 2, 3)]
}

test "a walk that comes back to a place becomes a wait there" {
  var band = Band { people: 1 }
  for start, (from, to) in [(0, 1), (1, 2), (2, 1), (1, 3)] {
    band.walk(Way { lane: start, from, to, minutes: 1, capacity: 1 }, start)
  }

  expect band.legs.map(leg => (leg.from, leg.to, leg.start)) == [(0, 1, 0), (1, 3, 3)]
}

// A call can be stopped after any search, so each of those states has to make a safe plan, in
// which nobody sets off who can't arrive in the time allowed.
fn expect_a_plan_after_every_search(scenario: Scenario) {
  var planner = Planner(scenario)
  loop {
    plan = plan_of(planner)
    expect plan.timeline(planner.minute)[planner.minute].sheltered == planner.sheltered
    expect plan.sheltered() == planner.sheltered
    expect plan.finishing_minute() == if planner.is_done() { planner.minute } else { none }
    expect_no_loops_or_head_on_meetings(plan)
    if planner.is_done() { return }
    if not planner.route_more() { planner.allow_another_minute() }
  }
}

test "the planner always has a safe plan, with all of its people" (seed: u32) {
  expect_a_plan_after_every_search(random_scenario(seed))
}

test "the planner always has a safe plan, in a fixed thousand neighborhoods" {
  set_time_limit(120s)
  for seed in 0..1_000 { expect_a_plan_after_every_search(random_scenario(u32(seed))) }
}
