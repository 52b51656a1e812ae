import ./grouping
import ./plan { Plan }
import ./plan_checks { has_room }
import ./runs { run_plan, run_planner }
import ./samples { random_scenario }

// Takes one person out of the plan, and walks them down their route a minute at a time.
fn soonest_arrival(plan: Plan, number: Size) -> Size {
  var others = copy plan.groups
  others[number].people -= 1
  others.retain(group => group.people > 0)

  var now = 0
  for leg in plan.groups[number].legs {
    while not has_room(plan.scenario, others, leg.lane, leg.from, now) { now += 1 }
    now += leg.end - leg.start
  }

  now
}

fn expect_no_needless_wait(scenario: Scenario) {
  plan = run_plan(scenario).plan
  for number, group in plan.groups { expect group.arrival() == soonest_arrival(plan, number) }
}

test "nobody in a finished plan could arrive sooner by their own route" (seed: u32) {
  expect_no_needless_wait(random_scenario(seed))
}

test "nobody could arrive sooner by their own route, in a fixed three thousand neighborhoods" {
  set_time_limit(120s)
  for seed in 0..3_000 { expect_no_needless_wait(random_scenario(u32(seed))) }
}

test "the check for needless waits agrees with the slow model, before anyone is moved up" {
  var refused = 0
  for seed in 0..3_000 {
    planner = run_planner(random_scenario(u32(seed)))
    plan = Plan(planner.scenario, grouping.groups_of(planner))
    soonest = List.filled_by(plan.groups.size, number => soonest_arrival(plan, number))
    passes = keeps_nobody_waiting(plan.scenario, plan.groups, planner.minute)
    expect passes == (soonest == plan.groups.map(group => group.arrival()))
    if not passes { refused += 1 }
  }

  expect refused > 100
}
