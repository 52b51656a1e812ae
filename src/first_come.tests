import ./plan { Plan }
import ./plan_checks { expect_no_loops_or_head_on_meetings, has_room }
import ./runs { finished, run_plan }
import ./samples { build, closing, random_scenario }
import ./scenario { Scenario }

fn sheltered_from(plan: Plan, block: Size) -> Int {
  plan.groups.filter(group => group.home() == block).sum(group => group.people)
}

test "the nearer block gets the room, whichever is listed first" {
  (a, b) = each((2, 3), (3, 2))
  lanes = [("a", "s", a, 10), ("b", "s", b, 10)]
  plan = run_plan(closing(build([("a", 10), ("b", 10)], [("s", 12)], lanes))).plan
  expect (sheltered_from(plan, 0), sheltered_from(plan, 1)) == if a < b { (10, 2) } else { (2, 10) }
}

test "a farther block gets the room ahead of those who are still queuing at a nearer one" {
  lanes = [("near", "s", 1, 1), ("far", "s", 4, 10)]
  plan = run_plan(closing(build([("near", 10), ("far", 5)], [("s", 9)], lanes))).plan
  expect (sheltered_from(plan, 0), sheltered_from(plan, 1)) == (4, 5)
}

// All of far were once left at home, though they can be at the hall by minute 5 and its places went
// to people from near who got there after minute 10.
test "room goes to the next to arrive when the first move on to another shelter" {
  lanes = [("near", "hall", 1, 1), ("hall", "field", 9, 1), ("far", "hall", 5, 3)]
  scenario = closing(build([("near", 20), ("far", 3)], [("hall", 3), ("field", 10)], lanes))
  whole = run_plan(scenario)
  expect whole.outcome == finished(19, 13, 10)
  expect (sheltered_from(whole.plan, 0), sheltered_from(whole.plan, 1)) == (10, 3)
}

// Follows those who are left at home down every lane that has room for them, a minute at a time.
fn expect_nobody_at_home_to_beat_a_guest(plan: Plan) {
  neighborhood = plan.scenario.neighborhood
  var reached = Map<Size, Size>()
  for number, place in neighborhood.places {
    if sheltered_from(plan, number) < place.people { reached[number] = 0 }
  }

  for minute in 0..plan.last_arrival() {
    for number, lane in neighborhood.lanes {
      for (from, to) in [(lane.from, lane.to), (lane.to, lane.from)] {
        if reached.get(from) is some(since)
            and since <= minute
            and has_room(plan.scenario, plan.groups, number, from, minute) {
          end = minute + lane.minutes
          reached[to] = min(reached.get(to) else end, end)
        }
      }
    }
  }

  for group in plan.groups {
    if reached.get(group.shelter()) is some(minute) { expect group.arrival() <= minute }
  }
}

fn expect_first_come_first_sheltered(scenario: Scenario) {
  plan = run_plan(scenario).plan
  expect plan.finishing_minute() is not none
  expect_nobody_at_home_to_beat_a_guest(plan)
  expect_no_loops_or_head_on_meetings(plan)
}

test "nobody is stranded who could get to a shelter before one of its guests" (seed: u32) {
  expect_first_come_first_sheltered(random_scenario(seed))
}

test "scarce room goes to the first to arrive, in a fixed three thousand neighborhoods" {
  set_time_limit(120s)
  for seed in 0..3_000 {
    expect_first_come_first_sheltered(random_scenario(u32(seed)))
  }
}
