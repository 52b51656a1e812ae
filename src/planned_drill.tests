import sim
import tasks
import ./neighborhood { max_minutes }
import ./runs { finished, out_of_time, run_plan, run_planner }
import ./samples { hillside_closing, random_scenario }

fn outcome_within(time_limit: Minutes) -> Outcome {
  run_plan(hillside_closing([2]), time_limit).outcome
}

test "each minute is announced, up to the one in which the last person arrives" {
  var heard = List<(Int, Int, Int, Int)>()
  _ = route(
    hillside_closing([2]),
    max_minutes,
    now => heard.push((now.minute, now.sheltered, now.remaining, now.stranded)),
    () => none,
  )
  expect heard.map(now => now.1) == [0, 0, 10, 20, 30, 40]
  expect heard[3] == (3, 20, 20, 10)
}

test "a time limit cuts a drill short, unless it's just enough" {
  expect outcome_within(5) == finished(5, 40, 10)
  expect outcome_within(4) == out_of_time(4, sheltered: 30, waiting: 10, stranded: 10)

  expect outcome_within(0) is :cut_short(CutShort { sheltered: 0, waiting: 40, .. })
}

test "a drill with nobody to shelter is finished at once, even if it's canceled" {
  expect route(hillside_closing([1, 2]), 0, _ => {}, () => :canceled).whole_drill().outcome
    == finished(0, 0, 50)
}

test "wherever it's interrupted, a drill is whole or says that it isn't" (seed: u32, patience: u8) {
  scenario = random_scenario(seed)
  var asked = 0
  routed = route(
    scenario,
    max_minutes,
    _ => {},
    () => {
      asked += 1
      if asked > patience { :canceled } else { none }
    },
  )

  drill = routed.whole_drill()
  match drill.outcome {
    :finished(_) => expect drill.outcome == run_plan(scenario).outcome
    :cut_short(part) => {
      expect part.reason == :canceled and part.waiting > 0 and asked == Int(patience) + 1
      expect part.sheltered + part.waiting + part.stranded == scenario.neighborhood.population()
    }
  }
}

test "a drill can't end on the word of a planner that gave up too soon" {
  sim.allow_panics(1)
  scenario = hillside_closing([])
  var planner = run_planner(scenario, deadline: 4)

  // It sits out the minute in which it could have finished.
  planner.allow_another_minute()
  routed = Routed { scenario, planner, stop_reason: :out_of_time }
  expect tasks.isolated(() => routed.whole_drill().outcome) fails tasks.StopReport { .. }
}

test "a drill can't finish with a plan that's slower than it needs to be" {
  sim.allow_panics(1)
  scenario = hillside_closing([])
  var planner = run_planner(scenario, deadline: 4)
  for _ in 0..9 { planner.allow_another_minute() }
  while planner.route_more() {}

  expect planner.is_done()
  routed = Routed { scenario, planner, stop_reason: none }
  expect tasks.isolated(() => routed.outcome_only()) fails tasks.StopReport { .. }

  // This plan is only slow because people wait, so moving them up mends it.
  expect routed.whole_drill().outcome == finished(5, 50, 0)
}
