import ./model { most_sheltered }
import ./runs { run_planner }
import ./samples { build, closing, hillside_closing, random_scenario }

test "a narrow lane lets its capacity through in each minute" {
  scenario = closing(build([("a", 25)], [("s", 99)], [("a", "s", 3, 10)]))
  expect List.filled_by(7, deadline => Int(run_planner(scenario, deadline).sheltered))
    == [0, 0, 0, 10, 20, 25, 25]
  expect run_planner(scenario).minute == 5
}

test "the time stops growing once only the stranded are left" {
  planner = run_planner(hillside_closing([2]))
  expect (planner.minute, planner.sheltered) == (5, 40)
  expect run_planner(hillside_closing([1, 2])).minute == 0
}

test "people who took the near shelter give it up to those who have no other in reach" {
  lanes = [("a", "near", 1, 10), ("a", "far", 6, 10), ("b", "near", 7, 10)]
  planner = run_planner(closing(build([("a", 10), ("b", 10)], [("near", 10), ("far", 10)], lanes)))
  expect planner.minute == 7
}

fn expect_the_most_in_every_minute(scenario: Scenario) {
  var planner = Planner(scenario)
  loop {
    while planner.route_more() {}
    expect planner.sheltered == most_sheltered(scenario, planner.minute)
    if planner.is_done() { break }
    planner.allow_another_minute()
  }

  // Those who are called stranded couldn't be sheltered with far more time, either.
  expect planner.sheltered == most_sheltered(scenario, 300)
}

test "each minute shelters as many as any plan could" (seed: u32) {
  expect_the_most_in_every_minute(random_scenario(seed))
}

test "each minute shelters as many as any plan could, in a fixed thousand neighborhoods" {
  set_time_limit(120s)
  for seed in 0..1_000 { expect_the_most_in_every_minute(random_scenario(u32(seed))) }
}
