import ./planner { Planner }
import ./samples { hillside_closing, random_scenario }

test "a cut adds up the people, the lane minutes and the room that it passes through" {
  // Oak has 20 people, elm-oak takes 10 in one minute, and elm-park takes 5 in each of two.
  expect most_sheltered_by(hillside_closing([]), 5, [0, 2, 4, 6]) == 20 + 10 + 2 * 5 + 40
  expect most_sheltered_by(hillside_closing([2]), 3, [0, 2, 4, 6]) == 20 + 10
}

// The proof shows that the ceiling is never too low. If it were too high, a good plan would be
// refused.
fn expect_an_exact_ceiling_in_every_minute(scenario: Scenario) {
  var planner = Planner(scenario)
  loop {
    while planner.route_more() {}
    if planner.is_done() { return }
    cut = planner.cut else panic("a minute that's too short has no cut")
    expect most_sheltered_by(scenario, planner.minute, cut.earliest) == planner.sheltered
    planner.allow_another_minute()
  }
}

test "the planner's cut gives a ceiling that its plan reaches" (seed: u32) {
  expect_an_exact_ceiling_in_every_minute(random_scenario(seed))
}

test "the planner's cut gives an exact ceiling, in a fixed thousand neighborhoods" {
  set_time_limit(120s)
  for seed in 0..1_000 {
    expect_an_exact_ceiling_in_every_minute(random_scenario(u32(seed)))
  }
}
