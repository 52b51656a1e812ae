// Runs plans and rehearsals for the other tests, with no listener and no interruptions.
import ./cards { CardEntry }
import ./neighborhood { Minutes, max_minutes }
import ./outcome { CutShort, Finished, Outcome }
import ./planned_drill { PlannedDrill }
import ./planner { Planner }
import ./rehearsal { Rehearsal }
import ./samples { cards_for }
import ./scenario { Scenario }

pub fn run_plan(scenario: Scenario, time_limit: Minutes = max_minutes) -> PlannedDrill {
  planned_drill.route(scenario, time_limit, _ => {}, () => none).whole_drill()
}

pub fn run_rehearsal(
  scenario: Scenario,
  entries: [CardEntry] = [],
  time_limit: Minutes = max_minutes,
) -> Rehearsal {
  rehearsal.run(scenario, cards_for(scenario, entries), time_limit, _ => {}, () => none)
}

// Runs the planner alone, until everyone who can be is sheltered or until the deadline.
pub fn run_planner(scenario: Scenario, deadline: Size = max_minutes) -> Planner {
  var planner = Planner(scenario)
  loop {
    while planner.route_more() {}
    if planner.is_done() or planner.minute == deadline { return planner }
    planner.allow_another_minute()
  }
}

pub fn finished(minutes: Size, sheltered: Size, stranded: Size) -> Outcome {
  :finished(Finished { minutes, sheltered, stranded })
}

pub fn out_of_time(
  minutes_planned: Size,
  sheltered: Size,
  waiting: Size,
  stranded: Size,
) -> Outcome {
  :cut_short(CutShort { reason: :out_of_time, minutes_planned, sheltered, waiting, stranded })
}
