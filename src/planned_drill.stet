// Plans one scenario, a minute at a time, until it finishes or something stops it.
import ./bottlenecks { Bottlenecks }
import ./ceiling { headcount, is_too_soon, no_plan_shelters_more }
import ./first_come
import ./grouping
import ./hurrying
import ./neighborhood { Minutes }
import ./outcome { CutShort, Finished, Outcome, Progress, StopReason }
import ./plan { Plan, ends_in }
import ./planner { Planner }
import ./promptness { is_prompt }
import ./safety { Group }
import ./scenario { Scenario, population, strands }
import ./traffic { Traffic }

pub type PlannedDrill {
  pub readonly outcome: Outcome,
  pub readonly plan: Plan,
  pub readonly bottlenecks: Bottlenecks?,
}
  claim describes(@outcome, @plan.scenario, @plan.groups)
  claim cannot_be_beaten(@outcome, @plan.scenario)
  claim if @outcome is :finished(_) { is_prompt(@plan.scenario, @plan.groups) }

// The outcome's figures are those of these groups, and count everyone once. It's finished exactly
// when they hold everyone who isn't stranded.
pub spec fn describes(outcome: Outcome, scenario: Scenario, groups: [Group]) -> Bool {
  match outcome {
    :finished(whole) => whole.sheltered == headcount(groups)
      and strands(scenario, whole.stranded)
      and whole.sheltered + whole.stranded == population(scenario)
      and ends_in(groups, whole.minutes)
    :cut_short(part) => part.sheltered == headcount(groups)
      and strands(scenario, part.stranded)
      and part.sheltered + part.waiting + part.stranded == population(scenario)
      and part.waiting > 0
      and groups.all(group => group.arrival() <= part.minutes_planned)
  }
}

// No plan shelters more people than a finished drill, or as many sooner. And none could have
// finished in the time that another drill ran out of.
pub spec fn cannot_be_beaten(outcome: Outcome, scenario: Scenario) -> Bool {
  match outcome {
    :finished(whole) => no_plan_shelters_more(scenario, whole.sheltered)
      and (whole.minutes == 0 or is_too_soon(scenario, whole.minutes - 1, whole.sheltered))
    :cut_short(part) => part.reason is not :out_of_time
      or is_too_soon(scenario, part.minutes_planned, part.sheltered + part.waiting)
  }
}

// All that an outcome says of its scenario, once the plan behind it has been dropped.
pub spec fn is_true_of(outcome: Outcome, scenario: Scenario) -> Bool {
  opaque
  cannot_be_beaten(outcome, scenario) and any groups: List<Group> {
    safety.obeys_every_rule(scenario, groups) and describes(outcome, scenario, groups)
  }
}

// A drill whose routing has ended, but which has yet to be checked and counted.
pub type Routed { pub readonly scenario: Scenario, planner: Planner, stop_reason: StopReason? }

// `announce` is called as each minute is settled. `interruption` is asked before each search, which
// is often enough for it to let other tasks run too.
pub fn route(
  scenario: Scenario,
  time_limit: Minutes,
  announce: fn(Progress),
  interruption: fn() -> StopReason?,
) -> Routed {
  claim identical(result.scenario, scenario)

  var planner = Planner(scenario)
  stop_reason = route_minute_by_minute(edit planner, time_limit, announce, interruption)
  Routed { scenario, planner, stop_reason }
}

// Settles who arrives when, checks the plan, and finds its bottlenecks.
pub fn Routed.whole_drill(self) -> PlannedDrill {
  claim identical(result.plan.scenario, @scenario)
  claim is_true_of(result.outcome, @scenario)

  var groups = grouping.groups_of(@planner)
  if @planner.is_done() { @settle(edit groups) }

  plan = Plan(@scenario, groups)
  outcome = @judge(plan)
  if outcome is :finished(whole)
      and not promptness.keeps_nobody_waiting(@scenario, plan.groups, whole.minutes) {
    panic("the plan keeps someone waiting without need")
  }

  PlannedDrill { outcome, plan, bottlenecks: bottlenecks.find(@planner) }
}

// The outcome that `whole_drill` would give, for a comparison's child. It checks the plan too, but
// skips settling who arrives when.
pub fn Routed.outcome_only(self) -> Outcome {
  claim is_true_of(result, @scenario)

  @judge(Plan(@scenario, grouping.groups_of(@planner)))
}

// Each of the two steps can leave lane room that the other could use. They only ever make arrivals
// earlier, so this ends.
fn Routed.settle(self, edit groups: List<Group>) {
  var traffic = Traffic.of(@scenario, @planner.minute, groups)
  loop {
    while hurrying.move_some_up(edit traffic, edit groups) {}
    if not first_come.give_room(@scenario, edit traffic, edit groups) { break }
  }

  grouping.join_alike(edit groups)
}

// Says whether the plan finishes the drill, and checks that no quicker one was missed.
fn Routed.judge(self, plan: Plan) -> Outcome {
  proved require identical(plan.scenario, @scenario)
  claim describes(result, @scenario, plan.groups) and cannot_be_beaten(result, @scenario)

  if plan.last_arrival() > @planner.minute { panic("the plan takes more time than was allowed") }

  sheltered = plan.sheltered()
  stranded = plan.stranded
  if plan.finishing_minute() is some(minutes) {
    if minutes > 0 { @check_too_soon(minutes - 1, sheltered) }
    :finished(Finished { minutes, sheltered, stranded })
  } else {
    reason = @stop_reason else panic("the planner was done, but its plan leaves people out")
    if reason is :out_of_time { @check_too_soon(@planner.minute, sheltered + plan.unplanned) }
    :cut_short(CutShort {
      reason,
      minutes_planned: @planner.minute,
      sheltered,
      waiting: plan.unplanned,
      stranded,
    })
  }
}

// The planner's cut has to show that it missed no quicker plan. Only a bug there can cause the
// panic.
fn Routed.check_too_soon(self, minute: Size, people: Size) {
  claim is_too_soon(@scenario, minute, people)

  cut = @planner.cut else panic("the planner never ran out of time")
  if ceiling.most_sheltered_by(@scenario, minute, cut.earliest) >= people {
    panic("the planner may have missed a quicker plan")
  }
}

// Returns none if everyone who can be sheltered has a route.
fn route_minute_by_minute(
  edit planner: Planner,
  time_limit: Minutes,
  announce: fn(Progress),
  interruption: fn() -> StopReason?,
) -> StopReason? {
  stranded = planner.scenario.stranded()
  loop {
    if not planner.is_done() and interruption() is some(reason) { return reason }
    if planner.route_more() { continue }

    remaining = planner.goal - planner.sheltered
    announce(Progress { minute: planner.minute, sheltered: planner.sheltered, remaining, stranded })
    if planner.is_done() { return none }
    if planner.minute == time_limit { return :out_of_time }
    planner.allow_another_minute()
  }
}
