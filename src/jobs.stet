// The calls that take time: what they ask for, and how they're run and answered.
import cores
import format
import json { Json, RawJson }
import tasks
import server/listener
import ./calls
import ./cards { CardEntry, Cards }
import ./comparison
import ./neighborhood { Minutes, Mistake, Name, Neighborhood, max_minutes }
import ./outcome { Outcome, Progress, StopReason }
import ./plan_report { PlanReport }
import ./planned_drill { Routed }
import ./rehearsal { Rehearsal }
import ./rehearsal_report { RehearsalReport }
import ./rpc { Id, Refusal }
import ./scenario { Scenario }

pub const limits: tasks.Limits = tasks.Limits { cpu: :per_slice(10s), memory: 512 << 20 }

pub data Params is Json {
  closed: List<Name> = [],
  max_minutes: Minutes = max_minutes,
  // The minutes between progress notices. With 0 there are none.
  progress_every: Minutes = 1,
}

pub data RehearseParams is Json { cards: List<CardEntry> = [], common: format.Flat<Params> }

// If `closures` is left out, every lane that's open is tried. If `cards` is, the children are
// planned.
pub data CompareParams is Json {
  closures: List<Name>?,
  cards: List<CardEntry>?,
  common: format.Flat<Params>,
}

pub type Work = one_scenario | compare(closures: List<Size>)

// A job keeps the neighborhood that it began with, even if the client loads another.
pub data Job {
  id: Id,
  work: Work,
  scenario: Scenario,
  // With cards, each scenario is rehearsed. Without them, it's planned.
  cards: Cards? = none,
  time_limit: Minutes,
  progress_every: Minutes,
}

pub fn for_scenario(id: Id, neighborhood: Frozen<Neighborhood>, params: Params) -> Job {
  // The closed lanes are the ones that the client named, and no others.
  claim if succeeds {
    identical(result.scenario.neighborhood, neighborhood)
      and every number, lane in neighborhood.lanes {
        result.scenario.closed.has(number) == params.closed.any(name => name == lane.name)
      }
  }

  Job {
    id,
    work: :one_scenario,
    scenario: Scenario { neighborhood, closed: Set.of(neighborhood.find_lanes(params.closed)) },
    time_limit: params.max_minutes,
    progress_every: params.progress_every,
  }
}

pub fn for_rehearsal(id: Id, neighborhood: Frozen<Neighborhood>, params: RehearseParams) -> Job {
  // It rehearses the scenario with the same parameters.
  claim if succeeds {
    identical(result.scenario, for_scenario(id, neighborhood, params.common.value).scenario)
  }

  claim if succeeds {
    result.cards is some(made) and cards.hands_out(neighborhood, params.cards, made)
  }

  job = for_scenario(id, neighborhood, params.common.value)
  Job { ..job, cards: cards.fill_in(neighborhood, params.cards) }
}

pub fn for_comparison(id: Id, neighborhood: Frozen<Neighborhood>, params: CompareParams) -> Job {
  // The baseline is the scenario with the same parameters.
  claim if succeeds {
    identical(result.scenario, for_scenario(id, neighborhood, params.common.value).scenario)
  }

  // It tries the lanes that the client named, or else the open ones.
  claim if succeeds {
    result.work is :compare(closures) and every number, lane in neighborhood.lanes {
      closures.has(number)
        == if params.closures is some(names) {
          names.any(name => name == lane.name)
        } else {
          not result.scenario.closed.has(number)
        }
    }
  }

  // Its children are rehearsed if it was given any list of cards, even an empty one.
  claim if succeeds {
    match params.cards {
      some(given) => result.cards is some(made) and cards.hands_out(neighborhood, given, made)
      none => result.cards is none
    }
  }

  baseline = for_scenario(id, neighborhood, params.common.value)
  closed = baseline.scenario.closed
  closures = if params.closures is some(names) {
    neighborhood.find_lanes(names)
  } else {
    List.filled_by(neighborhood.lanes.size, lane => Size(lane)).filter(lane => not closed.has(lane))
  }

  if closures.first_where(lane => closed.has(lane)) is some(lane) {
    fail Mistake { message: "lane '{neighborhood.lanes[lane].name}' is already closed" }
  }

  filled_in: Cards? = if params.cards is some(given) {
    cards.fill_in(neighborhood, given)
  } else {
    none
  }

  Job { ..baseline, work: :compare(closures), cards: filled_in }
}

// Runs the connection's jobs side by side until it ends. `calls.start` limits their number.
pub fn run_all() {
  tasks.workers(
    max_tasks: tasks.unlimited,
    calls.next_job,
    job => calls.finish(job.id, job.answer()),
  )
}

// The job's connection is ending.
data Abandoned {}

// A job that panics or reaches a limit is still answered, and the others carry on.
fn Job.answer(self) -> Text {
  tasks.isolated(limits, () => rpc.result_line(@id, @result())) catch e {
    message = match e {
      Abandoned(_) => "the connection is ending"
      tasks.StopReport(stop) => "the call was stopped: {stop}"
    }

    rpc.error_line(@id, Refusal { problem: :stopped, message })
  }
}

fn Job.result(self) -> RawJson {
  match @work {
    :one_scenario => @report()
    :compare(closures) => json.encode_raw(
      comparison.run(
        @scenario,
        @cards,
        closures,
        (scenario, cards, closure) => @run_child(scenario, cards, closure),
        () => @interruption() is not none,
      )
    )
  }
}

// Writing out a large plan can take seconds, so a helper thread does that.
fn Job.report(self) -> RawJson {
  if @cards is some(cards) {
    rehearsed = @rehearse(@scenario, cards, none)
    return cores.compute(() => json.encode_raw(RehearsalReport(rehearsed))) else fail Abandoned {}
  }

  routed = @route(@scenario, none)
  cores.compute(() => {
    report = PlanReport(routed.conclude())  // The plan is freed before the JSON is written.
    json.encode_raw(report)
  }) else fail Abandoned {}
}

// A child runs inside its parent's task and under its id, so one cancel reaches them all.
fn Job.run_child(self, scenario: Scenario, cards: Cards?, closure: Size?) -> Outcome {
  claim if succeeds { comparison.is_true_of(result, scenario, cards) }

  outcome = if cards is some(given) {
    @rehearse(scenario, given, closure).outcome
  } else {
    routed = @route(scenario, closure)
    cores.compute(() => routed.outcome()) else fail Abandoned {}
  }

  calls.post_notice(rpc.notice_line("child", @notice(closure).put("outcome", outcome)))
  outcome
}

fn Job.route(self, scenario: Scenario, closure: Size?) -> Routed {
  planned_drill.route(
    scenario,
    @time_limit,
    progress => @announce(closure, progress),
    () => @interruption(),
  )
}

fn Job.rehearse(self, scenario: Scenario, cards: Cards, closure: Size?) -> Rehearsal {
  rehearsal.run(
    scenario,
    cards,
    @time_limit,
    progress => @announce(closure, progress),
    () => @interruption(),
  )
}

fn Job.announce(self, closure: Size?, progress: Progress) {
  if @progress_every == 0 or progress.minute % @progress_every != 0 { return }
  params = @notice(closure)
    .put("minute", progress.minute)
    .put("sheltered", progress.sheltered)
    .put("remaining", progress.remaining)
    .put("stranded", progress.stranded)
  calls.post_notice(rpc.notice_line("progress", params))
}

// Every notice names its call, and a child's also names the lane that it closes.
fn Job.notice(self, closure: Size?) -> json.Writer {
  params = json.object().put("id", @id)
  if closure is some(lane) {
    params.text("lane", @scenario.neighborhood.lanes[lane].name)
  } else {
    params
  }
}

// Lets the core's other tasks run, and returns the reason to stop, if there is one.
fn Job.interruption(self) -> StopReason? {
  if not tasks.yield_now() or calls.is_canceled(@id) { return :canceled }
  if listener.is_draining() { :shutting_down } else { none }
}
