// Runs and answers the calls that take time.
import cores
import json { RawJson }
import tasks
import server/listener
import ./calls
import ./cards { Cards }
import ./comparison
import ./neighborhood { Minutes }
import ./outcome { Outcome, Progress, StopReason }
import ./plan_report { PlanReport }
import ./planned_drill { Routed }
import ./rehearsal { Rehearsal }
import ./rehearsal_report { RehearsalReport }
import ./rpc { Id, Refusal }
import ./scenario { Scenario }

pub const limits: tasks.Limits = tasks.Limits { cpu: :per_slice(10s), memory: 512 << 20 }

// There's a case for each method. A comparison's children are rehearsed if it has cards, and
// otherwise they're planned.
pub type Work = plan | rehearse(cards: Cards) | compare(closures: List<Size>, cards: Cards?)

// A job keeps the neighborhood that it began with, even if the client loads another.
pub data Job {
  id: Id,
  work: Work,
  scenario: Scenario,
  time_limit: Minutes,
  progress_every: Minutes,
}

// Runs the connection's jobs side by side until it ends. `calls.start` limits their number.
pub fn run_all() {
  tasks.workers(
    max_tasks: tasks.unlimited,
    calls.next_job,
    job => calls.finish(job.id, job.answer()),
  )
}

// The job's connection is ending.
data Abandoned {}

// A job that panics or reaches a limit is still answered, and the others carry on.
fn Job.answer(self) -> Text {
  tasks.isolated(limits, () => rpc.result_line(@id, @result())) catch e {
    message = match e {
      Abandoned(_) => "the connection is ending"
      tasks.StopReport(stop) => "the call was stopped: {stop}"
    }

    rpc.error_line(@id, Refusal { problem: :stopped, message })
  }
}

fn Job.result(self) -> RawJson {
  match @work {
    :plan => @plan_report()
    :rehearse(cards) => @rehearsal_report(cards)
    :compare(closures, cards) => @comparison_report(closures, cards)
  }
}

// Writing out a large answer can take seconds, so a helper thread does that.
fn Job.plan_report(self) -> RawJson {
  routed = @route(@scenario, none)
  cores.compute(() => {
    report = PlanReport(routed.whole_drill())  // The plan is freed before the JSON is written.
    json.encode_raw(report)
  }) else fail Abandoned {}
}

fn Job.rehearsal_report(self, cards: Cards) -> RawJson {
  rehearsed = @rehearse(@scenario, cards, none)
  cores.compute(() => json.encode_raw(RehearsalReport(rehearsed))) else fail Abandoned {}
}

fn Job.comparison_report(self, closures: [Size], cards: Cards?) -> RawJson {
  compared = comparison.run(
    @scenario,
    cards,
    closures,
    (scenario, given, closure) => @run_child(scenario, given, closure),
    () => @interruption() is not none,
  )

  json.encode_raw(compared)
}

// A child runs inside its parent's task and under its id, so one cancel reaches them all.
fn Job.run_child(self, scenario: Scenario, cards: Cards?, closure: Size?) -> Outcome {
  claim if succeeds { comparison.is_true_of(result, scenario, cards) }

  outcome = if cards is some(given) {
    @rehearse(scenario, given, closure).outcome
  } else {
    routed = @route(scenario, closure)
    cores.compute(() => routed.outcome_only()) else fail Abandoned {}
  }

  calls.post_notice(rpc.notice_line("child", @notice(closure).put("outcome", outcome)))
  outcome
}

fn Job.route(self, scenario: Scenario, closure: Size?) -> Routed {
  planned_drill.route(
    scenario,
    @time_limit,
    progress => @announce(closure, progress),
    () => @interruption(),
  )
}

fn Job.rehearse(self, scenario: Scenario, cards: Cards, closure: Size?) -> Rehearsal {
  rehearsal.run(
    scenario,
    cards,
    @time_limit,
    progress => @announce(closure, progress),
    () => @interruption(),
  )
}

fn Job.announce(self, closure: Size?, progress: Progress) {
  if @progress_every == 0 or progress.minute % @progress_every != 0 { return }
  params = @notice(closure)
    .put("minute", progress.minute)
    .put("sheltered", progress.sheltered)
    .put("remaining", progress.remaining)
    .put("stranded", progress.stranded)
  calls.post_notice(rpc.notice_line("progress", params))
}

// Every notice names its call, and a child's also names the lane that it closes.
fn Job.notice(self, closure: Size?) -> json.Writer {
  params = json.object().put("id", @id)
  if closure is some(lane) {
    params.text("lane", @scenario.neighborhood.lanes[lane].name)
  } else {
    params
  }
}

// Lets the core's other tasks run, and returns the reason to stop, if there is one.
fn Job.interruption(self) -> StopReason? {
  if not tasks.yield_now() or calls.is_canceled(@id) { return :canceled }
  if listener.is_draining() { :shutting_down } else { none }
}
