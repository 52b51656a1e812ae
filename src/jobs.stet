// The calls that take time: what they ask for, and how they're run and answered.
import json { Json, RawJson }
import tasks
import server/listener
import ./calls
import ./drill { Drill, Progress, StopReason, TimeLimit }
import ./neighborhood { Name, Neighborhood, max_minutes }
import ./report { Report }
import ./rpc { Id, Refusal }
import ./scenario { Scenario }

pub const limits: tasks.Limits = tasks.Limits { cpu: :per_slice(10s), memory: 512 << 20 }

pub data Params is Json {
  closed: List<Name> = [],
  max_minutes: TimeLimit = max_minutes,
  // The minutes between progress notices. With 0 there are none.
  progress_every: TimeLimit = 1,
}

// A job keeps the neighborhood that it began with, even if the client loads another.
pub data Job { id: Id, scenario: Scenario, time_limit: TimeLimit, progress_every: TimeLimit }

pub fn Job.new(id: Id, neighborhood: Frozen<Neighborhood>, params: Params) -> Job {
  scenario = Scenario { neighborhood, closed: Set.of(neighborhood.find_lanes(params.closed)) }
  Job { id, scenario, time_limit: params.max_minutes, progress_every: params.progress_every }
}

// Runs the connection's jobs side by side, until the connection ends.
pub fn run_all() {
  tasks.workers(
    max_tasks: calls.max_calls,
    calls.next_job,
    job => calls.finish(job.id, job.answer()),
  )
}

// A job that panics or reaches a limit is still answered, and the others carry on.
fn Job.answer(self) -> Text {
  tasks.isolated(limits, () => rpc.result_line(@id, @result())) catch stop {
    Log.line("a call was stopped: {stop}")
    rpc.error_line(@id, Refusal { problem: :stopped, message: "the call was stopped: {stop}" })
  }
}

fn Job.result(self) -> RawJson { json.encode_raw(Report(@run_drill())) }

fn Job.run_drill(self) -> Drill {
  drill.run(@scenario, @time_limit, progress => @announce(progress), () => @interruption())
}

fn Job.announce(self, progress: Progress) {
  if @progress_every == 0 or progress.minute % @progress_every != 0 { return }
  params = json.object()
    .put("id", @id)
    .put("minute", progress.minute)
    .put("sheltered", progress.sheltered)
    .put("remaining", progress.remaining)
    .put("stranded", progress.stranded)
  calls.post_notice(rpc.notice_line("progress", params))
}

// Lets the core's other tasks run, and returns the reason to stop, if there is one.
fn Job.interruption(self) -> StopReason? {
  if not tasks.yield_now() or calls.is_canceled(@id) { return :canceled }
  if listener.is_draining() { :shutting_down } else { none }
}
