// Handles one connection: it reads requests, and sends answers and notices as they're ready.
import json { Json, RawJson }
import net
import tasks
import server/listener
import ./calls { Calls }
import ./job_params { CompareParams, Params, RehearseParams }
import ./jobs
import ./neighborhood { Description, Mistake, Neighborhood }
import ./rpc { Id, Message, Refusal, Request }

const max_line_size = 1 << 20
const idle_timeout = 10m

pub const options: listener.Options = listener.Options {
  idle_timeout,
  read_timeout: 60s,
  shutdown_timeout: 4s,
  files_per_connection: 0,
  // This only decides how many connections the listener takes, and isn't a limit. One large plan
  // can need far more: each call may use up to `jobs.limits.memory`.
  memory_per_connection: 64 << 20,
  limits: tasks.Limits {
    cpu: :per_slice(10s),
    memory: 64 * max_line_size + calls.max_calls * jobs.limits.memory,
  },
}

data CancelParams is Json { id: Id }

type Session { neighborhood: Frozen<Neighborhood>? = none }

// However the conversation ends, its jobs are canceled with it.
pub fn handle_connection(edit connection: listener.Connection) {
  with Calls = calls.new() {
    tasks.cancel_when(() => converse(edit connection), jobs.run_all)
  }
}

fn converse(edit connection: listener.Connection) {
  var session = Session {}, last_input = Clock.monotonic()
  loop {
    send_output(edit connection)
    if calls.is_idle() {
      connection.mark_idle()  // A shutdown doesn't wait for a connection that has no calls.

      // The listener counts from the last input, but time spent waiting for a call isn't idle.
      connection.idle_timeout = Clock.monotonic() - last_input + idle_timeout
    } else {
      connection.idle_timeout = forever
    }

    input = connection.read_line_or(max_line_size, calls.changed(), calls.has_output) catch e {
      // The last line needn't end in a newline. If it was cut off, earlier calls are still
      // answered.
      if e is :closed {
        _ = session.handle_line(edit connection, copy connection.buffered())
      }

      if e is :closed | :draining { send_last_answers(edit connection) }
      fail e
    }

    line = input else continue
    last_input = Clock.monotonic()
    if session.handle_line(edit connection, line) is :hang_up { return }
  }
}

type Next = carry_on | hang_up

fn Session.handle_line(edit self, edit connection: listener.Connection, line: [u8]) -> Next {
  if line.trim().is_empty() { return :carry_on }

  message = rpc.parse(line) catch refusal {
    send(edit connection, rpc.error_line(none, refusal))
    return :hang_up  // This client may be speaking some other protocol.
  }

  if @answer(message) is some(answer) { send(edit connection, answer) }
  :carry_on
}

// A client may be writing a large request just as it's being sent notices.
fn send(edit connection: listener.Connection, text: Str) {
  connection.send_while_reading(text, 2 * max_line_size)
}

fn send_output(edit connection: listener.Connection) {
  if calls.has_output() {
    send(edit connection, calls.take_output().map(line => line.value[..]).join(""))
  }
}

// A client may close its sending side and wait for its answers. If it has really gone, a write
// fails.
fn send_last_answers(edit connection: listener.Connection) {
  while not calls.is_idle() {
    if not calls.changed().wait_until(forever, calls.has_output) { fail listener.EndReason.aborted }
    send_output(edit connection)
  }

  connection.mark_idle()
}

// Returns none for a notification, or for a call that a job will answer later.
fn Session.answer(edit self, message: Message) -> Text? {
  claim message.method() == "load" or identical(@neighborhood, old @neighborhood)

  // A client that sends a load is done with the old neighborhood, however the load is refused.
  if message.method() == "load" { @neighborhood = none }

  request = message.request() catch bad { return rpc.error_line(bad.id, bad.refusal) }
  result = @obey(request) catch e {
    refusal = match e {
      Refusal(refusal) => refusal
      Mistake(mistake) => Refusal { problem: :invalid_params, message: mistake.message }
    }

    return rpc.error_line(try request.id, refusal)
  }

  rpc.result_line(try request.id, try result)
}

fn Session.obey(edit self, request: Request) -> RawJson? {
  proved require request.method != "load" or @neighborhood is none

  // A load that's refused leaves no neighborhood, and only a load changes it.
  claim if request.method == "load" {
    fails == (@neighborhood is none)
  } else {
    identical(@neighborhood, old @neighborhood)
  }

  if request.id is some(id) and calls.is_running(id) {
    fail Refusal { problem: :invalid_request, message: "a running call already has this id" }
  }

  match request.method {
    "load" => @load(request.read_params<Description>())
    "scenario" => {
      // Without an id, nobody could be told the result, so there's nothing to do.
      calls.start(job_params.for_scenario(try request.id, @loaded(), request.read_params<Params>()))
      none
    }
    "rehearse" => {
      calls.start(
        job_params.for_rehearsal(try request.id, @loaded(), request.read_params<RehearseParams>())
      )
      none
    }
    "compare" => {
      calls.start(
        job_params.for_comparison(try request.id, @loaded(), request.read_params<CompareParams>())
      )
      none
    }
    "cancel" => {
      was_running = calls.cancel(request.read_params<CancelParams>().id)
      json.object().put("was_running", was_running).finish_raw()
    }
    else => fail Refusal { problem: :no_such_method, message: "there's no such method" }
  }
}

fn Session.loaded(self) -> Frozen<Neighborhood> {
  @neighborhood else fail Refusal { problem: :not_loaded, message: "load a neighborhood first" }
}

fn Session.load(edit self, description: Description) -> RawJson {
  neighborhood = Frozen.of(Neighborhood(description))
  @neighborhood = neighborhood
  json.object()
    .put("people", neighborhood.population())
    .put("room", neighborhood.room())
    .finish_raw()
}

// The listener calls this whenever a connection ends, unless handle_connection returned normally.
pub fn send_goodbye(socket: net.Conn, reason: listener.EndReason) {
  refusal = match reason {
    :full => Refusal { problem: :server_full, message: "the server is full" }
    :too_long => Refusal { problem: :invalid_request, message: "a line can be at most 1 MiB" }
    :draining | :idle | :stopped(_) | :closed | :aborted => return
  }

  _ = Net.write(socket, rpc.error_line(none, refusal))
}
