// Handles one connection: it reads each request, and sends the answer.
import json { RawJson }
import net
import tasks
import server/listener
import ./neighborhood { Description, Mistake, Neighborhood }
import ./rpc { Refusal, Request }

const max_line_size = 1 << 20

pub const options: listener.Options = listener.Options {
  idle_timeout: 10m,
  read_timeout: 60s,
  shutdown_timeout: 4s,
  files_per_connection: 0,
  memory_per_connection: 4 * max_line_size,
  limits: tasks.Limits { cpu: :per_slice(10s), memory: 64 * max_line_size },
}

type Session { neighborhood: Frozen<Neighborhood>? = none }

pub fn handle_connection(edit connection: listener.Connection) {
  var session = Session {}
  loop {
    connection.mark_idle()  // A shutdown doesn't wait for a connection that is between requests.
    line = connection.read_line(max_line_size)
    if line.trim().is_empty() { continue }

    request = rpc.parse(line) catch bad {
      connection.send(rpc.error_line(bad.id, bad.refusal))

      // This client may be speaking some other protocol.
      if bad.refusal.problem is :not_json { return }
      continue
    }

    result = session.obey(request) catch refusal {
      if request.id is some(id) { connection.send(rpc.error_line(id, refusal)) }
      continue
    }

    if request.id is some(id) { connection.send(rpc.result_line(id, result)) }
  }
}

fn Session.obey(edit self, request: Request) -> RawJson {
  {
    match request.method {
      "load" => @load(request.read_params<Description>())
      else => fail Refusal { problem: :no_such_method, message: "there's no such method" }
    }
  } catch Mistake(mistake) {
    fail Refusal { problem: :invalid_params, message: mistake.message }
  }
}

fn Session.load(edit self, description: Description) -> RawJson {
  neighborhood = Frozen.of(Neighborhood(description))
  @neighborhood = neighborhood
  json.object()
    .put("people", neighborhood.population())
    .put("room", neighborhood.room())
    .finish_raw()
}

// The listener calls this whenever a connection ends, unless handle_connection returned normally.
pub fn send_goodbye(socket: net.Conn, reason: listener.EndReason) {
  refusal = match reason {
    :full => Refusal { problem: :server_full, message: "the server is full" }
    :too_long => Refusal { problem: :invalid_request, message: "a line can be at most 1 MiB" }
    :draining | :idle | :stopped(_) | :closed | :aborted => return
  }

  _ = Net.write(socket, rpc.error_line(none, refusal))
}
