// A client for the tests that run the server: the lines that it sends and expects, and ways to send
// and read them.
import json
import server/scenarios { wait, write_bytes, write_bytes_until }
import ../neighborhood { Description }
import ../samples { describe, hillside }

pub fn call(id: Int, method: Str, params: Str) -> Text {
  `{"jsonrpc":"2.0","id":` + "{id}" + `,"method":"` + method + `","params":` + params + "}\n"
}

pub fn notification(method: Str, params: Str) -> Text {
  `{"jsonrpc":"2.0","method":"` + method + `","params":` + params + "}\n"
}

pub fn result(id: Int, value: Str) -> Text {
  `{"jsonrpc":"2.0","id":` + "{id}" + `,"result":` + value + "}\n"
}

pub fn refusal(id: Int?, code: Int, message: Str) -> Text {
  error = `{"code":` + "{code}" + `,"message":` + json.quote(message) + "}"
  `{"jsonrpc":"2.0","id":` + json.encode(id) + `,"error":` + error + "}\n"
}

pub fn finished_json(minutes: Int, sheltered: Int, stranded: Int) -> Text {
  `{"status":"finished",`
    + "\"minutes\":{minutes},\"sheltered\":{sheltered},\"stranded\":{stranded}}"
}

pub fn out_of_time_json(minutes_planned: Int, sheltered: Int, waiting: Int, stranded: Int) -> Text {
  `{"status":"cut_short","reason":"out_of_time",`
    + "\"minutes_planned\":{minutes_planned},\"sheltered\":{sheltered},"
    + "\"waiting\":{waiting},\"stranded\":{stranded}}"
}

// Sends text on the named connection, which stays open, and returns what arrives within a second.
pub fn send(connection: Str, text: Str) -> Text {
  write_bytes(connection, text, 1s).bytes().utf8_lossy()
}

pub fn send_until_answered(connection: Str, text: Str, answers: Int) -> Text {
  reply = write_bytes_until(connection, text, 60s, so_far => {
    so_far.bytes().ends_with("\n") and so_far.bytes().utf8_lossy().count(`"2.0","id"`) >= answers
  })

  reply.bytes().utf8_lossy()
}

pub fn load_town(connection: Str, town: Description) {
  expect values(send(connection, call(0, "load", json.encode(town))), "result") != []
}

pub fn load_hillside(connection: Str) {
  expect send(connection, call(0, "load", json.encode(hillside())))
    == result(0, `{"people":50,"room":140}`)
}

// This takes 1,400 minutes, which is enough notices to fill the socket and hold a call partway.
pub fn slow_drill() -> Description {
  describe([("a", 3)], [("s", 9)], [("a", "s", 1_400, 3), ("s", "a", 1_400, 3)])
}

// Starts calls on the slow drill, and returns the first of their lines without reading the rest.
pub fn start_slow_calls(connection: Str, requests: Str) -> Text {
  load_town(connection, slow_drill())
  first = write_bytes(connection, requests, 0s).bytes().utf8_lossy()
  wait(1s)
  first
}

// Returns the value at `path` in each line that has one, as JSON.
pub fn values(lines: Str, path: Str) -> List<Text> {
  lines.lines().filter_map(line => value_in(json.parse(line).root(), path))
}

fn value_in(node: json.Node, path: Str) -> Text? {
  (name, rest) = path.cut('.')
  child = try node.get(name)
  if rest is some(deeper) { value_in(child, deeper) } else { child.json() }
}

// Also checks that the call is answered once, and that no notice of it follows the answer.
pub fn answer_to(id: Int, lines: Str) -> Text {
  own = lines.lines().filter(line => (values(line, "id") + values(line, "params.id")).has("{id}"))
  expect own.find_where(line => values(line, "id") != []) == own.size - 1
  own[own.size - 1]
}

pub const better_cards =
  `"cards":[{"block":"elm","shelter":"park"},{"block":"oak","shelter":"school","start":3}]`
