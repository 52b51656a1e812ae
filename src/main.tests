// These tests run the real main on a simulated network and clock, so a wait takes no time and a
// race can be repeated.
import json
import server/scenarios { checkpoint, send_sigterm, write_bytes }
import ./samples { hillside }

fn with_server(scene: fn()) {
  scenarios.run(main, settings: ["--listen", "127.0.0.1:8090"], scene)
}

// Sends text on the named connection, which stays open, and returns what arrives within a second.
fn send(connection: Str, text: Str) -> Text {
  write_bytes(connection, text, 1s).bytes().utf8_lossy()
}

fn call(id: Int, method: Str, params: Str) -> Text {
  `{"jsonrpc":"2.0","id":` + "{id}" + `,"method":"` + method + `","params":` + params + "}\n"
}

fn result(id: Int, value: Str) -> Text {
  `{"jsonrpc":"2.0","id":` + "{id}" + `,"result":` + value + "}\n"
}

fn refusal(id: Int?, code: Int, message: Str) -> Text {
  error = `{"code":` + "{code}" + `,"message":` + json.quote(message) + "}"
  `{"jsonrpc":"2.0","id":` + json.encode(id) + `,"error":` + error + "}\n"
}

fn load_hillside(connection: Str) {
  expect send(connection, call(0, "load", json.encode(hillside())))
    == result(0, `{"people":50,"room":140}`)
}

test "a mistake is refused in words, and the connection goes on" with scenarios {
  with_server(() => {
    description = json.encode(hillside())
    expect send("a", call(1, "load", description.replace(`"to":"oak"`, `"to":"ash"`)))
      == refusal(1, -32602, "no block or shelter is named 'ash'")
    expect send("a", call(2, "load", description.replace("30", "-1")))
      == refusal(2, -32602, `"blocks[0].people": must be 0 to 1000000`)
    expect send("a", call(3, "dance", `{}`)) == refusal(3, -32601, "there's no such method")
    expect send("a", "\n[]\n") == refusal(none, -32600, "a request is one object, with a method")
    expect send("a", `{"jsonrpc":"2.0","method":"dance"}` + "\n") == ""
    load_hillside("a")
  })
}

test "a line that isn't JSON closes the connection" with scenarios {
  with_server(() => {
    reply = write_bytes("a", "hello\n" + call(1, "dance", `{}`), 1s)
    expect json.parse(reply.bytes()).at("error").at("code").int() == -32700
    expect reply.is_closed()
  })
}

test "a shutdown doesn't wait for an idle client" with scenarios {
  with_server(() => {
    load_hillside("a")
    since = checkpoint()
    send_sigterm()
    expect since.exit_codes() == [0]
    expect checkpoint().at - since.at < 1000
  })
}
