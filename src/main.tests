// These tests run the real main on a simulated network and clock, so a wait takes no time and a
// race can be repeated. Each method's own tests are in protocol/.
import json
import tasks
import server/scenarios { checkpoint, close, send_sigterm, wait, write_bytes, write_bytes_until }
import ./samples { crossroads, describe, hillside }
import ./protocol/client {
  answer_to, better_cards, call, finished_json, load_hillside, load_town, refusal, send,
  send_until_answered, slow_drill, start_slow_calls, values,
}

pub fn with_server(scene: fn()) {
  scenarios.run(main, settings: ["--listen", "127.0.0.1:8090"], scene)
}

// Lines and requests

test "a mistake is refused in words, and the connection goes on" with scenarios {
  with_server(() => {
    description = json.encode(hillside())
    expect send("a", call(1, "load", description.replace(`"to":"oak"`, `"to":"ash"`)))
      == refusal(1, -32602, "no block or shelter is named 'ash'")
    expect send("a", call(2, "load", description.replace("30", "-1")))
      == refusal(2, -32602, `"blocks[0].people": must be 0 to 1000000`)
    expect send("a", call(3, "dance", `{}`)) == refusal(3, -32601, "there's no such method")
    expect send("a", "\n[]\n") == refusal(none, -32600, "a request is one object, with a method")
    expect send("a", `{"jsonrpc":"2.0","method":"dance"}` + "\n") == ""
    load_hillside("a")
  })
}

test "a closure that's outside params is refused, and not ignored" with scenarios {
  with_server(() => {
    load_hillside("a")
    misplaced = each(`"closed":["elm-park"]`, `"param":{"closed":["elm-park"]}`)
    reply = send("a", `{"jsonrpc":"2.0","id":1,"method":"scenario",` + misplaced + "}\n")
    expect values(reply, "error.code") == ["-32600"]
    expect values(reply, "id") == ["1"] and reply.lines().size == 1
  })
}

test "a line that isn't JSON closes the connection" with scenarios {
  with_server(() => {
    reply = write_bytes("a", "hello\n" + call(1, "dance", `{}`), 1s)
    expect json.parse(reply.bytes()).at("error").at("code").int() == -32700
    expect reply.is_closed()
  })
}

test "a request that a web page posts isn't obeyed" with scenarios {
  with_server(() => {
    reply = write_bytes("a", "POST / HTTP/1.1\r\n\r\n" + call(1, "cancel", `{"id":2}`), 1s)
    expect reply.is_closed() and not reply.bytes().contains("was_running")
  })
}

// Calls and clients that run at once

test "calls and clients that run at once each get their own answer" with scenarios {
  with_server(() => {
    other = describe([("a", 25)], [("s", 99)], [("a", "s", 3, 10)])
    requests = call(0, "load", json.encode(hillside()))
      + call(1, "scenario", `{"closed":["elm-park"]}`)
      + call(2, "scenario", `{"closed":["elm-park","elm-oak"]}`)
      + call(3, "load", json.encode(other))
      + call(4, "scenario", `{}`)
    replies = simulate(
      only: [],
      () => tasks.map_index(2, i => send_until_answered("client-{i}", requests, 5)),
    )
    for lines in replies {
      expect values(answer_to(1, lines), "result.outcome") == [finished_json(5, 40, 10)]
      expect values(answer_to(2, lines), "result.outcome") == [finished_json(3, 20, 30)]
      expect values(answer_to(4, lines), "result.outcome") == [finished_json(5, 25, 0)]
    }
  })
}

test "an empty list of cards is rehearsed too, beside calls that are planned" with scenarios {
  with_server(() => {
    requests = call(0, "load", json.encode(hillside()))
      + call(1, "compare", `{"cards":[]}`)
      + call(2, "compare", `{}`)
      + call(3, "rehearse", "\{{better_cards}}")
      + call(4, "load", json.encode(crossroads()))
    replies = simulate(
      only: [],
      () => tasks.map_index(2, i => send_until_answered("client-{i}", requests, 5)),
    )
    for lines in replies {
      expect values(answer_to(1, lines), "result.baseline") == [finished_json(14, 50, 0)]
      expect values(answer_to(2, lines), "result.baseline") == [finished_json(5, 50, 0)]
      expect values(answer_to(3, lines), "result.outcome") == [finished_json(9, 50, 0)]
    }
  })
}

test "a connection has at most eight calls, each with its own id" with scenarios {
  with_server(() => {
    load_town("a", slow_drill())
    requests = [1, 2, 3, 4, 5, 6, 7, 8, 9, 1].map(id => call(id, "scenario", `{}`))
    lines = send_until_answered("a", requests.join(""), 10)
    expect values(lines, "error.code") == ["-32002", "-32600"]
    expect values(lines, "result.outcome") == List.filled(8, finished_json(1_400, 3, 0))
  })
}

test "rehearsals and scenarios share a connection's eight calls" with scenarios {
  with_server(() => {
    load_town("a", slow_drill())
    requests =
      List.filled_by(9, i => call(i, if i % 2 == 0 { "rehearse" } else { "scenario" }, `{}`))
    lines = send_until_answered("a", requests.join(""), 9)
    expect values(answer_to(8, lines), "error.code") == ["-32002"]
    expect values(lines, "result.outcome") == List.filled(8, finished_json(1_400, 3, 0))
  })
}

test "a client that stops reading, or leaves, holds up nobody else" with scenarios {
  with_server(() => {
    _ = start_slow_calls("a", call(1, "scenario", `{}`) + call(2, "scenario", `{}`))
    if each(true, false) { close("a") }
    load_hillside("b")
    expect values(send("b", call(1, "scenario", `{}`)), "result.outcome")
      == [finished_json(5, 50, 0)]
  })
}

// Time limits and shutdown

test "a connection is closed ten minutes after its last answer" with scenarios {
  with_server(() => {
    load_hillside("a")
    wait(9m)
    _ = send("a", call(1, "scenario", `{}`))
    wait(9m)
    expect not write_bytes("a", "", 1s).is_closed()
    wait(2m)
    expect write_bytes("a", "", 1s).is_closed()
  })
}

test "a connection is closed after a minute of silence partway through a line" with scenarios {
  with_server(() => {
    load_hillside("a")
    expect send("a", `{"jsonrpc":`) == ""
    wait(55s)
    expect not write_bytes("a", "", 1s).is_closed()
    wait(5s)
    expect write_bytes("a", "", 1s).is_closed()
  })
}

test "a connection is closed after a minute of not reading" with scenarios {
  with_server(() => {
    _ = start_slow_calls("a", call(1, "compare", `{}`))
    _ = start_slow_calls("b", call(1, "compare", `{}`))
    wait(50s)
    expect values(send_until_answered("a", "", 1), "result.status") == [`"finished"`]
    wait(15s)
    expect write_bytes_until("b", "", 5s, reply => reply.is_closed()).is_closed()
  })
}

test "a shutdown doesn't wait for an idle client" with scenarios {
  with_server(() => {
    load_hillside("a")
    since = checkpoint()
    send_sigterm()
    expect since.exit_codes() == [0]
    expect checkpoint().at - since.at < 1000
  })
}

test "a shutdown answers a running call as cut short" with scenarios {
  with_server(() => {
    method = each("scenario", "rehearse")
    first = start_slow_calls("a", [1, 2, 3].map(id => call(id, method, `{}`)).join(""))
    since = checkpoint()
    (_, rest) = tasks.all(send_sigterm, () => {
      wait(100ms)
      send_until_answered("a", "", 3)
    })

    expect values(first + rest, "result.outcome.reason") == List.filled(3, `"shutting_down"`)
    expect since.exit_codes() == [0]
  })
}
