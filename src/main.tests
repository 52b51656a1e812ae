// These tests run the real main on a simulated network and clock, so a wait takes no time and a
// race can be repeated.
import json
import tasks
import server/scenarios { checkpoint, close, send_sigterm, wait, write_bytes, write_bytes_until }
import ./cards { CardEntry }
import ./comparison { Comparison }
import ./neighborhood { Description, LaneEntry, ShelterEntry }
import ./samples { card, crossroads, describe, hillside, near_and_far, wider_hillside }

fn with_server(scene: fn()) {
  scenarios.run(main, settings: ["--listen", "127.0.0.1:8090"], scene)
}

// Sends text on the named connection, which stays open, and returns what arrives within a second.
fn send(connection: Str, text: Str) -> Text {
  write_bytes(connection, text, 1s).bytes().utf8_lossy()
}

fn call(id: Int, method: Str, params: Str) -> Text {
  `{"jsonrpc":"2.0","id":` + "{id}" + `,"method":"` + method + `","params":` + params + "}\n"
}

fn notification(method: Str, params: Str) -> Text {
  `{"jsonrpc":"2.0","method":"` + method + `","params":` + params + "}\n"
}

fn result(id: Int, value: Str) -> Text {
  `{"jsonrpc":"2.0","id":` + "{id}" + `,"result":` + value + "}\n"
}

fn refusal(id: Int?, code: Int, message: Str) -> Text {
  error = `{"code":` + "{code}" + `,"message":` + json.quote(message) + "}"
  `{"jsonrpc":"2.0","id":` + json.encode(id) + `,"error":` + error + "}\n"
}

fn load_hillside(connection: Str) {
  expect send(connection, call(0, "load", json.encode(hillside())))
    == result(0, `{"people":50,"room":140}`)
}

// Returns the value at `path` in each line that has one, as JSON.
fn values(lines: Str, path: Str) -> List<Text> {
  lines.lines().filter_map(line => value_in(json.parse(line).root(), path))
}

fn value_in(node: json.Node, path: Str) -> Text? {
  (name, rest) = path.cut('.')
  child = try node.get(name)
  if rest is some(deeper) { value_in(child, deeper) } else { child.json() }
}

fn send_until_answered(connection: Str, text: Str, answers: Int) -> Text {
  reply = write_bytes_until(connection, text, 60s, so_far => {
    so_far.bytes().ends_with("\n") and so_far.bytes().utf8_lossy().count(`"2.0","id"`) >= answers
  })

  reply.bytes().utf8_lossy()
}

// Also checks that the call is answered once, and that no notice of it follows the answer.
fn answer_to(id: Int, lines: Str) -> Text {
  own = lines.lines().filter(line => (values(line, "id") + values(line, "params.id")).has("{id}"))
  expect own.find_where(line => values(line, "id") != []) == own.size - 1
  own[own.size - 1]
}

// This takes 1,400 minutes, which is enough notices to fill the socket and hold a call partway.
fn slow_drill() -> Description {
  describe([("a", 3)], [("s", 9)], [("a", "s", 1_400, 3), ("s", "a", 1_400, 3)])
}

// Starts calls on the slow drill, and returns the first of their lines without reading the rest.
fn start_slow_calls(connection: Str, requests: Str) -> Text {
  _ = send(connection, call(0, "load", json.encode(slow_drill())))
  first = write_bytes(connection, requests, 0s).bytes().utf8_lossy()
  wait(1s)
  first
}

fn finished_json(minutes: Int, sheltered: Int, stranded: Int) -> Text {
  `{"status":"finished",`
    + "\"minutes\":{minutes},\"sheltered\":{sheltered},\"stranded\":{stranded}}"
}

test "a mistake is refused in words, and the connection goes on" with scenarios {
  with_server(() => {
    description = json.encode(hillside())
    expect send("a", call(1, "load", description.replace(`"to":"oak"`, `"to":"ash"`)))
      == refusal(1, -32602, "no block or shelter is named 'ash'")
    expect send("a", call(2, "load", description.replace("30", "-1")))
      == refusal(2, -32602, `"blocks[0].people": must be 0 to 1000000`)
    expect send("a", call(3, "dance", `{}`)) == refusal(3, -32601, "there's no such method")
    expect send("a", "\n[]\n") == refusal(none, -32600, "a request is one object, with a method")
    expect send("a", `{"jsonrpc":"2.0","method":"dance"}` + "\n") == ""
    load_hillside("a")
  })
}

test "a line that isn't JSON closes the connection" with scenarios {
  with_server(() => {
    reply = write_bytes("a", "hello\n" + call(1, "dance", `{}`), 1s)
    expect json.parse(reply.bytes()).at("error").at("code").int() == -32700
    expect reply.is_closed()
  })
}

test "a request that a web page posts isn't obeyed" with scenarios {
  with_server(() => {
    reply = write_bytes("a", "POST / HTTP/1.1\r\n\r\n" + call(1, "cancel", `{"id":2}`), 1s)
    expect reply.is_closed() and not reply.bytes().contains("was_running")
  })
}

test "a shutdown doesn't wait for an idle client" with scenarios {
  with_server(() => {
    load_hillside("a")
    since = checkpoint()
    send_sigterm()
    expect since.exit_codes() == [0]
    expect checkpoint().at - since.at < 1000
  })
}

test "a scenario counts those sheltered in each minute, and then answers" with scenarios {
  with_server(() => {
    load_hillside("a")
    lines = send("a", call(1, "scenario", `{"closed":["elm-park"]}`))
    expect lines.lines()[3]
      == `{"jsonrpc":"2.0","method":"progress","params":`
        + `{"id":1,"minute":3,"sheltered":20,"remaining":20,"stranded":10}}`
    expect values(lines, "params.sheltered") == ["0", "0", "10", "20", "30", "40"]
    expect values(lines.lines()[6], "result.outcome") == [finished_json(5, 40, 10)]

    short = send("a", call(1, "scenario", `{"max_minutes":4,"progress_every":3}`))
    expect values(short, "params.minute") == ["0", "3"]
    expect values(short, "result.outcome") == [
      `{"status":"cut_short","reason":"out_of_time","minutes_planned":4,`
        + `"sheltered":35,"waiting":15,"stranded":0}`,
    ]
  })
}

test "a scenario needs this connection's neighborhood, and names that are in it" with scenarios {
  with_server(() => {
    load_hillside("a")
    expect send("b", call(1, "scenario", `{}`)) == refusal(1, -32001, "load a neighborhood first")
    expect send("a", call(1, "scenario", `{"closed":["elm"]}`))
      == refusal(1, -32602, "no lane is named 'elm'")
    params = each(`{"close":["elm-oak"]}`, `{"max_minutes":1441}`, `{"progress_every":-1}`, "[]")
    expect values(send("a", call(1, "scenario", params)), "error.code") == ["-32602"]
  })
}

test "a closure that's outside params is refused, and not ignored" with scenarios {
  with_server(() => {
    load_hillside("a")
    misplaced = each(`"closed":["elm-park"]`, `"param":{"closed":["elm-park"]}`)
    reply = send("a", `{"jsonrpc":"2.0","id":1,"method":"scenario",` + misplaced + "}\n")
    expect values(reply, "error.code") == ["-32600"]
    expect values(reply, "id") == ["1"] and reply.lines().size == 1
  })
}

test "calls and clients that run at once each get their own answer" with scenarios {
  with_server(() => {
    other = describe([("a", 25)], [("s", 99)], [("a", "s", 3, 10)])
    requests = call(0, "load", json.encode(hillside()))
      + call(1, "scenario", `{"closed":["elm-park"]}`)
      + call(2, "scenario", `{"closed":["elm-park","elm-oak"]}`)
      + call(3, "load", json.encode(other))
      + call(4, "scenario", `{}`)
    replies = simulate(
      only: [],
      () => tasks.map_index(2, i => send_until_answered("client-{i}", requests, 5)),
    )
    for lines in replies {
      expect values(answer_to(1, lines), "result.outcome") == [finished_json(5, 40, 10)]
      expect values(answer_to(2, lines), "result.outcome") == [finished_json(3, 20, 30)]
      expect values(answer_to(4, lines), "result.outcome") == [finished_json(5, 25, 0)]
    }
  })
}

test "a connection has at most eight calls, each with its own id" with scenarios {
  with_server(() => {
    _ = send("a", call(0, "load", json.encode(slow_drill())))
    requests = [1, 2, 3, 4, 5, 6, 7, 8, 9, 1].map(id => call(id, "scenario", `{}`))
    lines = send_until_answered("a", requests.join(""), 10)
    expect values(lines, "error.code") == ["-32002", "-32600"]
    expect values(lines, "result.outcome") == List.filled(8, finished_json(1_400, 3, 0))
  })
}

test "a connection is closed ten minutes after its last answer" with scenarios {
  with_server(() => {
    load_hillside("a")
    wait(9m)
    _ = send("a", call(1, "scenario", `{}`))
    wait(9m)
    expect not write_bytes("a", "", 1s).is_closed()
    wait(2m)
    expect write_bytes("a", "", 1s).is_closed()
  })
}

test "a cancel stops its own call partway, and no other" with scenarios {
  with_server(() => {
    var a = start_slow_calls("a", call(1, "scenario", `{}`) + call(2, "scenario", `{}`))
    var b = start_slow_calls("b", call(1, "scenario", `{}`))
    a += send_until_answered("a", call(3, "cancel", `{"id":1}`), 3)
    b += send_until_answered("b", "", 1)
    expect answer_to(3, a) + "\n" == result(3, `{"was_running":true}`)
    expect values(answer_to(1, a), "result.outcome.reason") == [`"canceled"`]
    expect values(answer_to(2, a), "result.outcome") == [finished_json(1_400, 3, 0)]
    expect values(answer_to(1, b), "result.outcome") == [finished_json(1_400, 3, 0)]

    // A cancel that comes too late doesn't carry over to the next call with that id.
    expect send("a", call(3, "cancel", `{"id":1}`)) == result(3, `{"was_running":false}`)
    again = send_until_answered("a", call(1, "scenario", `{"progress_every":0}`), 1)
    expect values(again, "result.outcome") == [finished_json(1_400, 3, 0)]
  })
}

test "a client that stops reading, or leaves, holds up nobody else" with scenarios {
  with_server(() => {
    _ = start_slow_calls("a", call(1, "scenario", `{}`) + call(2, "scenario", `{}`))
    if each(true, false) { close("a") }
    load_hillside("b")
    expect values(send("b", call(1, "scenario", `{}`)), "result.outcome")
      == [finished_json(5, 50, 0)]
  })
}

test "a shutdown answers a running call as cut short" with scenarios {
  with_server(() => {
    method = each("scenario", "rehearse")
    first = start_slow_calls("a", [1, 2, 3].map(id => call(id, method, `{}`)).join(""))
    since = checkpoint()
    (_, rest) = tasks.all(send_sigterm, () => {
      wait(100ms)
      send_until_answered("a", "", 3)
    })

    expect values(first + rest, "result.outcome.reason") == List.filled(3, `"shutting_down"`)
    expect since.exit_codes() == [0]
  })
}

test "a comparison reports each child, and then ranks them" with scenarios {
  with_server(() => {
    load_hillside("a")
    lines = send("a", call(1, "compare", `{"progress_every":0}`))
    expect lines.lines()[0]
      == `{"jsonrpc":"2.0","method":"child","params":{"id":1,"outcome":`
        + finished_json(5, 50, 0)
        + "}}"
    expect values(lines, "params.lane") == [`"elm-oak"`, `"oak-school"`, `"elm-park"`]
    expect answer_to(1, lines) + "\n" == result(
      1,
      [
        `{"status":"finished","baseline":` + finished_json(5, 50, 0) + `,"ranking":[`,
        `{"rank":1,"lane":"elm-park","minutes":5,"sheltered":40,"stranded":10,"cut_off":0},`,
        `{"rank":2,"lane":"oak-school","minutes":13,"sheltered":50,"stranded":0,"cut_off":0},`,
        `{"rank":3,"lane":"elm-oak","minutes":9,"sheltered":50,"stranded":0,"cut_off":0}],`,
        `"cut_short":[],"not_started":[]}`,
      ].join(""),
    )
  })
}

test "a comparison tries the lanes that it's given, or else the open ones" with scenarios {
  with_server(() => {
    load_hillside("a")
    chosen = send("a", call(1, "compare", `{"closures":["elm-oak"],"progress_every":9}`))
    expect values(chosen, "params.minute") == ["0", "0", "9"]
    expect values(chosen, "params.lane") == List.filled(3, `"elm-oak"`)

    open = send("a", call(1, "compare", `{"closed":["elm-oak"],"progress_every":0}`))
    expect values(open, "params.lane") == [`"oak-school"`, `"elm-park"`]
    expect send("a", call(1, "compare", `{"closed":["elm-oak"],"closures":["elm-oak"]}`))
      == refusal(1, -32602, "lane 'elm-oak' is already closed")
    expect values(send("a", call(1, "compare", `{"closure":[]}`)), "error.code") == ["-32602"]
  })
}

test "canceling a comparison stops its running child, and starts no other" with scenarios {
  with_server(() => {
    params = each(`{}`, `{"cards":[]}`)
    var lines = start_slow_calls("a", call(1, "compare", params) + call(2, "compare", params))
    lines += send_until_answered(
      "a",
      `{"jsonrpc":"2.0","method":"cancel","params":{"id":1}}` + "\n",
      2,
    )
    canceled = answer_to(1, lines)
    expect values(canceled, "result.status") == [`"cut_short"`]
    expect values(canceled, "result.baseline.reason") == [`"canceled"`]
    expect values(canceled, "result.ranking") == ["[]"]
    expect values(canceled, "result.not_started") == [`["a-s","s-a"]`]
    expect values(answer_to(2, lines), "result.status") == [`"finished"`]
    expect send("a", "") == ""
  })
}

test "a comparison that's canceled late ranks only the children that finished" with scenarios {
  with_server(() => {
    // Each child sends about 25 KB, so a few of the twenty have finished when the socket fills.
    lanes = List.filled_by(20, i => LaneEntry {
      name: "l{i}",
      from: "a",
      to: "s",
      minutes: 200,
      capacity: 3,
    })

    _ = send("a", call(0, "load", json.encode(Description { ..slow_drill(), lanes })))
    var lines = write_bytes("a", call(1, "compare", `{}`), 0s).bytes().utf8_lossy()
    wait(1s)
    lines += send_until_answered("a", call(2, "cancel", `{"id":1}`), 2)

    answer = json.parse(answer_to(1, lines)).at("result").decode<Comparison>()
    whole = lines.lines().filter(line => values(line, "params.outcome.status") == [`"finished"`])
    expect answer.status == :cut_short and answer.ranking.size > 0
    expect answer.ranking.map(entry => json.quote(entry.lane))
      == values(whole.join("\n"), "params.lane")
    expect answer.cut_short.map(entry => entry.lane) == ["l{answer.ranking.size}"]
    expect answer.not_started.size == 19 - answer.ranking.size
  })
}

test "a load that's refused leaves no neighborhood, until one succeeds" with scenarios {
  with_server(() => {
    town = json.encode(near_and_far())
    _ = send("a", call(0, "load", town))
    if each(true, false) {
      expect values(send("a", load_line(10, :bad_number, has_id: true)), "error.code") == ["-32602"]
    } else {
      expect send("a", load_line(10, :bad_number, has_id: false)) == ""
    }

    for method in ["scenario", "rehearse", "compare"] {
      expect send("a", call(2, method, `{}`)) == refusal(2, -32001, "load a neighborhood first")
    }

    _ = send("a", call(3, "load", town))
    expect values(send("a", call(4, "scenario", `{}`)), "result.outcome")
      == [finished_json(31, 20, 0)]
  })
}

type Flaw =
  | bad_number
  | unknown_place
  | unknown_field
  | no_params
  | misspelled_params
  | no_version
  | bad_id

type Errand = load(people: u8, flaw: Flaw?, has_id: Bool) | bad_scenario | ask

fn load_line(people: u8, flaw: Flaw?, has_id: Bool) -> Text {
  town = json.encode(describe([("a", people)], [("s", 255)], [("a", "s", 1, 255)]))
  line = if has_id { call(0, "load", town) } else { notification("load", town) }
  match flaw else return line {
    :bad_number => line.replace(`"minutes":1`, `"minutes":0`)
    :unknown_place => line.replace(`"to":"s"`, `"to":"t"`)
    :unknown_field => line.replace(`"lanes"`, `"lane"`)
    :no_params => line.replace(town, "null")
    :misspelled_params => line.replace(`"params"`, `"param"`)
    :no_version => line.replace(`"jsonrpc":"2.0",`, "")
    :bad_id => notification("load", town).replace(`"method"`, `"id":1.5,"method"`)
  }
}

test "every call is answered from the last load, or from nothing if that was refused" (
  errands: List<Errand>,
) with scenarios {
  with_server(() => {
    load_hillside("a")
    var loaded: Int? = 50
    for errand in errands.first_items(8) + [:ask] {
      match errand {
        :load(people, flaw, has_id) => {
          _ = send("a", load_line(people, flaw, has_id))
          loaded = if flaw is none { people } else { none }
        }
        :bad_scenario => _ = send("a", call(1, "scenario", `{"closed":["nowhere"]}`))
        :ask => {
          lines = send(
            "a",
            call(1, "scenario", `{}`) + call(2, "rehearse", `{}`) + call(3, "compare", `{}`),
          )
          sheltered =
            values(lines, "result.outcome.sheltered") + values(lines, "result.baseline.sheltered")
          expect sheltered + values(lines, "error.code") == List.filled(3, "{loaded else -32001}")
        }
      }
    }
  })
}

test "a running call keeps its neighborhood, however a later load is refused" with scenarios {
  with_server(() => {
    var lines = start_slow_calls("a", call(1, "compare", `{}`))
    (load, code) =
      each((call(2, "load", `{}`), "-32602"), (call(1, "load", json.encode(hillside())), "-32600"))

    lines += send_until_answered("a", load + call(3, "scenario", `{}`), 3)
    expect values(lines, "error.code") == [code, "-32001"]
    expect values(lines, "result.ranking").map(ranking => ranking.count(`"minutes":1400`)) == [2]
  })
}

test "without an id, a load is obeyed in silence, and a drill isn't run" with scenarios {
  with_server(() => {
    expect send("a", notification("load", `{}`)) == ""
    expect send("a", notification("load", json.encode(hillside()))) == ""
    expect send("a", notification(each("scenario", "rehearse", "compare"), `{}`)) == ""
    expect values(send("a", call(1, "scenario", `{}`)), "result.outcome")
      == [finished_json(5, 50, 0)]
  })
}

test "a connection is closed after a minute of silence partway through a line" with scenarios {
  with_server(() => {
    load_hillside("a")
    expect send("a", `{"jsonrpc":`) == ""
    wait(55s)
    expect not write_bytes("a", "", 1s).is_closed()
    wait(5s)
    expect write_bytes("a", "", 1s).is_closed()
  })
}

test "a connection is closed after a minute of not reading" with scenarios {
  with_server(() => {
    _ = start_slow_calls("a", call(1, "compare", `{}`))
    _ = start_slow_calls("b", call(1, "compare", `{}`))
    wait(50s)
    expect values(send_until_answered("a", "", 1), "result.status") == [`"finished"`]
    wait(15s)
    expect write_bytes_until("b", "", 5s, reply => reply.is_closed()).is_closed()
  })
}

test "however a cancel races with comparisons, it only stops its own" with scenarios {
  with_server(() => {
    load = call(0, "load", json.encode(hillside()))
    compares = call(1, "compare", `{}`) + call(2, "compare", `{}`)
    cancel = call(3, "cancel", `{"id":1}`)

    // The second client's cancel names no call of its own, since a string isn't a number.
    requests = [load + compares + cancel, load + compares + call(3, "cancel", `{"id":"1"}`)]
    replies = simulate(
      only: [],
      () => tasks.map_index(2, i => send_until_answered("client-{i}", requests[i], 4)),
    )

    whole = values(answer_to(2, replies[0]), "result")
    expect values(answer_to(2, replies[0]), "result.status") == [`"finished"`]
    expect values(answer_to(1, replies[1]), "result") == whole
    expect values(answer_to(2, replies[1]), "result") == whole
    expect values(answer_to(3, replies[1]), "result.was_running") == ["false"]

    raced = json.parse(answer_to(1, replies[0])).at("result").decode<Comparison>()
    expect raced.ranking.size + raced.cut_short.size + raced.not_started.size == 3
    expect raced.cut_short.size <= 1
    if values(answer_to(3, replies[0]), "result.was_running") == ["false"] {
      expect raced.status == :finished
    }

    expect send("client-0", "") == ""
  })
}

test "a rehearsal counts everyone in each minute, and then answers" with scenarios {
  with_server(() => {
    _ = send("a", call(0, "load", json.encode(crossroads())))
    lines = send("a", `{"jsonrpc":"2.0","id":1,"method":"rehearse"}` + "\n")
    expect values(lines, "params") == [
      `{"id":1,"minute":0,"sheltered":0,"remaining":4,"stranded":3}`,
      `{"id":1,"minute":1,"sheltered":0,"remaining":4,"stranded":3}`,
      `{"id":1,"minute":2,"sheltered":2,"remaining":2,"stranded":3}`,
      `{"id":1,"minute":3,"sheltered":4,"remaining":0,"stranded":3}`,
    ]

    expect answer_to(1, lines) + "\n" == result(
      1,
      [
        `{"outcome":` + finished_json(3, 4, 3),
        `,"cards":[{"block":"a","shelter":"east","lanes":["a-east-1"],"start":0}]`,
        `,"blocks":[{"block":"a","sheltered":4,"stranded":0,"diverted":0,"last_arrival":3},`,
        `{"block":"lone","sheltered":0,"stranded":3,"diverted":0}]`,
        `,"queues":[{"lane":"a-east-1","minutes_lost":2}]`,
        `,"shelters":[{"shelter":"shut","people":0,"size":0},`,
        `{"shelter":"east","people":4,"size":10},{"shelter":"west","people":0,"size":10}]`,
        `,"timeline":[{"minute":0,"waiting":2,"walking":2,"sheltered":0,"stranded":3},`,
        `{"minute":1,"waiting":0,"walking":4,"sheltered":0,"stranded":3},`,
        `{"minute":2,"waiting":0,"walking":2,"sheltered":2,"stranded":3},`,
        `{"minute":3,"waiting":0,"walking":0,"sheltered":4,"stranded":3}]}`,
      ].join(""),
    )
  })
}

const better_cards =
  `"cards":[{"block":"elm","shelter":"park"},{"block":"oak","shelter":"school","start":3}]`

test "a rehearsal takes cards, and a scenario's parameters" with scenarios {
  with_server(() => {
    expect send("a", call(1, "rehearse", `{}`)) == refusal(1, -32001, "load a neighborhood first")
    load_hillside("a")
    better = send("a", call(1, "rehearse", "\{{better_cards}}"))
    expect values(better, "result.outcome") == [finished_json(9, 50, 0)]

    blocked = send("a", call(1, "rehearse", `{"closed":["oak-school"],"progress_every":8}`))
    expect values(blocked, "params.minute") == ["0", "8", "16"]
    expect values(blocked, "result.outcome") == [finished_json(17, 50, 0)]
    expect values(send("a", call(1, "rehearse", `{"max_minutes":10}`)), "result.outcome") == [
      `{"status":"cut_short","reason":"out_of_time","minutes_planned":10,`
        + `"sheltered":40,"waiting":10,"stranded":0}`,
    ]
  })
}

test "a bad card is refused, with its block's name" with scenarios {
  with_server(() => {
    load_hillside("a")
    cards = each(
      `{"block":"elm","shelter":"park"},{"block":"elm","shelter":"school"}`,
      `{"block":"elm","shelter":"school","lanes":["elm-park"]}`,
      `{"block":"elm","shelter":"park","lanes":["elm-oak","elm-oak","elm-park"]}`,
      `{"block":"elm","shelter":"park","lanes":[]}`,
      `{"block":"elm","shelter":"oak"}`,
    )

    reply = send("a", call(1, each("rehearse", "compare"), `{"cards":[` + cards + "]}"))
    expect values(reply, "error.code") == ["-32602"] and reply.lines().size == 1
    expect reply.contains("the card for 'elm'")
  })
}

test "a bad backup is refused, with its block's name" with scenarios {
  with_server(() => {
    var description = wider_hillside()
    description.shelters.push(ShelterEntry { name: "island", size: 50 })
    _ = send("a", call(0, "load", json.encode(description)))
    (backup, problem) = each(
      ("school", "its backup is its own shelter"),
      ("oak", "no shelter is named 'oak'"),
      ("nowhere", "no shelter is named 'nowhere'"),
      ("island", "no walk leads to 'island'"),
    )

    params = `{"cards":[{"block":"elm","shelter":"school","backup":"` + backup + `"}]}`
    expect send("a", call(1, each("rehearse", "compare"), params))
      == refusal(1, -32602, "the card for 'elm' is wrong: {problem}")
  })
}

const elm_falls_back_on_the_park = `"cards":[{"block":"elm","shelter":"school","backup":"park"},`
  + `{"block":"ash","shelter":"clinic","start":6}]`

test "an answer's card has a backup only if it was given one" with scenarios {
  with_server(() => {
    _ = send("a", call(0, "load", json.encode(wider_hillside())))
    lines = send("a", call(1, "rehearse", "\{{elm_falls_back_on_the_park}}"))
    expect values(lines, "result.cards") == [
      `[{"block":"elm","shelter":"school","lanes":["elm-oak","oak-school"],"start":0,`
        + `"backup":"park"},`
        + `{"block":"oak","shelter":"school","lanes":["oak-school"],"start":0},`
        + `{"block":"ash","shelter":"clinic","lanes":["ash-clinic"],"start":6}]`,
    ]
  })
}

test "nothing in a card is ignored, and nor are cards that are given to a scenario" with scenarios {
  with_server(() => {
    load_hillside("a")
    request = each(
      call(1, "rehearse", `{"card":[]}`),
      call(1, "rehearse", `{"cards":[{"block":"elm","shelter":"park","lane":["elm-park"]}]}`),
      call(1, "rehearse", `{"cards":[{"block":"elm","shelter":"park","start":1441}]}`),
      call(1, "rehearse", `{"cards":[{"block":"elm","shelter":"park","start":-1}]}`),
      call(1, "scenario", `{"cards":[]}`),
    )

    expect values(send("a", request), "error.code") == ["-32602"]
  })
}

test "rehearsals and scenarios share a connection's eight calls" with scenarios {
  with_server(() => {
    _ = send("a", call(0, "load", json.encode(slow_drill())))
    requests =
      List.filled_by(9, i => call(i, if i % 2 == 0 { "rehearse" } else { "scenario" }, `{}`))
    lines = send_until_answered("a", requests.join(""), 9)
    expect values(answer_to(8, lines), "error.code") == ["-32002"]
    expect values(lines, "result.outcome") == List.filled(8, finished_json(1_400, 3, 0))
  })
}

test "a cancel stops its own rehearsal partway, and no other" with scenarios {
  with_server(() => {
    var lines = start_slow_calls("a", call(1, "rehearse", `{}`) + call(2, "rehearse", `{}`))
    lines += send_until_answered("a", call(3, "cancel", `{"id":1}`), 3)
    canceled = answer_to(1, lines)
    expect values(canceled, "result.outcome.reason") == [`"canceled"`]
    expect values(canceled, "result.outcome.waiting") == ["3"]
    expect values(answer_to(2, lines), "result.outcome") == [finished_json(1_400, 3, 0)]
  })
}

test "a comparison with cards rehearses them in every child" with scenarios {
  with_server(() => {
    load_hillside("a")
    lines = send("a", call(1, "compare", "\{{better_cards}}"))
    expect values(lines, "result.status") == [`"finished"`]
    expect values(lines, "result.baseline") == [finished_json(9, 50, 0)]
    expect values(lines, "result.ranking") == [
      `[{"rank":1,"lane":"elm-park","minutes":7,"sheltered":40,"stranded":10,"cut_off":0},`
        + `{"rank":2,"lane":"oak-school","minutes":13,"sheltered":50,"stranded":0,"cut_off":0},`
        + `{"rank":3,"lane":"elm-oak","minutes":9,"sheltered":50,"stranded":0,"cut_off":0}]`,
    ]

    // Minutes 0 to 7 are each announced, and then the child's outcome is.
    expect values(lines, "params.lane").count(lane => lane == `"elm-park"`) == 9
  })
}

test "a comparison's children go to their backups" with scenarios {
  with_server(() => {
    _ = send("a", call(0, "load", json.encode(wider_hillside())))
    cards = [
      card("elm", "park"),
      card("oak", "clinic", backup: "park"),
      card("ash", "school", backup: "clinic"),
    ]

    without_backups = cards.map(entry => card(entry.block, entry.shelter))
    (given, ranking): (List<CardEntry>, List<Text>) = each(
      (cards, ["1 oak-school 13", "1 school-clinic 13"]),
      (without_backups, ["1 oak-school 13", "2 school-clinic 9"]),
    )

    params = `{"closures":["oak-school","school-clinic"],"cards":` + json.encode(given) + "}"
    lines = send("a", call(1, "compare", params))
    answer = json.parse(answer_to(1, lines)).at("result").decode<Comparison>()
    expect values(lines, "result.baseline") == [finished_json(9, 70, 0)]
    expect answer.ranking.map(entry => "{entry.rank} {entry.lane} {entry.minutes}") == ranking
    expect answer.ranking.all(entry => entry.sheltered == 70 and entry.stranded == 0)
  })
}

test "a child whose rehearsal runs out of time isn't ranked" with scenarios {
  with_server(() => {
    load_hillside("a")
    lines = send("a", call(1, "compare", `{"max_minutes":12,` + better_cards + "}"))
    answer = json.parse(answer_to(1, lines)).at("result").decode<Comparison>()
    expect answer.status == :cut_short
    expect answer.ranking.map(entry => "{entry.rank} {entry.lane}") == ["1 elm-park", "2 elm-oak"]
    expect values(lines, "result.cut_short") == [
      `[{"lane":"oak-school","outcome":{"status":"cut_short","reason":"out_of_time",`
        + `"minutes_planned":12,"sheltered":45,"waiting":5,"stranded":0}}]`,
    ]
  })
}

test "an empty list of cards is rehearsed too, beside calls that are planned" with scenarios {
  with_server(() => {
    requests = call(0, "load", json.encode(hillside()))
      + call(1, "compare", `{"cards":[]}`)
      + call(2, "compare", `{}`)
      + call(3, "rehearse", "\{{better_cards}}")
      + call(4, "load", json.encode(crossroads()))
    replies = simulate(
      only: [],
      () => tasks.map_index(2, i => send_until_answered("client-{i}", requests, 5)),
    )
    for lines in replies {
      expect values(answer_to(1, lines), "result.baseline") == [finished_json(14, 50, 0)]
      expect values(answer_to(2, lines), "result.baseline") == [finished_json(5, 50, 0)]
      expect values(answer_to(3, lines), "result.outcome") == [finished_json(9, 50, 0)]
    }
  })
}

// The hall has room for ten, so every closure strands as many as live in a.
fn ranking_when_short_of_room(in_a: Int, params: Str) -> List<Text> {
  town = describe(
    [("a", in_a), ("b", 10), ("x", 0)],
    [("hall", 10)],
    [("a", "hall", 2, 10), ("b", "hall", 1, 10), ("b", "x", 1, 10)],
  )

  _ = send("a", call(0, "load", json.encode(town)))
  values(send("a", call(1, "compare", params)), "result.ranking")
}

test "cutting a block off ranks ahead of closing a dead end, though as many are stranded"
    with scenarios {
  with_server(() => {
    (params, dead_end_minutes) = each((`{}`, "1"), (`{"cards":[]}`, "2"))
    expect ranking_when_short_of_room(10, params) == [
      `[{"rank":1,"lane":"b-hall","minutes":2,"sheltered":10,"stranded":10,"cut_off":10},`
        + `{"rank":2,"lane":"a-hall","minutes":1,"sheltered":10,"stranded":10,"cut_off":10},`
        + `{"rank":3,"lane":"b-x","minutes":`
        + dead_end_minutes
        + `,"sheltered":10,"stranded":10,"cut_off":0}]`,
    ]
  })
}

test "cutting more people off ranks ahead of a longer drill" with scenarios {
  with_server(() => {
    expect ranking_when_short_of_room(30, `{}`) == [
      `[{"rank":1,"lane":"a-hall","minutes":1,"sheltered":10,"stranded":30,"cut_off":30},`
        + `{"rank":2,"lane":"b-hall","minutes":2,"sheltered":10,"stranded":30,"cut_off":10},`
        + `{"rank":3,"lane":"b-x","minutes":1,"sheltered":10,"stranded":30,"cut_off":0}]`,
    ]
  })
}
