// `cancel`, of each kind of call.
import json
import tasks
import server/scenarios { wait, write_bytes }
import ../comparison { Comparison }
import ../main { with_server }
import ../neighborhood { Description, LaneEntry }
import ../samples { hillside }
import ./client {
  answer_to, call, finished_json, load_town, result, send, send_until_answered, slow_drill,
  start_slow_calls, values,
}

test "a cancel stops its own call partway, and no other" with scenarios {
  with_server(() => {
    var a = start_slow_calls("a", call(1, "scenario", `{}`) + call(2, "scenario", `{}`))
    var b = start_slow_calls("b", call(1, "scenario", `{}`))
    a += send_until_answered("a", call(3, "cancel", `{"id":1}`), 3)
    b += send_until_answered("b", "", 1)
    expect answer_to(3, a) + "\n" == result(3, `{"was_running":true}`)
    expect values(answer_to(1, a), "result.outcome.reason") == [`"canceled"`]
    expect values(answer_to(2, a), "result.outcome") == [finished_json(1_400, 3, 0)]
    expect values(answer_to(1, b), "result.outcome") == [finished_json(1_400, 3, 0)]

    // A cancel that comes too late doesn't carry over to the next call with that id.
    expect send("a", call(3, "cancel", `{"id":1}`)) == result(3, `{"was_running":false}`)
    again = send_until_answered("a", call(1, "scenario", `{"progress_every":0}`), 1)
    expect values(again, "result.outcome") == [finished_json(1_400, 3, 0)]
  })
}

test "a cancel stops its own rehearsal partway, and no other" with scenarios {
  with_server(() => {
    var lines = start_slow_calls("a", call(1, "rehearse", `{}`) + call(2, "rehearse", `{}`))
    lines += send_until_answered("a", call(3, "cancel", `{"id":1}`), 3)
    canceled = answer_to(1, lines)
    expect values(canceled, "result.outcome.reason") == [`"canceled"`]
    expect values(canceled, "result.outcome.waiting") == ["3"]
    expect values(answer_to(2, lines), "result.outcome") == [finished_json(1_400, 3, 0)]
  })
}

test "canceling a comparison stops its running child, and starts no other" with scenarios {
  with_server(() => {
    params = each(`{}`, `{"cards":[]}`)
    var lines = start_slow_calls("a", call(1, "compare", params) + call(2, "compare", params))
    lines += send_until_answered(
      "a",
      `{"jsonrpc":"2.0","method":"cancel","params":{"id":1}}` + "\n",
      2,
    )
    canceled = answer_to(1, lines)
    expect values(canceled, "result.status") == [`"cut_short"`]
    expect values(canceled, "result.baseline.reason") == [`"canceled"`]
    expect values(canceled, "result.ranking") == ["[]"]
    expect values(canceled, "result.not_started") == [`["a-s","s-a"]`]
    expect values(answer_to(2, lines), "result.status") == [`"finished"`]
    expect send("a", "") == ""
  })
}

test "a comparison that's canceled late ranks only the children that finished" with scenarios {
  with_server(() => {
    // Each child sends about 25 KB, so a few of the twenty have finished when the socket fills.
    lanes = List.filled_by(20, i => LaneEntry {
      name: "l{i}",
      from: "a",
      to: "s",
      minutes: 200,
      capacity: 3,
    })

    load_town("a", Description { ..slow_drill(), lanes })
    var lines = write_bytes("a", call(1, "compare", `{}`), 0s).bytes().utf8_lossy()
    wait(1s)
    lines += send_until_answered("a", call(2, "cancel", `{"id":1}`), 2)

    answer = json.parse(answer_to(1, lines)).at("result").decode<Comparison>()
    whole = lines.lines().filter(line => values(line, "params.outcome.status") == [`"finished"`])
    expect answer.status == :cut_short and answer.ranking.size > 0
    expect answer.ranking.map(entry => json.quote(entry.lane))
      == values(whole.join("\n"), "params.lane")
    expect answer.cut_short.map(entry => entry.lane) == ["l{answer.ranking.size}"]
    expect answer.not_started.size == 19 - answer.ranking.size
  })
}

test "however a cancel races with comparisons, it only stops its own" with scenarios {
  with_server(() => {
    load = call(0, "load", json.encode(hillside()))
    compares = call(1, "compare", `{}`) + call(2, "compare", `{}`)
    cancel = call(3, "cancel", `{"id":1}`)

    // The second client's cancel names no call of its own, since a string isn't a number.
    requests = [load + compares + cancel, load + compares + call(3, "cancel", `{"id":"1"}`)]
    replies = simulate(
      only: [],
      () => tasks.map_index(2, i => send_until_answered("client-{i}", requests[i], 4)),
    )

    whole = values(answer_to(2, replies[0]), "result")
    expect values(answer_to(2, replies[0]), "result.status") == [`"finished"`]
    expect values(answer_to(1, replies[1]), "result") == whole
    expect values(answer_to(2, replies[1]), "result") == whole
    expect values(answer_to(3, replies[1]), "result.was_running") == ["false"]

    raced = json.parse(answer_to(1, replies[0])).at("result").decode<Comparison>()
    expect raced.ranking.size + raced.cut_short.size + raced.not_started.size == 3
    expect raced.cut_short.size <= 1
    if values(answer_to(3, replies[0]), "result.was_running") == ["false"] {
      expect raced.status == :finished
    }

    expect send("client-0", "") == ""
  })
}
