// `scenario`, with its notices and its parameters.
import server/scenarios
import ../main { with_server }
import ../samples { near_and_far }
import ./client {
  call, finished_json, load_hillside, load_town, out_of_time_json, refusal, send, values,
}

test "a scenario counts those sheltered in each minute, and then answers" with scenarios {
  with_server(() => {
    load_hillside("a")
    lines = send("a", call(1, "scenario", `{"closed":["elm-park"]}`))
    expect lines.lines()[3]
      == `{"jsonrpc":"2.0","method":"progress","params":`
        + `{"id":1,"minute":3,"sheltered":20,"remaining":20,"stranded":10}}`
    expect values(lines, "params.sheltered") == ["0", "0", "10", "20", "30", "40"]
    expect values(lines.lines()[6], "result.outcome") == [finished_json(5, 40, 10)]

    short = send("a", call(1, "scenario", `{"max_minutes":4,"progress_every":3}`))
    expect values(short, "params.minute") == ["0", "3"]
    expect values(short, "result.outcome")
      == [out_of_time_json(4, sheltered: 35, waiting: 15, stranded: 0)]
  })
}

test "a scenario needs this connection's neighborhood, and names that are in it" with scenarios {
  with_server(() => {
    load_hillside("a")
    expect send("b", call(1, "scenario", `{}`)) == refusal(1, -32001, "load a neighborhood first")
    expect send("a", call(1, "scenario", `{"closed":["elm"]}`))
      == refusal(1, -32602, "no lane is named 'elm'")
    params = each(`{"close":["elm-oak"]}`, `{"max_minutes":1441}`, `{"progress_every":-1}`, "[]")
    expect values(send("a", call(1, "scenario", params)), "error.code") == ["-32602"]
  })
}

test "those who can't arrive in time stay at home, and a long walk is no bottleneck"
    with scenarios {
  with_server(() => {
    load_town("a", near_and_far())
    lines = send("a", call(1, "scenario", `{"max_minutes":30}`))
    expect values(lines, "result.outcome")
      == [out_of_time_json(30, sheltered: 10, waiting: 10, stranded: 0)]
    expect values(lines, "result.left_at_home") == [`[{"block":"far","people":10}]`]
    expect values(lines, "result.bottlenecks") == [`{"minute":30,"lanes":[],"shelters":[]}`]
  })
}
