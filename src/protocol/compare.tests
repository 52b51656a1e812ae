// `compare`, of plans and of rehearsals.
import json
import server/scenarios
import ../cards { CardEntry }
import ../comparison { Comparison }
import ../main { with_server }
import ../samples { card, describe, narrow_and_wide, wider_hillside }
import ./client {
  answer_to, better_cards, call, finished_json, load_hillside, load_town, out_of_time_json, refusal,
  result, send, values,
}

test "a comparison reports each child, and then ranks them" with scenarios {
  with_server(() => {
    load_hillside("a")
    lines = send("a", call(1, "compare", `{"progress_every":0}`))
    expect lines.lines()[0]
      == `{"jsonrpc":"2.0","method":"child","params":{"id":1,"outcome":`
        + finished_json(5, 50, 0)
        + "}}"
    expect values(lines, "params.lane") == [`"elm-oak"`, `"oak-school"`, `"elm-park"`]
    expect answer_to(1, lines) + "\n" == result(
      1,
      [
        `{"status":"finished","baseline":` + finished_json(5, 50, 0) + `,"ranking":[`,
        `{"rank":1,"lane":"elm-park","minutes":5,"sheltered":40,"stranded":10,"cut_off":0},`,
        `{"rank":2,"lane":"oak-school","minutes":13,"sheltered":50,"stranded":0,"cut_off":0},`,
        `{"rank":3,"lane":"elm-oak","minutes":9,"sheltered":50,"stranded":0,"cut_off":0}],`,
        `"cut_short":[],"not_started":[]}`,
      ].join(""),
    )
  })
}

test "a comparison tries the lanes that it's given, or else the open ones" with scenarios {
  with_server(() => {
    load_hillside("a")
    chosen = send("a", call(1, "compare", `{"closures":["elm-oak"],"progress_every":9}`))
    expect values(chosen, "params.minute") == ["0", "0", "9"]
    expect values(chosen, "params.lane") == List.filled(3, `"elm-oak"`)

    open = send("a", call(1, "compare", `{"closed":["elm-oak"],"progress_every":0}`))
    expect values(open, "params.lane") == [`"oak-school"`, `"elm-park"`]
    expect send("a", call(1, "compare", `{"closed":["elm-oak"],"closures":["elm-oak"]}`))
      == refusal(1, -32602, "lane 'elm-oak' is already closed")
    expect values(send("a", call(1, "compare", `{"closure":[]}`)), "error.code") == ["-32602"]
  })
}

test "a comparison of no closures runs just its baseline, and none can be listed twice"
    with scenarios {
  with_server(() => {
    load_town("a", narrow_and_wide())
    lines = send("a", call(1, "compare", `{"closures":[]}`))
    baseline = finished_json(10, 20, 0)
    expect values(lines, "result") == [
      `{"status":"finished","baseline":`
        + baseline
        + `,"ranking":[],"cut_short":[],"not_started":[]}`,
    ]
    expect values(lines, "method").count(method => method == `"child"`) == 1
    expect values(lines, "params.lane") == []
    expect send("a", call(1, "compare", `{"closures":["a-hall","a-hall"]}`))
      == refusal(1, -32602, "lane 'a-hall' is listed twice")
  })
}

// The hall has room for ten, so every closure strands as many as live in a.
fn ranking_when_short_of_room(in_a: Int, params: Str) -> List<Text> {
  town = describe(
    [("a", in_a), ("b", 10), ("x", 0)],
    [("hall", 10)],
    [("a", "hall", 2, 10), ("b", "hall", 1, 10), ("b", "x", 1, 10)],
  )

  load_town("a", town)
  values(send("a", call(1, "compare", params)), "result.ranking")
}

test "cutting a block off ranks ahead of closing a dead end, though as many are stranded"
    with scenarios {
  with_server(() => {
    (params, dead_end_minutes) = each((`{}`, "1"), (`{"cards":[]}`, "2"))
    expect ranking_when_short_of_room(10, params) == [
      `[{"rank":1,"lane":"b-hall","minutes":2,"sheltered":10,"stranded":10,"cut_off":10},`
        + `{"rank":2,"lane":"a-hall","minutes":1,"sheltered":10,"stranded":10,"cut_off":10},`
        + `{"rank":3,"lane":"b-x","minutes":`
        + dead_end_minutes
        + `,"sheltered":10,"stranded":10,"cut_off":0}]`,
    ]
  })
}

test "cutting more people off ranks ahead of a longer drill" with scenarios {
  with_server(() => {
    expect ranking_when_short_of_room(30, `{}`) == [
      `[{"rank":1,"lane":"a-hall","minutes":1,"sheltered":10,"stranded":30,"cut_off":30},`
        + `{"rank":2,"lane":"b-hall","minutes":2,"sheltered":10,"stranded":30,"cut_off":10},`
        + `{"rank":3,"lane":"b-x","minutes":1,"sheltered":10,"stranded":30,"cut_off":0}]`,
    ]
  })
}

test "those who can reach only a shelter of size 0 are stranded, but not cut off" with scenarios {
  with_server(() => {
    lanes = [("a", "shed", 1, 10), ("shed", "hall", 1, 10), ("b", "hall", 1, 10)]
    load_town("a", describe([("a", 5), ("b", 7)], [("shed", 0), ("hall", 20)], lanes))
    expect values(send("a", call(1, "compare", each(`{}`, `{"cards":[]}`))), "result.ranking") == [
      `[{"rank":1,"lane":"b-hall","minutes":2,"sheltered":5,"stranded":7,"cut_off":7},`
        + `{"rank":2,"lane":"a-shed","minutes":1,"sheltered":7,"stranded":5,"cut_off":5},`
        + `{"rank":3,"lane":"shed-hall","minutes":1,"sheltered":7,"stranded":5,"cut_off":0}]`,
    ]
  })
}

test "a comparison with cards rehearses them in every child" with scenarios {
  with_server(() => {
    load_hillside("a")
    lines = send("a", call(1, "compare", "\{{better_cards}}"))
    expect values(lines, "result.status") == [`"finished"`]
    expect values(lines, "result.baseline") == [finished_json(9, 50, 0)]
    expect values(lines, "result.ranking") == [
      `[{"rank":1,"lane":"elm-park","minutes":7,"sheltered":40,"stranded":10,"cut_off":0},`
        + `{"rank":2,"lane":"oak-school","minutes":13,"sheltered":50,"stranded":0,"cut_off":0},`
        + `{"rank":3,"lane":"elm-oak","minutes":9,"sheltered":50,"stranded":0,"cut_off":0}]`,
    ]

    // Minutes 0 to 7 are each announced, and then the child's outcome is.
    expect values(lines, "params.lane").count(lane => lane == `"elm-park"`) == 9
  })
}

test "a comparison's children go to their backups" with scenarios {
  with_server(() => {
    load_town("a", wider_hillside())
    cards = [
      card("elm", "park"),
      card("oak", "clinic", backup: "park"),
      card("ash", "school", backup: "clinic"),
    ]

    without_backups = cards.map(entry => card(entry.block, entry.shelter))
    (given, ranking): (List<CardEntry>, List<Text>) = each(
      (cards, ["1 oak-school 13", "1 school-clinic 13"]),
      (without_backups, ["1 oak-school 13", "2 school-clinic 9"]),
    )

    params = `{"closures":["oak-school","school-clinic"],"cards":` + json.encode(given) + "}"
    lines = send("a", call(1, "compare", params))
    answer = json.parse(answer_to(1, lines)).at("result").decode<Comparison>()
    expect values(lines, "result.baseline") == [finished_json(9, 70, 0)]
    expect answer.ranking.map(entry => "{entry.rank} {entry.lane} {entry.minutes}") == ranking
    expect answer.ranking.all(entry => entry.sheltered == 70 and entry.stranded == 0)
  })
}

test "a child whose rehearsal runs out of time isn't ranked" with scenarios {
  with_server(() => {
    load_hillside("a")
    lines = send("a", call(1, "compare", `{"max_minutes":12,` + better_cards + "}"))
    answer = json.parse(answer_to(1, lines)).at("result").decode<Comparison>()
    expect answer.status == :cut_short
    expect answer.ranking.map(entry => "{entry.rank} {entry.lane}") == ["1 elm-park", "2 elm-oak"]
    expect values(lines, "result.cut_short") == [
      `[{"lane":"oak-school","outcome":{"status":"cut_short","reason":"out_of_time",`
        + `"minutes_planned":12,"sheltered":45,"waiting":5,"stranded":0}}]`,
    ]
  })
}

test "a closure that's cut short has no rank, though it may be worse than rank 1" with scenarios {
  with_server(() => {
    load_town("a", narrow_and_wide())
    lines = send("a", call(1, "compare", `{"max_minutes":5}`))
    expect values(lines, "result.status") == [`"cut_short"`]
    expect values(lines, "result.baseline")
      == [out_of_time_json(5, sheltered: 15, waiting: 5, stranded: 0)]
    expect values(lines, "result.ranking")
      == [`[{"rank":1,"lane":"a-hall","minutes":1,"sheltered":10,"stranded":10,"cut_off":10}]`]

    outcome = out_of_time_json(5, sheltered: 5, waiting: 5, stranded: 10)
    expect values(lines, "result.cut_short") == [`[{"lane":"b-hall","outcome":` + outcome + "}]"]
  })
}
