// `rehearse`, and the cards that it takes.
import json
import server/scenarios { write_bytes }
import ../main { with_server }
import ../neighborhood { ShelterEntry }
import ../samples { crossroads, narrow_and_wide, wider_hillside }
import ./client {
  answer_to, better_cards, call, finished_json, load_hillside, load_town, out_of_time_json, refusal,
  result, send, values,
}

test "a rehearsal counts everyone in each minute, and then answers" with scenarios {
  with_server(() => {
    load_town("a", crossroads())
    lines = send("a", `{"jsonrpc":"2.0","id":1,"method":"rehearse"}` + "\n")
    expect values(lines, "params") == [
      `{"id":1,"minute":0,"sheltered":0,"remaining":4,"stranded":3}`,
      `{"id":1,"minute":1,"sheltered":0,"remaining":4,"stranded":3}`,
      `{"id":1,"minute":2,"sheltered":2,"remaining":2,"stranded":3}`,
      `{"id":1,"minute":3,"sheltered":4,"remaining":0,"stranded":3}`,
    ]

    expect answer_to(1, lines) + "\n" == result(
      1,
      [
        `{"outcome":` + finished_json(3, 4, 3),
        `,"cards":[{"block":"a","shelter":"east","lanes":["a-east-1"],"start":0}]`,
        `,"blocks":[{"block":"a","sheltered":4,"stranded":0,"diverted":0,"last_arrival":3},`,
        `{"block":"lone","sheltered":0,"stranded":3,"diverted":0}]`,
        `,"queues":[{"lane":"a-east-1","minutes_lost":2}]`,
        `,"shelters":[{"shelter":"shut","people":0,"size":0},`,
        `{"shelter":"east","people":4,"size":10},{"shelter":"west","people":0,"size":10}]`,
        `,"timeline":[{"minute":0,"waiting":2,"walking":2,"sheltered":0,"stranded":3},`,
        `{"minute":1,"waiting":0,"walking":4,"sheltered":0,"stranded":3},`,
        `{"minute":2,"waiting":0,"walking":2,"sheltered":2,"stranded":3},`,
        `{"minute":3,"waiting":0,"walking":0,"sheltered":4,"stranded":3}]}`,
      ].join(""),
    )
  })
}

test "a rehearsal takes cards, and a scenario's parameters" with scenarios {
  with_server(() => {
    expect send("a", call(1, "rehearse", `{}`)) == refusal(1, -32001, "load a neighborhood first")
    load_hillside("a")
    better = send("a", call(1, "rehearse", "\{{better_cards}}"))
    expect values(better, "result.outcome") == [finished_json(9, 50, 0)]

    blocked = send("a", call(1, "rehearse", `{"closed":["oak-school"],"progress_every":8}`))
    expect values(blocked, "params.minute") == ["0", "8", "16"]
    expect values(blocked, "result.outcome") == [finished_json(17, 50, 0)]
    expect values(send("a", call(1, "rehearse", `{"max_minutes":10}`)), "result.outcome")
      == [out_of_time_json(10, sheltered: 40, waiting: 10, stranded: 0)]
  })
}

test "a rehearsal that's cut short may not yet count all who will be stranded" with scenarios {
  with_server(() => {
    load_town("a", narrow_and_wide())
    late_start = `"closed":["a-hall"],"cards":[{"block":"a","shelter":"hall","start":9}]`
    short = send("a", call(1, "rehearse", `{"max_minutes":5,` + late_start + "}"))
    expect values(short, "result.outcome")
      == [out_of_time_json(5, sheltered: 10, waiting: 10, stranded: 0)]

    whole = send("a", call(1, "rehearse", "\{{late_start}}"))
    expect values(whole, "result.outcome") == [finished_json(9, 10, 10)]
  })
}

const elm_falls_back_on_the_park = `"cards":[{"block":"elm","shelter":"school","backup":"park"},`
  + `{"block":"ash","shelter":"clinic","start":6}]`

test "an answer's card has a backup only if it was given one" with scenarios {
  with_server(() => {
    load_town("a", wider_hillside())
    lines = send("a", call(1, "rehearse", "\{{elm_falls_back_on_the_park}}"))
    expect values(lines, "result.cards") == [
      `[{"block":"elm","shelter":"school","lanes":["elm-oak","oak-school"],"start":0,`
        + `"backup":"park"},`
        + `{"block":"oak","shelter":"school","lanes":["oak-school"],"start":0},`
        + `{"block":"ash","shelter":"clinic","lanes":["ash-clinic"],"start":6}]`,
    ]
  })
}

test "a bad card is refused, with its block's name" with scenarios {
  with_server(() => {
    load_hillside("a")
    cards = each(
      `{"block":"elm","shelter":"park"},{"block":"elm","shelter":"school"}`,
      `{"block":"elm","shelter":"school","lanes":["elm-park"]}`,
      `{"block":"elm","shelter":"park","lanes":["elm-oak","elm-oak","elm-park"]}`,
      `{"block":"elm","shelter":"park","lanes":[]}`,
      `{"block":"elm","shelter":"oak"}`,
    )

    reply = send("a", call(1, each("rehearse", "compare"), `{"cards":[` + cards + "]}"))
    expect values(reply, "error.code") == ["-32602"] and reply.lines().size == 1
    expect reply.contains("the card for 'elm'")
  })
}

test "a bad backup is refused, with its block's name" with scenarios {
  with_server(() => {
    var description = wider_hillside()
    description.shelters.push(ShelterEntry { name: "island", size: 50 })
    load_town("a", description)
    (backup, problem) = each(
      ("school", "its backup is its own shelter"),
      ("oak", "no shelter is named 'oak'"),
      ("nowhere", "no shelter is named 'nowhere'"),
      ("island", "no walk leads to 'island'"),
    )

    params = `{"cards":[{"block":"elm","shelter":"school","backup":"` + backup + `"}]}`
    expect send("a", call(1, each("rehearse", "compare"), params))
      == refusal(1, -32602, "the card for 'elm' is wrong: {problem}")
  })
}

test "nothing in a card is ignored, and nor are cards that are given to a scenario" with scenarios {
  with_server(() => {
    load_hillside("a")
    request = each(
      call(1, "rehearse", `{"card":[]}`),
      call(1, "rehearse", `{"cards":[{"block":"elm","shelter":"park","lane":["elm-park"]}]}`),
      call(1, "rehearse", `{"cards":[{"block":"elm","shelter":"park","start":1441}]}`),
      call(1, "rehearse", `{"cards":[{"block":"elm","shelter":"park","start":-1}]}`),
      call(1, "scenario", `{"cards":[]}`),
    )

    expect values(send("a", request), "error.code") == ["-32602"]
  })
}

test "a card with a duplicate key isn't JSON, and closes the connection" with scenarios {
  with_server(() => {
    load_town("a", narrow_and_wide())
    params = `{"cards":[{"block":"a","shelter":"hall","start":1,"start":2}]}`
    reply = write_bytes("a", call(1, "rehearse", params), 1s)
    lines = reply.bytes().utf8_lossy()
    expect values(lines, "error.code") == ["-32700"] and values(lines, "id") == ["null"]
    expect reply.is_closed()
  })
}
