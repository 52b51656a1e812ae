// `load`, and which neighborhood a call is answered from.
import json
import server/scenarios
import ../main { with_server }
import ../samples { describe, hillside, narrow_and_wide, near_and_far }
import ./client {
  call, finished_json, load_hillside, load_town, notification, refusal, send, send_until_answered,
  start_slow_calls, values,
}

test "without an id, a load is obeyed in silence, and a drill isn't run" with scenarios {
  with_server(() => {
    expect send("a", notification("load", `{}`)) == ""
    expect send("a", notification("load", json.encode(hillside()))) == ""
    expect send("a", notification(each("scenario", "rehearse", "compare"), `{}`)) == ""
    expect values(send("a", call(1, "scenario", `{}`)), "result.outcome")
      == [finished_json(5, 50, 0)]
  })
}

type Flaw =
  | bad_number
  | unknown_place
  | unknown_field
  | no_params
  | misspelled_params
  | no_version
  | bad_id

fn load_line(people: u8, flaw: Flaw?, has_id: Bool) -> Text {
  town = json.encode(describe([("a", people)], [("s", 255)], [("a", "s", 1, 255)]))
  line = if has_id { call(0, "load", town) } else { notification("load", town) }
  match flaw else return line {
    :bad_number => line.replace(`"minutes":1`, `"minutes":0`)
    :unknown_place => line.replace(`"to":"s"`, `"to":"t"`)
    :unknown_field => line.replace(`"lanes"`, `"lane"`)
    :no_params => line.replace(town, "null")
    :misspelled_params => line.replace(`"params"`, `"param"`)
    :no_version => line.replace(`"jsonrpc":"2.0",`, "")
    :bad_id => notification("load", town).replace(`"method"`, `"id":1.5,"method"`)
  }
}

test "a load that's refused leaves no neighborhood, until one succeeds" with scenarios {
  with_server(() => {
    load_town("a", near_and_far())
    if each(true, false) {
      expect values(send("a", load_line(10, :bad_number, has_id: true)), "error.code") == ["-32602"]
    } else {
      expect send("a", load_line(10, :bad_number, has_id: false)) == ""
    }

    for method in ["scenario", "rehearse", "compare"] {
      expect send("a", call(2, method, `{}`)) == refusal(2, -32001, "load a neighborhood first")
    }

    load_town("a", near_and_far())
    expect values(send("a", call(4, "scenario", `{}`)), "result.outcome")
      == [finished_json(31, 20, 0)]
  })
}

type Errand = load(people: u8, flaw: Flaw?, has_id: Bool) | bad_scenario | ask

test "every call is answered from the last load, or from nothing if that was refused" (
  errands: List<Errand>,
) with scenarios {
  with_server(() => {
    load_hillside("a")
    var loaded: Int? = 50
    for errand in errands.first_items(8) + [:ask] {
      match errand {
        :load(people, flaw, has_id) => {
          _ = send("a", load_line(people, flaw, has_id))
          loaded = if flaw is none { people } else { none }
        }
        :bad_scenario => _ = send("a", call(1, "scenario", `{"closed":["nowhere"]}`))
        :ask => {
          lines = send(
            "a",
            call(1, "scenario", `{}`) + call(2, "rehearse", `{}`) + call(3, "compare", `{}`),
          )
          sheltered =
            values(lines, "result.outcome.sheltered") + values(lines, "result.baseline.sheltered")
          expect sheltered + values(lines, "error.code") == List.filled(3, "{loaded else -32001}")
        }
      }
    }
  })
}

test "a running call keeps its neighborhood, however a later load is refused" with scenarios {
  with_server(() => {
    var lines = start_slow_calls("a", call(1, "compare", `{}`))
    (load, code) =
      each((call(2, "load", `{}`), "-32602"), (call(1, "load", json.encode(hillside())), "-32600"))

    lines += send_until_answered("a", load + call(3, "scenario", `{}`), 3)
    expect values(lines, "error.code") == [code, "-32001"]
    expect values(lines, "result.ranking").map(ranking => ranking.count(`"minutes":1400`)) == [2]
  })
}

test "a load inside a batch changes nothing" with scenarios {
  with_server(() => {
    load_town("a", narrow_and_wide())
    expect send("a", "[" + call(1, "load", json.encode(hillside())).trim() + "]\n")
      == refusal(none, -32600, "a request is one object, with a method")
    expect values(send("a", call(2, "scenario", `{}`)), "result.outcome")
      == [finished_json(10, 20, 0)]
  })
}
