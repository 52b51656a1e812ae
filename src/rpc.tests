fn answer_to(line: Str) -> (Id?, Problem)? {
  message = parse(line) catch refusal { return (none, refusal.problem) }
  _ = message.request() catch bad { return (bad.id, bad.refusal.problem) }
  none
}

test "an id is a number, a string or missing, and params may be left out" {
  expect parse(`{"jsonrpc":"2.0","id":7,"method":"m","params":{"a":1}}`).request()
    == Request { id: :number(7), method: "m", params: `{"a":1}` }
  expect parse(`{"jsonrpc":"2.0","id":"7","method":"m"}`).request()
    == Request { id: :text("7"), method: "m", params: `{}` }
  expect parse(`{"jsonrpc":"2.0","method":"m"}`).request().id is none
}

test "a line that isn't a request is refused, under its id if it has one" {
  expect answer_to("hello") is some((none, :not_json))
  expect answer_to("[]") is some((none, :invalid_request))
  expect answer_to(`{"jsonrpc":"2.0","id":1.5,"method":"m"}`) is some((none, :invalid_request))
  expect answer_to(`{"jsonrpc":"2.0","id":null,"method":"m"}`) is some((none, :invalid_request))
  expect answer_to(`{"jsonrpc":"2.0","id":3}`) is some((some(:number(3)), :invalid_request))
  expect answer_to(`{"id":3,"method":"m"}`) is some((some(:number(3)), :invalid_request))
}

test "no member of a request is ignored, whatever its name" (name: Text, value: Int?) {
  if ["jsonrpc", "id", "method", "params"].has(name) { return }
  member = json.quote(name) + ":" + json.encode(value)
  expect answer_to(`{"jsonrpc":"2.0","id":3,"method":"m",` + member + "}")
    is some((some(:number(3)), :invalid_request))
}

test "any bytes are parsed or refused" (line: List<u8>) {
  _ = parse(line).request() catch _ { return }
}

test "an answer is one line, whatever its message holds" (id: Id?, refusal: Refusal) {
  line = error_line(id, refusal)
  expect line.find('\n') == line.size - 1
}
