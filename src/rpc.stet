// JSON-RPC 2.0, with one message on each line.
import json { Json, RawJson }

const max_id_size = 100

pub type Id = number(Int) | text(Text)
pub Id is Json { tag = :untagged }

// A request without an id is a notification, and gets no answer.
pub data Request { id: Id?, method: Text, params: Text }

pub table Problem | code: Int {
  not_json        | -32700
  invalid_request | -32600
  no_such_method  | -32601
  invalid_params  | -32602
  stopped         | -32603
  server_full     | -32000
  not_loaded      | -32001
  too_many_calls  | -32002
}

pub data Refusal { problem: Problem, message: Text }

// A line of JSON, which may or may not be a request.
pub type Message { document: json.Doc }

// A message that isn't a request. It has an id if one can be read.
pub data BadRequest { id: Id?, refusal: Refusal }

pub fn parse(line: [u8]) -> Message {
  document = json.parse(line) catch e {
    fail Refusal { problem: :not_json, message: e.public_message() }
  }

  Message { document }
}

// The method that it names, whatever else is wrong with it.
pub fn Message.method(self) -> Str? { @document.at("method").as_text() }

pub fn Message.request(self) -> Request {
  id: Id? = match @document.at("id").value() {
    :missing => none
    :number(digits) if digits.to_int() is some(number) => :number(number)
    :text(text) if text.size <= max_id_size => :text(text)
    else => fail bad_request(none, "an id is an integer or a short string")
  }

  method = @method() else fail bad_request(id, "a request is one object, with a method")
  if @document.at("jsonrpc").as_text() != "2.0" {
    fail bad_request(id, `a request needs "jsonrpc":"2.0"`)
  }

  // Otherwise a misspelled "params", or a "closed" that's outside it, would leave a lane open.
  @document.root().deny_unknown_names(["jsonrpc", "id", "method", "params"]) catch _ {
    fail bad_request(id, "a request can only have jsonrpc, id, method and params")
  }

  params = @document.at("params")
  Request { id, method, params: if params.has_value() { params.json() } else { `{}` } }
}

fn bad_request(id: Id?, message: Str) -> BadRequest {
  BadRequest { id, refusal: Refusal { problem: :invalid_request, message } }
}

// An unknown field is refused, since a misspelled "closed" would otherwise leave a lane open.
pub fn Request.read_params<T: Json + Owned>(self) -> T {
  json.decode_strict<T>(@params) catch e {
    fail Refusal { problem: :invalid_params, message: e.public_message() }
  }
}

pub fn result_line(id: Id, result: RawJson) -> Text {
  envelope().put("id", id).json("result", result).finish() + "\n"
}

pub fn error_line(id: Id?, refusal: Refusal) -> Text {
  error = json.object().put("code", refusal.problem.code).text("message", refusal.message)
  envelope().put("id", id).object("error", error).finish() + "\n"
}

pub fn notice_line(method: Str, take params: json.Writer) -> Text {
  envelope().text("method", method).object("params", params).finish() + "\n"
}

fn envelope() -> json.Writer { json.object().text("jsonrpc", "2.0") }
