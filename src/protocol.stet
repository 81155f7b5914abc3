// What goes over the wire. A request is a line of words that begins with an id, and its reply is a
// line of JSON with the same id.
import json { Json }
import ./status { Status }

pub data Request { id: Int, body: Body }
pub type Body = ping | status | invalid(Mistake)
pub type Mistake = unknown_command

// Returns none if the datagram doesn't begin with an id, and so isn't meant for this server.
pub fn parse(datagram: [u8]) -> Request? {
  words = (try datagram.utf8()).words().list()
  id = try (try words.first()).parse_digits(10)
  body = parse_body(words[1..]) catch mistake { Body.invalid(mistake) }
  Request { id, body }
}

fn parse_body(words: [Str]) -> Body fails Mistake {
  match words {
    ["ping"] => :ping
    ["status"] => :status
    else => fail :unknown_command
  }
}

data Reply is Json { id: Int, ok: Bool, error: Text? = none, status: Status? = none }

fn Reply.line(self) -> Text { "{json.encode(self)}\n" }

pub fn ok_reply(id: Int) -> Text { Reply { id, ok: true }.line() }

pub fn status_reply(id: Int, report: Status) -> Text {
  Reply { id, ok: true, status: report }.line()
}

pub fn error_reply(id: Int, error: Str) -> Text { Reply { id, ok: false, error }.line() }
