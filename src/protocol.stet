// What goes over the wire. A request is a line of words that begins with an id, and its reply is a
// line of JSON with the same id.
import json { Json }
import ./mooring { Holding }
import ./river { Bearing, LevelMm, SpeedMmPerSecond }
import ./school { AlongMm, Command, HandTurnMm, OutMm, Refusal }
import ./site { Line }
import ./status { Status }
import ./winch { FullLengthMm }

pub data Request { id: Int, body: Body }
pub type Body = ping | status | change(Change) | invalid(Mistake)
pub type Change = command(Command) | advance(AdvanceSeconds)
pub type Mistake = unknown_command | bad_argument
pub type Outcome = done | refused(Refusal) | stale | busy

// Other clients wait while the simulation skips ahead, so one request can only skip so far.
pub type AdvanceSeconds = Int where 1 <= it <= 60

// Returns none if the datagram doesn't begin with an id, and so isn't meant for this server.
pub fn parse(datagram: [u8]) -> Request? {
  text = datagram.utf8_lossy()
  words = text.words().list()
  id = try (try words.first()).parse_digits(10)
  body = parse_body(words[1..]) catch mistake { Body.invalid(mistake) }
  Request { id, body }
}

fn parse_body(words: [Str]) -> Body fails Mistake {
  match words {
    ["ping"] => :ping
    ["status"] => :status
    ["advance", seconds] => :change(:advance(valid(AdvanceSeconds.of(number(seconds)))))
    else => :change(:command(parse_command(words)))
  }
}

fn parse_command(words: [Str]) -> Command fails Mistake {
  match words {
    ["move", along, out] => :move(valid(AlongMm.of(number(along))), valid(OutMm.of(number(out))))
    ["pay", name, mm] => :pay(valid(Line.from_name(name)), valid(HandTurnMm.of(number(mm))))
    ["haul", name, mm] => :haul(valid(Line.from_name(name)), valid(HandTurnMm.of(number(mm))))
    ["stop"] => :stop
    ["hold"] => :hold
    ["relay", name] => :relay(valid(Line.from_name(name)))

    // The protocol makes any `relay` without exactly one winch a `bad_argument`, and clients may
    // rely on that. Other commands with too few or too many words are `unknown_command`.
    ["relay", ..] => fail :bad_argument
    ["gangway", "in_use"] => :gangway_in_use
    ["gangway", "clear"] => :gangway_clear
    ["level", mm] => :level(valid(LevelMm.of(number(mm))))
    ["current", speed, bearing] =>
      :current(valid(SpeedMmPerSecond.of(number(speed))), valid(Bearing.of(number(bearing))))
    ["holding", name, newtons] =>
      :holding(valid(Line.from_name(name)), valid(Holding.of(number(newtons))))
    ["length", name, mm] => :length(valid(Line.from_name(name)), valid(FullLengthMm.of(number(mm))))
    ["reset"] => :reset
    else => fail :unknown_command
  }
}

fn number(word: Str) -> Int { valid(word.to_int()) }

fn valid<T: Plain>(argument: T?) -> T { argument else fail Mistake.bad_argument }

data Reply is Json { id: Int, ok: Bool, error: Text? = none, status: Status? = none }

fn Reply.line(self) -> Text { "{json.encode(self)}\n" }

pub fn ok_reply(id: Int) -> Text { Reply { id, ok: true }.line() }

pub fn status_reply(id: Int, report: Status) -> Text {
  Reply { id, ok: true, status: report }.line()
}

pub fn error_reply(id: Int, error: Str) -> Text { Reply { id, ok: false, error }.line() }

pub fn outcome_reply(id: Int, outcome: Outcome) -> Text {
  match outcome {
    :done => ok_reply(id)
    :refused(:gangway_in_use) => error_reply(id, "gangway_in_use")
    :refused(:limit(limit)) => error_reply(id, limit.name)
    :refused(:not_slipping) => error_reply(id, "not_slipping")
    :refused(:boat_busy) => error_reply(id, "boat_busy")
    :stale => error_reply(id, "stale")
    :busy => error_reply(id, "busy")
  }
}
