// How the tests talk to the server, and read its status.
import json
import server/scenarios { udp_connect_to, write_bytes }
import ../site { Line, for_each_line }

// Sends a datagram, and returns the reply, which is empty if none came.
pub fn send(client: Str, request: [u8]) -> Text {
  udp_connect_to(client, 8090)
  write_bytes(client, request, 1s).bytes().utf8_lossy().trim()
}

// Sends a request, and returns "ok" or the error.
pub fn ask(client: Str, request: Str) -> Text {
  reply = json.parse(send(client, request))
  if reply.at("ok").bool() { "ok" } else { reply.at("error").text() }
}

// Sends each request in turn, and expects it to be answered "ok".
pub fn give(client: Str, requests: [Str]) {
  for request in requests { expect ask(client, request) == "ok" }
}

// Skips ahead. The ids rise with simulated time, so this mustn't follow a `reset`.
pub fn skip(seconds: Int) {
  for done in 0..seconds by 60 {
    give("clock", ["{poll("time_ms")} advance {min(seconds - done, 60)}"])
  }
}

// Polls, and returns the JSON of one part of the status.
pub fn poll(part: Str) -> Text {
  json.parse(send("monitor", "1 status")).at("status").at(part).json()
}

// One field of every winch, in order.
pub fn winch_numbers(field: Str) -> [Int; 4] {
  winches = json.parse(poll("winches"))
  for_each_line(line => winches.root().item(Int(line)).at(field).int())
}

// A winch's `paid_out_mm` and `on_drum_mm`.
pub fn paid_out_and_on_drum(line: Line) -> (Int, Int) {
  (winch_numbers("paid_out_mm")[Int(line)], winch_numbers("on_drum_mm")[Int(line)])
}

// The winches whose status has this text in it.
pub fn winches_showing(text: Str) -> List<Line> {
  winches = json.parse(poll("winches"))
  Line.all.filter(line => winches.root().item(Int(line)).json().contains(text))
}

pub fn winches_stopped_by(limit: Str) -> List<Line> {
  winches_showing("\"stopped_by\":\"{limit}\"")
}

pub fn is_gangway_in_use() -> Bool { poll("gangway").ends_with(`"in_use":true}`) }

pub fn is_boat_in() -> Bool { not send("monitor", "1 status").contains("relaying") }

pub fn is_hull_near(along_mm: Int, out_mm: Int, within_mm: Int = 5) -> Bool {
  hull = json.parse(poll("hull"))
  at = hull.at("measured_mm")
  F64(at.at("along").int() - along_mm).hypot(F64(at.at("out").int() - out_mm)) <= F64(within_mm)
}
