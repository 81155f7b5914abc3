// These tests run the real main on a simulated network and clock.
import json
import server/scenarios { checkpoint, send_sigterm, udp_connect_to, wait, write_bytes }

with scenarios

fn with_server(scenario: fn()) { scenarios.run(main, settings: ["--port", "8090"], scenario) }

// Sends a datagram, and returns the reply, which is empty if none came.
fn send(client: Str, request: [u8]) -> Text {
  udp_connect_to(client, 8090)
  write_bytes(client, request, 1s).bytes().utf8_lossy().trim()
}

// Polls, and returns the JSON of one part of the status.
fn poll(part: Str) -> Text {
  json.parse(send("monitor", "1 status")).at("status").at(part).json()
}

test "a reply carries its request's id" {
  with_server(() => {
    expect send("a", "7 ping\n") == `{"id":7,"ok":true}`
    expect send("a", "8 sing") == `{"id":8,"ok":false,"error":"unknown_command"}`
  })
}

test "a datagram that isn't a request gets no reply" {
  with_server(() => {
    expect send("a", `{"id":7,"ok":true}`) == ""
    expect send("a", [0, 1, 255]) == ""
    expect send("a", "1 ping".pad_end(513)) == ""
    expect send("a", "1 ping".pad_end(512)) == `{"id":1,"ok":true}`
  })
}

test "the server stops cleanly when it's told to" {
  with_server(() => {
    since = checkpoint()
    send_sigterm()
    expect since.exit_codes() == [0]
  })
}

test "a poll reports the school at its berth" {
  with_server(() => {
    expect poll("mode") == `"automatic"`
    expect poll("river") == `{"level_mm":2000,"current_mm_s":{"along":500,"out":0}}`
    expect poll("gangway") == `{"angle_deg":-5.74,"landed":true,"in_use":false}`
    expect poll("slipping") == "[]"
    winches = json.parse(poll("winches"))
    for i, name in ["bow_bank", "bow_river", "stern_bank", "stern_river"] {
      winch = winches.root().item(i)
      expect winch.at("name").text() == name and 1_980 < winch.at("tension_n").int() < 2_500
      expect winch.at("paid_out_mm").int() + winch.at("on_drum_mm").int() == 40_000
    }
  })
}

test "the simulation keeps time while nobody polls" {
  with_server(() => {
    wait(10s)
    expect poll("time_ms").to_int() is some(10_000..=10_200)
  })
}
