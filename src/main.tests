// These tests run the real main on a simulated network and clock. They cover the wire and the
// keeping of time, and those in server_tests/ cover each command.
import json
import server/scenarios { checkpoint, send_sigterm, wait }
import ./server_tests/client { ask, poll, send }

with scenarios

pub fn with_server(scenario: fn()) { scenarios.run(main, settings: ["--port", "8090"], scenario) }

pub fn with_paused_server(scenario: fn()) {
  scenarios.run(main, settings: ["--port", "8090", "--paused"], scenario)
}

test "a reply carries its request's id" {
  with_server(() => {
    expect send("a", "7 ping\n") == `{"id":7,"ok":true}`
    expect send("a", "8 sing") == `{"id":8,"ok":false,"error":"unknown_command"}`
  })
}

test "a datagram that isn't a request gets no reply" {
  with_server(() => {
    expect send("a", `{"id":7,"ok":true}`) == ""
    expect send("a", [0, 1, 255]) == ""
    expect send("a", "1 ping".pad_end(513)) == ""
    expect send("a", "1 ping".pad_end(512)) == `{"id":1,"ok":true}`
  })
}

test "the server stops cleanly when it's told to" {
  with_server(() => {
    since = checkpoint()
    send_sigterm()
    expect since.exit_codes() == [0]
  })
}

test "a poll reports the school at its berth" {
  with_server(() => {
    expect poll("mode") == `"automatic"`
    expect poll("river") == `{"level_mm":2000,"current_mm_s":{"along":500,"out":0}}`
    expect poll("gangway") == `{"angle_deg":-5.74,"landed":true,"in_use":false}`
    expect poll("slipping") == "[]"
    winches = json.parse(poll("winches"))
    for i, name in ["bow_bank", "bow_river", "stern_bank", "stern_river"] {
      winch = winches.root().item(i)
      expect winch.at("name").text() == name and 1_980 < winch.at("tension_n").int() < 2_500
      expect winch.at("paid_out_mm").int() + winch.at("on_drum_mm").int() == 40_000
      expect winch.at("length_mm").int() == 40_000
    }
  })
}

test "the simulation keeps time while nobody polls" {
  with_server(() => {
    wait(10s)
    expect poll("time_ms").to_int() is some(10_000..=10_200)
  })
}

test "a paused server moves only when it's advanced" {
  with_paused_server(() => {
    expect ask("a", "1 level 3000") == "ok" and ask("a", "2 current 1000 90") == "ok"
    wait(10s)
    expect poll("time_ms") == "0"
    expect ask("a", "3 advance 60") == "ok"
    expect poll("time_ms") == "60000"
    expect poll("river") == `{"level_mm":2600,"current_mm_s":{"along":0,"out":1000}}`
    expect poll("gangway") == `{"angle_deg":-2.29,"landed":true,"in_use":false}`
  })
}
