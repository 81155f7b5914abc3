// These tests run the real main on a simulated network and clock.
import server/scenarios { checkpoint, send_sigterm, udp_connect_to, write_bytes }

with scenarios

fn with_server(scenario: fn()) { scenarios.run(main, settings: ["--port", "8090"], scenario) }

// Sends a datagram, and returns the reply, which is empty if none came.
fn send(client: Str, request: [u8]) -> Text {
  udp_connect_to(client, 8090)
  write_bytes(client, request, 1s).bytes().utf8_lossy().trim()
}

test "a reply carries its request's id" {
  with_server(() => {
    expect send("a", "7 ping\n") == `{"id":7,"ok":true}`
    expect send("a", "8 sing") == `{"id":8,"ok":false,"error":"unknown_command"}`
  })
}

test "a datagram that isn't a request gets no reply" {
  with_server(() => {
    expect send("a", `{"id":7,"ok":true}`) == ""
    expect send("a", [0, 1, 255]) == ""
    expect send("a", "1 ping".pad_end(513)) == ""
    expect send("a", "1 ping".pad_end(512)) == `{"id":1,"ok":true}`
  })
}

test "the server stops cleanly when it's told to" {
  with_server(() => {
    since = checkpoint()
    send_sigterm()
    expect since.exit_codes() == [0]
  })
}
