// Commands that come twice or out of order.
import server/scenarios { wait }
import ../main { with_paused_server }
import ./client { ask, give, is_gangway_in_use, poll, winch_numbers }

with scenarios

test "a repeated datagram gets the same answer, and is carried out once" {
  with_paused_server(() => {
    before = winch_numbers("paid_out_mm")[0]
    for i in 0..3 {
      expect ask("a", "1 pay bow_bank 100") == "ok" and ask("clock", "{i} advance 2") == "ok"
    }

    expect winch_numbers("paid_out_mm")[0] == before + 100
    expect ask("clock", "2 advance 2") == "ok" and poll("time_ms") == "6000"
  })
}

test "a copy of a refused move is still refused once the gangway is clear" {
  with_paused_server(() => {
    expect ask("door", "1 gangway in_use") == "ok"
    expect ask("helm", "1 move 0 900") == "gangway_in_use"
    expect ask("door", "2 gangway clear") == "ok"
    expect ask("helm", "1 move 0 900") == "gangway_in_use"
  })
}

test "an overtaken command is stale, unless it halts the school" {
  with_paused_server(() => {
    expect ask("a", "4 move 0 900") == "ok" and ask("a", "9 level 2000") == "ok"
    expect ask("a", "8 gangway in_use") == "ok" and ask("a", "5 stop") == "ok"
    expect ask("a", "7 gangway clear") == "stale" and ask("a", "9 gangway clear") == "stale"
    expect is_gangway_in_use() and poll("mode") == `"manual"`
    expect ask("a", "1 status") == "ok"
  })
}

test "an old length is stale, and a length doesn't take back a stop" {
  with_paused_server(() => {
    give("a", ["2 length bow_bank 30000", "3 length bow_bank 50000"])
    expect ask("a", "2 length bow_bank 30000") == "stale"
    expect winch_numbers("length_mm")[0] == 50_000
    expect ask("a", "1 stop") == "ok" and poll("mode") == `"manual"`
  })
}

test "polls and mistakes use up no id, and a reset doesn't forget the sender" {
  with_paused_server(() => {
    give("a", ["900 ping", "901 status"])
    expect ask("a", "902 sing") == "unknown_command"
    expect ask("a", "903 level 7000") == "bad_argument"
    expect ask("a", "5 reset") == "ok"
    expect ask("a", "4 level 3000") == "stale" and ask("a", "6 level 3000") == "ok"
  })
}

test "a sender may start its ids again a minute after its last change" {
  with_paused_server(() => {
    expect ask("b", "1 hold") == "ok"
    wait(30s)
    expect ask("a", "9 hold") == "ok"
    wait(59s)
    expect ask("a", "1 hold") == "stale"
    wait(1s)
    expect ask("a", "1 hold") == "ok"
  })
}
