// When a late or repeated `stop` is obeyed, and when it isn't.
import server/scenarios { wait }
import ../main { with_paused_server }
import ./client { ask, give, is_boat_in, is_hull_near, poll, winch_numbers }

with scenarios

test "an old copy of stop doesn't leave the school untended" {
  with_paused_server(() => {
    give("a", ["1 stop", "2 move 0 0", "3 level 6000", "4 current 1500 90"])
    answer = ask("a", "1 stop")
    for i in 0..10 { give("clock", ["{i} advance 40"]) }
    expect is_hull_near(0, 0) and poll("gangway").contains(`"landed":true`)
    expect answer == "stale" and poll("mode") == `"automatic"`
  })
}

test "a stop that its sender has taken back is stale, even the first time" {
  order = each("move 0 0", "hold", "reset")
  with_paused_server(() => {
    give("a", ["2 {order}", "3 level 3000"])
    expect ask("a", "1 stop") == "stale" and poll("mode") == `"automatic"`
  })
}

test "a stop that was only overtaken is obeyed" {
  with_paused_server(() => {
    give("a", ["1 hold", "3 level 3000", "2 stop"])
    expect poll("mode") == `"manual"`
  })
}

test "a repeated stop doesn't undo another sender's move" {
  with_paused_server(() => {
    give("a", ["5 stop"])
    give("b", ["1 move 0 900"])
    expect ask("a", "5 stop") == "ok" and poll("mode") == `"automatic"`
    give("clock", ["1 advance 60"])
    expect is_hull_near(0, 900)
  })
}

test "a refused move doesn't take back a stop" {
  with_paused_server(() => {
    give("a", ["1 gangway in_use"])
    expect ask("a", "3 move 0 900") == "gangway_in_use"
    expect ask("a", "2 stop") == "ok" and poll("mode") == `"manual"`
  })
}

test "a stop that was overtaken by a pay brakes every winch, but only once" {
  with_paused_server(() => {
    give("a", ["1 haul bow_bank 500", "3 pay stern_river 100", "2 stop", "4 advance 10"])
    expect winch_numbers("paid_out_mm")[0] == 21_819 and winch_numbers("paid_out_mm")[3] == 28_532
    give("a", ["5 pay stern_river 100"])
    expect ask("a", "2 stop") == "stale"
    give("a", ["6 advance 10"])
    expect winch_numbers("paid_out_mm")[3] == 28_632
  })
}

test "neither another sender's move nor a hold with the same id takes back a stop" {
  with_paused_server(() => {
    give("a", ["9 move 0 900"])
    expect ask("b", "1 stop") == "ok" and poll("mode") == `"manual"`
    give("a", ["10 hold"])
    expect ask("a", "10 stop") == "ok" and poll("mode") == `"manual"`
  })
}

test "a late stop is remembered for a minute of its own, though its sender's ids start again" {
  with_paused_server(() => {
    give("a", ["9 level 3000"])
    wait(50s)
    give("a", ["5 stop"])

    // This command also has the server forget what's old.
    wait(59s)
    give("b", ["1 hold"])
    expect ask("a", "5 stop") == "stale"
    give("a", ["1 hold"])
    expect ask("a", "5 stop") == "stale" and poll("mode") == `"automatic"`
    wait(1s)
    expect ask("a", "5 stop") == "ok" and poll("mode") == `"manual"`
  })
}

test "a hold takes back older stops for a minute, whatever follows it" {
  with_paused_server(() => {
    give("a", ["5 hold"])
    wait(59s)
    give("a", ["6 gangway in_use", "1 gangway in_use", "7 advance 1"])
    expect ask("a", "8 reset") == "gangway_in_use"
    expect ask("a", "4 stop") == "stale" and poll("mode") == `"automatic"`
    wait(1s)
    expect ask("a", "4 stop") == "ok" and poll("mode") == `"manual"`
  })
}

test "a relay takes back an earlier stop, and a later stop calls the boat off for good" {
  with_paused_server(() => {
    give("a", ["1 holding stern_bank 1000", "2 advance 60", "4 relay stern_bank"])
    expect ask("a", "3 stop") == "stale" and poll("relaying") == `"stern_bank"`
    give("a", ["5 stop"])
    expect is_boat_in() and poll("mode") == `"manual"` and poll("slipping") == `["stern_bank"]`
    expect ask("a", "4 relay stern_bank") == "stale"
    paid_out = winch_numbers("paid_out_mm")[2]
    give("a", ["6 haul stern_bank 50", "7 advance 1"])
    expect winch_numbers("paid_out_mm")[2] == paid_out - 50
    give("a", ["8 relay stern_bank"])
    expect poll("mode") == `"automatic"` and poll("relaying") == `"stern_bank"`
  })
}

test "a refused relay doesn't take back a stop" {
  with_paused_server(() => {
    expect ask("a", "2 relay stern_bank") == "not_slipping"
    expect ask("a", "1 stop") == "ok" and poll("mode") == `"manual"`
  })
}
