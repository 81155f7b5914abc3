// Sending the boat to lay an anchor again.
import tasks
import server/scenarios
import ../main { with_paused_server }
import ./client {
  ask, give, is_boat_in, is_hull_near, poll, skip, winch_numbers, winches_stopped_by,
}

with scenarios

test "the hull stays near its berth when an anchor is lost, and returns once it's laid again" {
  with_paused_server(() => {
    give("a", ["1 holding bow_bank 0"])
    skip(1_200)
    expect is_hull_near(0, 0, within_mm: 2_200) and winch_numbers("tension_n").all(n => n <= 10_000)
    expect winch_numbers("paid_out_mm")[0] >= 21_600
    expect winches_stopped_by("slipping") == [:bow_bank]

    give("a", ["2 holding bow_bank 30000", "3 relay bow_bank"])
    skip(59)
    expect poll("relaying") == `"bow_bank"` and poll("slipping") == `["bow_bank"]`
    skip(300)
    expect is_boat_in() and poll("slipping") == "[]"
    expect is_hull_near(0, 0) and winches_stopped_by("slipping").is_empty()
    expect winch_numbers("tension_n").all(n => n >= 1_980)
    expect winch_numbers("anchor_slip_mm").all(mm => mm < 5)
  })
}

test "the one boat lays one named anchor at a time" {
  with_paused_server(() => {
    give("a", ["1 holding stern_bank 1000", "2 holding stern_river 1000", "3 advance 60"])
    expect poll("slipping") == `["stern_bank","stern_river"]` and is_boat_in()
    expect ask("a", "4 relay") == "bad_argument" and ask("a", "5 relay mast") == "bad_argument"
    give("a", ["6 relay stern_bank"])
    expect ask("a", "7 relay bow_bank") == "not_slipping"
    expect ask("a", "8 relay stern_river") == "boat_busy"
    give("a", ["9 relay stern_bank", "10 holding stern_bank 30000"])
    skip(120)
    expect poll("slipping") == `["stern_river"]`
  })
}

test "clients that race for the boat send it out once" {
  with_paused_server(() => {
    give("a", ["1 holding stern_bank 1000", "2 holding stern_river 1000", "3 advance 60"])
    lines = ["stern_bank", "stern_river", "stern_bank"]
    replies =
      simulate(only: [], () => tasks.map_index(3, i => ask("client-{i}", "1 relay {lines[i]}")))
    for i, reply in replies {
      expect reply == if poll("relaying") == "\"{lines[i]}\"" { "ok" } else { "boat_busy" }
    }
  })
}

test "the boat waits for the gangway, and an anchor that's laid in weak ground drags again" {
  with_paused_server(() => {
    give("a", ["1 holding stern_bank 1000", "2 advance 60", "3 relay stern_bank", "4 advance 30"])
    give("a", ["5 gangway in_use"])
    expect ask("a", "6 relay stern_bank") == "gangway_in_use"
    expect ask("a", "7 relay bow_bank") == "gangway_in_use"
    skip(600)
    give("a", ["8 gangway clear", "9 advance 29"])
    expect poll("relaying") == `"stern_bank"`
    skip(120)
    expect is_boat_in() and poll("slipping") == `["stern_bank"]`
  })
}

test "the boat lays both anchors again after a flood has dragged them far" {
  set_time_limit(120s)
  with_paused_server(() => {
    give("a", ["1 holding bow_bank 5000", "2 holding stern_bank 5000", "3 current 3000 90"])
    skip(600)
    give("a", ["4 current 500 0", "5 advance 60"])
    give("a", ["6 holding bow_bank 30000", "7 holding stern_bank 30000"])
    skip(300)
    give("a", ["8 relay bow_bank"])
    skip(1_800)
    expect is_boat_in() and poll("slipping") == `["stern_bank"]`
    give("a", ["9 relay stern_bank"])
    skip(1_800)
    expect poll("slipping") == "[]" and is_hull_near(0, 0, within_mm: 50)
  })
}
