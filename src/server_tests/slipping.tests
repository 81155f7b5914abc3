// Naming an anchor that drags, and sparing its line.
import json
import server/scenarios
import ../main { with_paused_server }
import ./client { ask, give, is_hull_near, poll, send, skip, winch_numbers, winches_stopped_by }

with scenarios

test "a poll names a dragging anchor, until a reset" {
  with_paused_server(() => {
    at_start = send("a", "0 status")
    expect ask("a", "1 holding bow_river 1000") == "ok" and ask("a", "2 advance 30") == "ok"
    expect poll("slipping") == `["bow_river"]`
    expect 51 <= winch_numbers("anchor_slip_mm")[1] <= 100

    // The shortened line would pull the hull upstream, if its anchor were where it was laid.
    hull = json.parse(poll("hull"))
    expect hull.at("expected_mm").at("along").int() < -10
    expect hull.at("measured_mm").at("along").int().abs() <= 5
    expect ask("a", "3 reset") == "ok" and send("a", "0 status") == at_start
  })
}

test "a slipping anchor is spared, and the other winches keep the station and move it" {
  with_paused_server(() => {
    give("a", ["1 holding stern_bank 1000"])
    skip(1_200)
    paid_out = winch_numbers("paid_out_mm")[2]
    expect poll("slipping") == `["stern_bank"]` and paid_out >= 21_700
    expect winch_numbers("tension_n")[2] < 500 and winch_numbers("tension_n").all(n => n <= 3_000)
    expect poll("mode") == `"automatic"` and is_hull_near(0, 0, within_mm: 30)

    give("a", ["2 move 0 -900"])
    skip(3)
    expect winches_stopped_by("slipping").is_empty()
    skip(297)
    expect is_hull_near(0, -900, within_mm: 50) and winch_numbers("paid_out_mm")[2] >= paid_out
    expect winches_stopped_by("slipping").is_empty()
  })
}

test "a spared line bears what the current needs of it, and isn't hauled as the river rises" {
  with_paused_server(() => {
    give("a", ["1 current 1500 0", "2 advance 60", "3 holding bow_bank 3500"])
    skip(600)
    expect winch_numbers("tension_n")[0] < 3_400 and winch_numbers("anchor_slip_mm")[0] < 200
    expect is_hull_near(0, 0, within_mm: 30) and winches_stopped_by("slipping").is_empty()

    paid_out = winch_numbers("paid_out_mm")[0]
    give("a", ["4 level 6000"])
    skip(600)
    expect poll("gangway").contains(`"landed":true`) and winch_numbers("paid_out_mm")[0] >= paid_out
  })
}
