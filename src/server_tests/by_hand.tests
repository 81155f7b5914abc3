// Working the winches by `pay` and `haul`.
import server/scenarios
import ../main { with_paused_server }
import ./client { ask, give, poll, skip, winch_numbers, winches_showing, winches_stopped_by }

with scenarios

test "winches that are worked by hand keep to their limits" {
  with_paused_server(() => {
    expect ask("a", "1 pay bow_river 9000") == "reserved_turns"
    expect ask("a", "2 haul bow_river 30000") == "end_of_line"
    expect ask("a", "3 haul bow_river 9000") == "ok" and ask("a", "4 advance 60") == "ok"
    expect poll("mode") == `"manual"` and winches_stopped_by("tension_limit").has(:bow_river)
    expect winches_showing(`"overloaded":false`).has(:bow_river)
    expect ask("a", "5 current 3000 0") == "ok" and ask("a", "6 advance 60") == "ok"
    expect winches_showing(`"overloaded":true`).has(:bow_river)
    expect ask("a", "7 hold") == "ok" and poll("mode") == `"automatic"`
    expect ask("a", "8 stop") == "ok" and poll("mode") == `"manual"`
  })
}

test "a haul replaces only that winch's order" {
  with_paused_server(() => {
    give("a", ["1 pay bow_bank 1000", "2 pay stern_bank 300", "3 advance 1"])
    give("a", ["4 haul bow_bank 50", "5 advance 10"])
    expect winch_numbers("paid_out_mm") == [21_869, 28_514, 22_140, 28_532]
    expect not poll("hull").contains("station_mm")
  })
}

test "a pay isn't stopped though it overloads another line" {
  with_paused_server(() => {
    give("a", ["1 current 3000 0"])
    skip(120)
    expect winches_showing(`"overloaded":true`).is_empty()
    expect winch_numbers("paid_out_mm")[0] == 21_229
    give("a", ["2 pay bow_bank 12000"])
    skip(130)
    expect winch_numbers("paid_out_mm")[0] == 33_229 and winch_numbers("tension_n")[0] == 0
    expect not winches_showing("stopped_by").has(:bow_bank)
    expect winch_numbers("tension_n")[1] == 28_146
    expect winches_showing(`"overloaded":true`) == [:bow_river]
  })
}
