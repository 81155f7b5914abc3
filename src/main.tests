// These tests run the real main on a simulated network and clock, as do those in server_tests/.
import json
import server/scenarios { checkpoint, send_sigterm, wait }
import ./site { Line }
import ./server_tests/client {
  ask, give, is_boat_in, is_hull_near, paid_out_and_on_drum, poll, send, skip, winch_numbers,
  winches_showing, winches_stopped_by,
}

with scenarios

pub fn with_server(scenario: fn()) { scenarios.run(main, settings: ["--port", "8090"], scenario) }

pub fn with_paused_server(scenario: fn()) {
  scenarios.run(main, settings: ["--port", "8090", "--paused"], scenario)
}

test "a reply carries its request's id" {
  with_server(() => {
    expect send("a", "7 ping\n") == `{"id":7,"ok":true}`
    expect send("a", "8 sing") == `{"id":8,"ok":false,"error":"unknown_command"}`
  })
}

test "a datagram that isn't a request gets no reply" {
  with_server(() => {
    expect send("a", `{"id":7,"ok":true}`) == ""
    expect send("a", [0, 1, 255]) == ""
    expect send("a", "1 ping".pad_end(513)) == ""
    expect send("a", "1 ping".pad_end(512)) == `{"id":1,"ok":true}`
  })
}

test "the server stops cleanly when it's told to" {
  with_server(() => {
    since = checkpoint()
    send_sigterm()
    expect since.exit_codes() == [0]
  })
}

test "a poll reports the school at its berth" {
  with_server(() => {
    expect poll("mode") == `"automatic"`
    expect poll("river") == `{"level_mm":2000,"current_mm_s":{"along":500,"out":0}}`
    expect poll("gangway") == `{"angle_deg":-5.74,"landed":true,"in_use":false}`
    expect poll("slipping") == "[]"
    winches = json.parse(poll("winches"))
    for i, name in ["bow_bank", "bow_river", "stern_bank", "stern_river"] {
      winch = winches.root().item(i)
      expect winch.at("name").text() == name and 1_980 < winch.at("tension_n").int() < 2_500
      expect winch.at("paid_out_mm").int() + winch.at("on_drum_mm").int() == 40_000
      expect winch.at("length_mm").int() == 40_000
    }
  })
}

test "the simulation keeps time while nobody polls" {
  with_server(() => {
    wait(10s)
    expect poll("time_ms").to_int() is some(10_000..=10_200)
  })
}

test "a paused server moves only when it's advanced" {
  with_paused_server(() => {
    expect ask("a", "1 level 3000") == "ok" and ask("a", "2 current 1000 90") == "ok"
    wait(10s)
    expect poll("time_ms") == "0"
    expect ask("a", "3 advance 60") == "ok"
    expect poll("time_ms") == "60000"
    expect poll("river") == `{"level_mm":2600,"current_mm_s":{"along":0,"out":1000}}`
    expect poll("gangway") == `{"angle_deg":-2.29,"landed":true,"in_use":false}`
  })
}

test "no client can reposition the school while another has the gangway in use" {
  with_paused_server(() => {
    expect ask("door", "1 gangway in_use") == "ok"
    for i, command in ["move 0 2000", "pay bow_bank 10", "haul stern_river 10", "reset"] {
      expect ask("helm", "{i} {command}") == "gangway_in_use"
    }

    expect poll("gangway") == `{"angle_deg":-5.74,"landed":true,"in_use":true}`
    expect ask("door", "2 gangway clear") == "ok"
    expect ask("helm", "5 move -500 2000") == "ok" and ask("helm", "6 advance 30") == "ok"
    at = `{"along":-500,"out":2000}`
    expect poll("hull") == "\{\"station_mm\":{at},\"expected_mm\":{at},\"measured_mm\":{at}}"
    expect poll("gangway") == `{"angle_deg":-5.74,"landed":false,"in_use":false}`
  })
}

test "winches that are worked by hand keep to their limits" {
  with_paused_server(() => {
    expect ask("a", "1 pay bow_river 9000") == "reserved_turns"
    expect ask("a", "2 haul bow_river 30000") == "end_of_line"
    expect ask("a", "3 haul bow_river 9000") == "ok" and ask("a", "4 advance 60") == "ok"
    expect poll("mode") == `"manual"` and winches_stopped_by("tension_limit").has(:bow_river)
    expect winches_showing(`"overloaded":false`).has(:bow_river)
    expect ask("a", "5 current 3000 0") == "ok" and ask("a", "6 advance 60") == "ok"
    expect winches_showing(`"overloaded":true`).has(:bow_river)
    expect ask("a", "7 hold") == "ok" and poll("mode") == `"automatic"`
    expect ask("a", "8 stop") == "ok" and poll("mode") == `"manual"`
  })
}

test "a haul replaces only that winch's order" {
  with_paused_server(() => {
    give("a", ["1 pay bow_bank 1000", "2 pay stern_bank 300", "3 advance 1"])
    give("a", ["4 haul bow_bank 50", "5 advance 10"])
    expect winch_numbers("paid_out_mm") == [21_869, 28_514, 22_140, 28_532]
    expect not poll("hull").contains("station_mm")
  })
}

test "a pay under way waits until the gangway is clear" {
  with_paused_server(() => {
    give("a", ["1 pay bow_bank 500", "2 advance 2", "3 gangway in_use", "4 advance 10"])
    expect winch_numbers("paid_out_mm")[0] == 22_019
    give("a", ["5 gangway clear", "6 advance 10"])
    expect winch_numbers("paid_out_mm")[0] == 22_319
  })
}

test "a pay isn't stopped though it overloads another line" {
  with_paused_server(() => {
    give("a", ["1 current 3000 0"])
    skip(120)
    expect winches_showing(`"overloaded":true`).is_empty()
    expect winch_numbers("paid_out_mm")[0] == 21_229
    give("a", ["2 pay bow_bank 12000"])
    skip(130)
    expect winch_numbers("paid_out_mm")[0] == 33_229 and winch_numbers("tension_n")[0] == 0
    expect not winches_showing("stopped_by").has(:bow_bank)
    expect winch_numbers("tension_n")[1] == 28_146
    expect winches_showing(`"overloaded":true`) == [:bow_river]
  })
}

test "the gangway can be in use off its landing, and then keeps the hull there" {
  with_paused_server(() => {
    give("a", ["1 move 0 3000", "2 advance 60", "3 gangway in_use"])
    expect poll("gangway").ends_with(`"landed":false,"in_use":true}`)
    expect ask("a", "4 move 0 0") == "gangway_in_use"
    skip(60)
    expect is_hull_near(0, 3_000, within_mm: 0)
  })
}

test "a poll names a dragging anchor, until a reset" {
  with_paused_server(() => {
    at_start = send("a", "0 status")
    expect ask("a", "1 holding bow_river 1000") == "ok" and ask("a", "2 advance 30") == "ok"
    expect poll("slipping") == `["bow_river"]`
    expect 51 <= winch_numbers("anchor_slip_mm")[1] <= 100

    // The shortened line would pull the hull upstream, if its anchor were where it was laid.
    hull = json.parse(poll("hull"))
    expect hull.at("expected_mm").at("along").int() < -10
    expect hull.at("measured_mm").at("along").int().abs() <= 5
    expect ask("a", "3 reset") == "ok" and send("a", "0 status") == at_start
  })
}

test "a slipping anchor is spared, and the other winches keep the station and move it" {
  with_paused_server(() => {
    give("a", ["1 holding stern_bank 1000"])
    skip(1_200)
    paid_out = winch_numbers("paid_out_mm")[2]
    expect poll("slipping") == `["stern_bank"]` and paid_out >= 21_700
    expect winch_numbers("tension_n")[2] < 500 and winch_numbers("tension_n").all(n => n <= 3_000)
    expect poll("mode") == `"automatic"` and is_hull_near(0, 0, within_mm: 30)

    give("a", ["2 move 0 -900"])
    skip(3)
    expect winches_stopped_by("slipping").is_empty()
    skip(297)
    expect is_hull_near(0, -900, within_mm: 50) and winch_numbers("paid_out_mm")[2] >= paid_out
    expect winches_stopped_by("slipping").is_empty()
  })
}

test "a spared line bears what the current needs of it, and isn't hauled as the river rises" {
  with_paused_server(() => {
    give("a", ["1 current 1500 0", "2 advance 60", "3 holding bow_bank 3500"])
    skip(600)
    expect winch_numbers("tension_n")[0] < 3_400 and winch_numbers("anchor_slip_mm")[0] < 200
    expect is_hull_near(0, 0, within_mm: 30) and winches_stopped_by("slipping").is_empty()

    paid_out = winch_numbers("paid_out_mm")[0]
    give("a", ["4 level 6000"])
    skip(600)
    expect poll("gangway").contains(`"landed":true`) and winch_numbers("paid_out_mm")[0] >= paid_out
  })
}

test "the hull stays near its berth when an anchor is lost, and returns once it's laid again" {
  with_paused_server(() => {
    give("a", ["1 holding bow_bank 0"])
    skip(1_200)
    expect is_hull_near(0, 0, within_mm: 2_200) and winch_numbers("tension_n").all(n => n <= 10_000)
    expect winch_numbers("paid_out_mm")[0] >= 21_600
    expect winches_stopped_by("slipping") == [:bow_bank]

    give("a", ["2 holding bow_bank 30000", "3 relay bow_bank"])
    skip(59)
    expect poll("relaying") == `"bow_bank"` and poll("slipping") == `["bow_bank"]`
    skip(300)
    expect is_boat_in() and poll("slipping") == "[]"
    expect is_hull_near(0, 0) and winches_stopped_by("slipping").is_empty()
    expect winch_numbers("tension_n").all(n => n >= 1_980)
    expect winch_numbers("anchor_slip_mm").all(mm => mm < 5)
  })
}

test "the one boat lays one named anchor at a time" {
  with_paused_server(() => {
    give("a", ["1 holding stern_bank 1000", "2 holding stern_river 1000", "3 advance 60"])
    expect poll("slipping") == `["stern_bank","stern_river"]` and is_boat_in()
    expect ask("a", "4 relay") == "bad_argument" and ask("a", "5 relay mast") == "bad_argument"
    give("a", ["6 relay stern_bank"])
    expect ask("a", "7 relay bow_bank") == "not_slipping"
    expect ask("a", "8 relay stern_river") == "boat_busy"
    give("a", ["9 relay stern_bank", "10 holding stern_bank 30000"])
    skip(120)
    expect poll("slipping") == `["stern_river"]`
  })
}

test "clients that race for the boat send it out once" {
  with_paused_server(() => {
    give("a", ["1 holding stern_bank 1000", "2 holding stern_river 1000", "3 advance 60"])
    lines = ["stern_bank", "stern_river", "stern_bank"]
    replies =
      simulate(only: [], () => tasks.map_index(3, i => ask("client-{i}", "1 relay {lines[i]}")))
    for i, reply in replies {
      expect reply == if poll("relaying") == "\"{lines[i]}\"" { "ok" } else { "boat_busy" }
    }
  })
}

test "the boat waits for the gangway, and an anchor that's laid in weak ground drags again" {
  with_paused_server(() => {
    give("a", ["1 holding stern_bank 1000", "2 advance 60", "3 relay stern_bank", "4 advance 30"])
    give("a", ["5 gangway in_use"])
    expect ask("a", "6 relay stern_bank") == "gangway_in_use"
    expect ask("a", "7 relay bow_bank") == "gangway_in_use"
    skip(600)
    give("a", ["8 gangway clear", "9 advance 29"])
    expect poll("relaying") == `"stern_bank"`
    skip(120)
    expect is_boat_in() and poll("slipping") == `["stern_bank"]`
  })
}

test "length changes one line's length and what's on its drum, and nothing else" {
  with_paused_server(() => {
    before = send("a", "0 status")
    expect winch_numbers("length_mm") == [40_000; 4]
    give("a", ["1 length bow_bank 30000"])
    expect send("a", "0 status") == before.replace(
      `"length_mm":40000,"paid_out_mm":21819,"on_drum_mm":18181`,
      `"length_mm":30000,"paid_out_mm":21819,"on_drum_mm":8181`,
    )
    expect winch_numbers("length_mm") == [30_000, 40_000, 40_000, 40_000]
  })
}

test "a longer line can be paid out farther, and the others can't" {
  with_paused_server(() => {
    give("a", ["1 length bow_river 60000"])
    expect paid_out_and_on_drum(:bow_river) == (28_514, 31_486)
    give("a", ["2 pay bow_river 20000"])
    skip(210)
    expect paid_out_and_on_drum(:bow_river) == (48_514, 11_486)
    expect ask("a", "3 pay bow_river 7487") == "reserved_turns"
    expect ask("a", "4 pay stern_river 20000") == "reserved_turns"
    expect ask("a", "5 haul bow_river 40001") == "bad_argument"
    give("a", ["6 pay bow_river 7486", "7 haul bow_river 40000"])
  })
}

test "a length with a mistake in its words changes no line" {
  with_paused_server(() => {
    for i, words in ["bow_bank 9999", "bow_bank 60001", "bow_bank 30.5", "mast 30000"] {
      expect ask("a", "{i} length {words}") == "bad_argument"
    }

    expect ask("a", "4 length bow_bank") == "unknown_command"
    expect winch_numbers("length_mm") == [40_000; 4]
  })
}

test "a length that would cut into the reserved turns is refused, and so is its copy" {
  with_paused_server(() => {
    before = send("a", "0 status")
    for i, length in [10_000, 21_819, 25_818] {
      expect ask("a", "{i} length bow_bank {length}") == "reserved_turns"
    }

    expect send("a", "0 status") == before
    give("b", ["1 haul bow_bank 1", "2 advance 1"])
    expect ask("a", "2 length bow_bank 25818") == "reserved_turns"
    give("a", ["3 length bow_bank 25818"])
    expect paid_out_and_on_drum(:bow_bank) == (21_818, 4_000)
    expect ask("a", "4 pay bow_bank 1") == "reserved_turns"
  })
}

test "a longer line is tended just as one of 40 m is" {
  (length, on_drum) = each((40_000, 10_301), (50_000, 20_301))
  with_paused_server(() => {
    give("a", ["1 length stern_river {length}", "2 level 6000"])
    skip(600)
    expect poll("mode") == `"automatic"` and is_hull_near(0, 0)
    expect paid_out_and_on_drum(:stern_river) == (29_699, on_drum)
  })
}

test "a pay that's under way carries on after a length" {
  with_paused_server(() => {
    give("a", ["1 pay stern_bank 500", "2 advance 2", "3 length stern_bank 35000", "4 advance 10"])
    expect poll("mode") == `"manual"` and paid_out_and_on_drum(:stern_bank) == (22_340, 12_660)
  })
}

test "a pay that's under way ends at the reserved turns of a line that's been cut back" {
  with_paused_server(() => {
    give("a", ["1 pay stern_bank 5000", "2 advance 2", "3 length stern_bank 27005", "4 advance 60"])
    expect paid_out_and_on_drum(:stern_bank) == (23_000, 4_005)
    expect winches_stopped_by("reserved_turns").has(:stern_bank)
    give("a", ["5 length stern_bank 40000", "6 advance 60"])
    expect paid_out_and_on_drum(:stern_bank) == (23_000, 17_000)
  })
}

test "a length leaves the boat and the alarms alone, heeds no gangway, and lasts until a reset" {
  with_paused_server(() => {
    give("a", ["1 holding stern_bank 1000", "2 advance 60", "3 relay stern_bank"])
    give("a", ["4 gangway in_use", "5 length stern_bank 45000"])
    expect paid_out_and_on_drum(:stern_bank) == (21_889, 23_111)
    expect poll("slipping") == `["stern_bank"]` and poll("relaying") == `"stern_bank"`
    give("a", ["6 gangway clear", "7 reset"])
    expect winch_numbers("length_mm") == [40_000; 4]
  })
}

test "a pay that races with a cut never takes the reserved turns" {
  with_paused_server(() => {
    requests = ["1 pay bow_bank 6000", "1 advance 60", "1 length bow_bank 30000"]
    replies = simulate(only: [], () => tasks.map_index(3, i => ask("client-{i}", requests[i])))
    skip(60)
    (paid_out, on_drum) = paid_out_and_on_drum(:bow_bank)
    expect on_drum >= 4_000
    expect paid_out + on_drum == if replies[2] == "ok" { 30_000 } else { 40_000 }
  })
}

test "the station gives way to a spared line that's too short, until it's long enough" {
  set_time_limit(120s)
  with_paused_server(() => {
    give("a", ["1 holding bow_bank 1000", "2 advance 60"])
    give("a", ["3 length bow_bank 26000", "4 move 5000 5000"])
    skip(900)
    expect winches_stopped_by("reserved_turns").has(:bow_bank)
    expect winch_numbers("anchor_slip_mm")[0] < 100
    expect poll("hull").contains(`"station_mm":{"along":5000,"out":5000}`)
    give("a", ["5 length bow_bank 40000"])
    skip(900)
    expect is_hull_near(5_000, 5_000, within_mm: 50)
    expect winch_numbers("anchor_slip_mm")[0] < 100
  })
}

test "a short line's anchor isn't dragged to keep the berth as the river rises" {
  with_paused_server(() => {
    give("a", ["1 holding bow_river 5000", "2 length bow_river 32600", "3 level 6000"])
    skip(900)
    expect winches_stopped_by("reserved_turns").has(:bow_river)
    expect winch_numbers("tension_n").all(n => n <= 4_000)
    expect is_hull_near(0, 0, within_mm: 2_000) and poll("slipping") == "[]"
  })
}

test "two short lines that the river has drawn tight bear no more than it puts on them" {
  with_paused_server(() => {
    give("a", ["1 length bow_bank 25819", "2 length stern_river 32532"])
    give("a", ["3 level 6000", "4 move -5000 5000"])
    skip(900)
    expect winch_numbers("tension_n").all(n => n <= 11_000)
    expect [Line.bow_bank, :stern_river].all(line => winches_stopped_by("reserved_turns").has(line))
  })
}

test "a winch that has run out shows that until it's next turned" {
  with_paused_server(() => {
    give("a", ["1 length bow_river 32600", "2 length stern_river 32600", "3 level 6000"])
    skip(900)
    expect is_hull_near(25, 1_621, within_mm: 0)
    expect poll("gangway").contains(`"landed":false`)
    expect winch_numbers("tension_n").all(n => n <= 2_500)
    expect winches_stopped_by("reserved_turns") == [:bow_river, :stern_river]
    give("a", ["4 stop", "5 length bow_river 40000", "6 advance 10"])
    expect winches_stopped_by("reserved_turns") == [:bow_river, :stern_river]
    give("a", ["7 pay bow_river 10", "8 advance 1"])
    expect winches_stopped_by("reserved_turns") == [:stern_river]
  })
}

test "the boat waits while its line and the opposite one have both run out" {
  set_time_limit(120s)
  with_paused_server(() => {
    give("a", ["1 holding bow_bank 1000", "2 holding stern_river 1000"])
    give("a", ["3 haul bow_bank 4000", "4 haul stern_river 4000", "5 advance 50"])
    give("a", ["6 holding bow_bank 30000", "7 holding stern_river 30000"])
    give("a", ["8 length bow_bank 21819", "9 length stern_river 28532"])
    give("a", ["10 move 0 0", "11 relay bow_bank"])
    skip(1_200)
    expect poll("relaying") == `"bow_bank"` and winches_showing(`"overloaded":true`).is_empty()
    expect winches_stopped_by("reserved_turns") == [:bow_bank, :stern_river]
    give("a", ["12 length bow_bank 40000"])
    skip(300)
    expect is_boat_in() and poll("slipping") == `["stern_river"]`
  })
}

fn lengthen_every_line() {
  for i, line in Line.all { give("rigger", ["{i} length {line.name} 60000"]) }
}

test "a hull that was hauled against the bank comes home" {
  set_time_limit(120s)
  with_paused_server(() => {
    lengthen_every_line()
    give("a", ["1 level 6000", "2 haul bow_bank 16000", "3 pay bow_river 27000"])
    give("a", ["4 pay stern_bank 34000", "5 pay stern_river 27000"])
    skip(400)
    give("a", ["6 move 0 0"])
    skip(1_800)
    expect is_hull_near(0, 0, within_mm: 50) and winch_numbers("tension_n").all(n => n <= 3_000)
  })
}

test "with a long line spared, the others bring the hull near its station" {
  set_time_limit(120s)
  with_paused_server(() => {
    lengthen_every_line()
    give("a", ["1 current 500 90", "2 pay bow_bank 34000", "3 pay bow_river 27000"])
    give("a", ["4 pay stern_bank 34000", "5 pay stern_river 27000"])
    skip(400)
    give("a", ["6 holding bow_bank 0", "7 hold", "8 advance 60", "9 holding bow_bank 30000"])
    give("a", ["10 current 500 0", "11 move 0 0"])
    skip(2_400)
    expect is_hull_near(0, 0, within_mm: 2_500) and winch_numbers("tension_n").all(n => n <= 9_000)
    expect poll("slipping") == `["bow_bank"]` and winch_numbers("paid_out_mm")[0] >= 55_819
  })
}

test "the boat lays both anchors again after a flood has dragged them far" {
  set_time_limit(120s)
  with_paused_server(() => {
    give("a", ["1 holding bow_bank 5000", "2 holding stern_bank 5000", "3 current 3000 90"])
    skip(600)
    give("a", ["4 current 500 0", "5 advance 60"])
    give("a", ["6 holding bow_bank 30000", "7 holding stern_bank 30000"])
    skip(300)
    give("a", ["8 relay bow_bank"])
    skip(1_800)
    expect is_boat_in() and poll("slipping") == `["stern_bank"]`
    give("a", ["9 relay stern_bank"])
    skip(1_800)
    expect poll("slipping") == "[]" and is_hull_near(0, 0, within_mm: 50)
  })
}

// The anchor drags beyond the hull, so its line is taut where the chart shows it to be slack.
test "the hull comes home though an anchor has dragged unnamed under a steep line" {
  with_paused_server(() => {
    lengthen_every_line()
    give("a", ["1 pay bow_bank 34000", "2 pay stern_bank 34000", "3 pay stern_river 26000"])
    give("a", ["4 level 2624", "5 current 408 138"])
    skip(400)
    give("a", ["6 haul bow_river 25932"])
    skip(300)
    give("a", ["7 holding bow_river 0"])
    skip(66)
    give("a", ["8 holding bow_river 30000", "9 current 0 0", "10 move 0 0"])
    skip(900)
    expect poll("slipping") == "[]"
    expect is_hull_near(0, 0, within_mm: 50) and winch_numbers("tension_n").all(n => n <= 3_000)
  })
}

test "a move that races with boarding never shifts the hull" {
  with_paused_server(() => {
    requests = ["1 move 0 5000", "1 gangway in_use", "1 haul bow_bank 2000"]
    replies = simulate(only: [], () => tasks.map_index(3, i => ask("client-{i}", requests[i])))
    expect replies[1] == "ok" and ask("a", "1 advance 10") == "ok"
    expect poll("hull").ends_with(`"measured_mm":{"along":0,"out":0}}`)
  })
}
