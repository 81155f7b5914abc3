// The `length` command.
import tasks
import server/scenarios
import ../main { with_paused_server }
import ./client {
  ask, give, is_hull_near, paid_out_and_on_drum, poll, send, skip, winch_numbers,
  winches_stopped_by,
}

with scenarios

test "length changes one line's length and what's on its drum, and nothing else" {
  with_paused_server(() => {
    before = send("a", "0 status")
    expect winch_numbers("length_mm") == [40_000; 4]
    give("a", ["1 length bow_bank 30000"])
    expect send("a", "0 status") == before.replace(
      `"length_mm":40000,"paid_out_mm":21819,"on_drum_mm":18181`,
      `"length_mm":30000,"paid_out_mm":21819,"on_drum_mm":8181`,
    )
    expect winch_numbers("length_mm") == [30_000, 40_000, 40_000, 40_000]
  })
}

test "a longer line can be paid out farther, and the others can't" {
  with_paused_server(() => {
    give("a", ["1 length bow_river 60000"])
    expect paid_out_and_on_drum(:bow_river) == (28_514, 31_486)
    give("a", ["2 pay bow_river 20000"])
    skip(210)
    expect paid_out_and_on_drum(:bow_river) == (48_514, 11_486)
    expect ask("a", "3 pay bow_river 7487") == "reserved_turns"
    expect ask("a", "4 pay stern_river 20000") == "reserved_turns"
    expect ask("a", "5 haul bow_river 40001") == "bad_argument"
    give("a", ["6 pay bow_river 7486", "7 haul bow_river 40000"])
  })
}

test "a length with a mistake in its words changes no line" {
  with_paused_server(() => {
    for i, words in ["bow_bank 9999", "bow_bank 60001", "bow_bank 30.5", "mast 30000"] {
      expect ask("a", "{i} length {words}") == "bad_argument"
    }

    expect ask("a", "4 length bow_bank") == "unknown_command"
    expect winch_numbers("length_mm") == [40_000; 4]
  })
}

test "a length that would cut into the reserved turns is refused, and so is its copy" {
  with_paused_server(() => {
    before = send("a", "0 status")
    for i, length in [10_000, 21_819, 25_818] {
      expect ask("a", "{i} length bow_bank {length}") == "reserved_turns"
    }

    expect send("a", "0 status") == before
    give("b", ["1 haul bow_bank 1", "2 advance 1"])
    expect ask("a", "2 length bow_bank 25818") == "reserved_turns"
    give("a", ["3 length bow_bank 25818"])
    expect paid_out_and_on_drum(:bow_bank) == (21_818, 4_000)
    expect ask("a", "4 pay bow_bank 1") == "reserved_turns"
  })
}

test "a longer line is tended just as one of 40 m is" {
  (length, on_drum) = each((40_000, 10_301), (50_000, 20_301))
  with_paused_server(() => {
    give("a", ["1 length stern_river {length}", "2 level 6000"])
    skip(600)
    expect poll("mode") == `"automatic"` and is_hull_near(0, 0)
    expect paid_out_and_on_drum(:stern_river) == (29_699, on_drum)
  })
}

test "a pay that's under way carries on after a length" {
  with_paused_server(() => {
    give("a", ["1 pay stern_bank 500", "2 advance 2", "3 length stern_bank 35000", "4 advance 10"])
    expect poll("mode") == `"manual"` and paid_out_and_on_drum(:stern_bank) == (22_340, 12_660)
  })
}

test "a pay that's under way ends at the reserved turns of a line that's been cut back" {
  with_paused_server(() => {
    give("a", ["1 pay stern_bank 5000", "2 advance 2", "3 length stern_bank 27005", "4 advance 60"])
    expect paid_out_and_on_drum(:stern_bank) == (23_000, 4_005)
    expect winches_stopped_by("reserved_turns").has(:stern_bank)
    give("a", ["5 length stern_bank 40000", "6 advance 60"])
    expect paid_out_and_on_drum(:stern_bank) == (23_000, 17_000)
  })
}

test "a length leaves the boat and the alarms alone, heeds no gangway, and lasts until a reset" {
  with_paused_server(() => {
    give("a", ["1 holding stern_bank 1000", "2 advance 60", "3 relay stern_bank"])
    give("a", ["4 gangway in_use", "5 length stern_bank 45000"])
    expect paid_out_and_on_drum(:stern_bank) == (21_889, 23_111)
    expect poll("slipping") == `["stern_bank"]` and poll("relaying") == `"stern_bank"`
    give("a", ["6 gangway clear", "7 reset"])
    expect winch_numbers("length_mm") == [40_000; 4]
  })
}

test "a pay that races with a cut never takes the reserved turns" {
  with_paused_server(() => {
    requests = ["1 pay bow_bank 6000", "1 advance 60", "1 length bow_bank 30000"]
    replies = simulate(only: [], () => tasks.map_index(3, i => ask("client-{i}", requests[i])))
    skip(60)
    (paid_out, on_drum) = paid_out_and_on_drum(:bow_bank)
    expect on_drum >= 4_000
    expect paid_out + on_drum == if replies[2] == "ok" { 30_000 } else { 40_000 }
  })
}
