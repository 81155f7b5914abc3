// Tending with a line that's too short for the station.
import server/scenarios
import ../main { with_paused_server }
import ../site { Line }
import ./client {
  give, is_boat_in, is_hull_near, poll, skip, winch_numbers, winches_showing, winches_stopped_by,
}

with scenarios

test "the station gives way to a spared line that's too short, until it's long enough" {
  set_time_limit(120s)
  with_paused_server(() => {
    give("a", ["1 holding bow_bank 1000", "2 advance 60"])
    give("a", ["3 length bow_bank 26000", "4 move 5000 5000"])
    skip(900)
    expect winches_stopped_by("reserved_turns").has(:bow_bank)
    expect winch_numbers("anchor_slip_mm")[0] < 100
    expect poll("hull").contains(`"station_mm":{"along":5000,"out":5000}`)
    give("a", ["5 length bow_bank 40000"])
    skip(900)
    expect is_hull_near(5_000, 5_000, within_mm: 50)
    expect winch_numbers("anchor_slip_mm")[0] < 100
  })
}

test "a short line's anchor isn't dragged to keep the berth as the river rises" {
  with_paused_server(() => {
    give("a", ["1 holding bow_river 5000", "2 length bow_river 32600", "3 level 6000"])
    skip(900)
    expect winches_stopped_by("reserved_turns").has(:bow_river)
    expect winch_numbers("tension_n").all(n => n <= 4_000)
    expect is_hull_near(0, 0, within_mm: 2_000) and poll("slipping") == "[]"
  })
}

test "two short lines that the river has drawn tight bear no more than it puts on them" {
  with_paused_server(() => {
    give("a", ["1 length bow_bank 25819", "2 length stern_river 32532"])
    give("a", ["3 level 6000", "4 move -5000 5000"])
    skip(900)
    expect winch_numbers("tension_n").all(n => n <= 11_000)
    expect [Line.bow_bank, :stern_river].all(line => winches_stopped_by("reserved_turns").has(line))
  })
}

test "a winch that has run out shows that until it's next turned" {
  with_paused_server(() => {
    give("a", ["1 length bow_river 32600", "2 length stern_river 32600", "3 level 6000"])
    skip(900)
    expect is_hull_near(25, 1_621, within_mm: 0)
    expect poll("gangway").contains(`"landed":false`)
    expect winch_numbers("tension_n").all(n => n <= 2_500)
    expect winches_stopped_by("reserved_turns") == [:bow_river, :stern_river]
    give("a", ["4 stop", "5 length bow_river 40000", "6 advance 10"])
    expect winches_stopped_by("reserved_turns") == [:bow_river, :stern_river]
    give("a", ["7 pay bow_river 10", "8 advance 1"])
    expect winches_stopped_by("reserved_turns") == [:stern_river]
  })
}

test "the boat waits while its line and the opposite one have both run out" {
  set_time_limit(120s)
  with_paused_server(() => {
    give("a", ["1 holding bow_bank 1000", "2 holding stern_river 1000"])
    give("a", ["3 haul bow_bank 4000", "4 haul stern_river 4000", "5 advance 50"])
    give("a", ["6 holding bow_bank 30000", "7 holding stern_river 30000"])
    give("a", ["8 length bow_bank 21819", "9 length stern_river 28532"])
    give("a", ["10 move 0 0", "11 relay bow_bank"])
    skip(1_200)
    expect poll("relaying") == `"bow_bank"` and winches_showing(`"overloaded":true`).is_empty()
    expect winches_stopped_by("reserved_turns") == [:bow_bank, :stern_river]
    give("a", ["12 length bow_bank 40000"])
    skip(300)
    expect is_boat_in() and poll("slipping") == `["stern_river"]`
  })
}
