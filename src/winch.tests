test "a winch pays out down to its reserved turns, and no further" {
  (length, spare) = each((40_000, 6_000), (34_001, 1), (60_000, 26_000))
  var winch = Winch(30_000, length)
  expect winch.turn(spare + 1) == :reserved_turns
  expect winch.turn(spare) is none
  expect winch.turn(1) == :reserved_turns
  expect (winch.on_drum_mm, winch.paid_out_mm) == (4_000, 30_000 + spare)
}

test "a winch hauls in up to the end of its line, and no further" {
  var winch = Winch(30_000)
  expect winch.turn(-29_000) is none
  expect winch.turn(-1) == :end_of_line
  expect (winch.on_drum_mm, winch.paid_out_mm) == (39_000, 1_000)
}

test "a line can be cut back to its reserved turns, and no further" {
  var winch = Winch(30_000)
  expect winch.set_length(each(10_000, 30_000, 33_999)) == :reserved_turns
  expect winch == Winch(30_000)
  expect winch.set_length(34_000) is none
  expect (winch.length_mm, winch.on_drum_mm, winch.paid_out_mm) == (34_000, 4_000, 30_000)
}
