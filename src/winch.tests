test "a winch pays out down to its reserved turns, and no further" {
  var winch = Winch(30_000)
  expect winch.turn(6_001) == :reserved_turns
  expect winch.turn(6_000) is none
  expect winch.turn(1) == :reserved_turns
  expect (winch.on_drum_mm, winch.paid_out_mm) == (4_000, 36_000)
}

test "a winch hauls in up to the end of its line, and no further" {
  var winch = Winch(30_000)
  expect winch.turn(-29_000) is none
  expect winch.turn(-1) == :end_of_line
  expect (winch.on_drum_mm, winch.paid_out_mm) == (39_000, 1_000)
}
