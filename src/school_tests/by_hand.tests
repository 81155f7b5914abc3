// Working the winches by hand.
import ../school { School, give, paid_out }
import ../site { Line }

test "winches turn by hand, together, at 10 cm a second" {
  start = School()
  var school = copy start
  give(edit school, [:pay(:bow_bank, 255), :haul(:stern_river, 50)])
  school.advance(1s)
  expect Line.all.map(line => paid_out(school, line) - paid_out(start, line)) == [100, 0, 0, -50]
  school.advance(10s)
  expect Line.all.map(line => paid_out(school, line) - paid_out(start, line)) == [255, 0, 0, -50]
}

test "an order past either end of the drum is refused" {
  var school = School()
  spare = 36_000 - paid_out(school, :stern_river)
  expect school.obey(:pay(:stern_river, spare + 1)) == :limit(:reserved_turns)
  expect school.obey(:haul(:stern_river, 30_000)) == :limit(:end_of_line)
  give(edit school, [:pay(:stern_river, spare)])
  school.advance(90s)
  expect school.mooring.winches[3].on_drum_mm == 4_000
}

test "a haul by hand ends at the tension limit" {
  var school = School()
  give(edit school, [:haul(:bow_bank, 10_000)])
  school.advance(60s)
  expect 19_800 < school.mooring.tensions()[0] <= 20_000
  expect school.stopped_by[0] == :tension_limit and school.orders == :manual([0; 4])
}
