// When an anchor that drags is named.
import ../mooring
import ../river { Bearing, LevelMm, SpeedMmPerSecond }
import ../samples { WeakHolding }
import ../school { AlongMm, OutMm, School, give, mm_from }
import ../site { Line, Vector }

test "a dragging anchor is reported, and the winches make up for it" {
  var school = School()
  weak = each(Line.all)
  give(edit school, [:holding(weak, 1_000)])
  school.advance(30s)
  expect Line.all.filter(line => school.is_slipping[Int(line)]) == [weak]
  expect mm_from(school, Vector.zero()) <= 5

  give(edit school, [:holding(weak, 30_000), :pay(weak, 3_000)])
  school.advance(30s)
  expect school.is_slipping[Int(weak)]
}

test "an anchor is named once it has dragged 25 cm and never before 5 cm, in any river" (
  station: (AlongMm, OutMm),
  level: LevelMm,
  current: (SpeedMmPerSecond, Bearing),
  holdings: [WeakHolding?; 4],
  is_braked: Bool,
) {
  var school = School()
  give(edit school, [:move(station.0, station.1), :level(level), :current(current.0, current.1)])
  school.advance(60s)
  if is_braked { give(edit school, [:stop]) }
  for line in Line.all {
    if holdings[Int(line)] is some(holding) { give(edit school, [:holding(line, holding)]) }
  }

  for _ in 0..600 {
    school.step()
    for line in Line.all {
      dragged = mooring.mm_dragged(school.mooring, line)
      if dragged >= 250 { expect school.is_slipping[Int(line)] }
      if dragged < 50 { expect not school.is_slipping[Int(line)] }
    }
  }
}

test "an anchor that gives way is named within half a minute, at any level and in any current" {
  var school = School()
  give(edit school, [:level(each(0, 6_000)), :current(2_000, each(0, 90, 180, -90))])
  school.advance(400s)
  weak = each(Line.all)
  give(edit school, [:holding(weak, 1_000)])
  school.advance(30s)
  expect Line.all.filter(line => school.is_slipping[Int(line)]) == [weak]
}
