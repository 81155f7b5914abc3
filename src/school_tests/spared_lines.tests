// Tending while a slipping anchor is spared.
import ../river { Bearing, LevelMm }
import ../samples { SpeedFrom100To2000, vector_of }
import ../school {
  AlongMm, OutMm, School, blocked_by_slipping, give, mm_from, paid_out, school_sparing,
}
import ../sharing
import ../site { Line, Vector }

test "sparing keeps the station with little on a spared line, or else says which is too long" (
  spared: (Line, Line?),
  station: (AlongMm, OutMm),
  level: LevelMm,
  current: (SpeedFrom100To2000, Bearing),
) {
  lines = Line.all.filter(line => line == spared.0 or line == spared.1)
  var school = school_sparing(lines)
  give(edit school, [:level(level), :current(current.0, current.1), :move(station.0, station.1)])
  for _ in 0..420 {
    before = copy school
    school.advance(1s)
    expect lines.all(line => paid_out(school, line) >= paid_out(before, line))
  }

  missed_by = mm_from(school, vector_of(station))
  needs = sharing.tensions_for(school.mooring.position, school.mooring.river, [true; 4])
  for i, tension in school.mooring.tensions() {
    need = site.nearest_int(needs[i])
    expect tension <= max(need + 4_000, 10_000)

    // Far off the station, one spared line may have to hold the hull in place of the other.
    if school.is_slipping[i] and (lines.size == 1 or missed_by <= 700) {
      expect tension <= need + 400
    }
  }

  if blocked_by_slipping(school).is_empty() {
    expect missed_by <= 50
  } else {
    expect missed_by >= 20
  }

  expect blocked_by_slipping(school).all(line => lines.has(line))
}

test "one spared line isn't loaded because another is too long for the station" {
  var school = school_sparing([:bow_bank, :bow_river])
  give(edit school, [:level(5_339), :current(400, 2), :move(4_000, 4_000)])
  school.advance(400s)
  expect school.stopped_by[0] == :slipping
    and school.mooring.tensions().all(tension => tension < 400)
}

test "with an anchor lost, tending holds the hull about as near as the brakes would" {
  var school = School()
  (along, out) = each((0, 0), (4_000, 4_000), (-4_000, -1_000))
  give(edit school, [:move(along, out), :current(1_000, each(0, 150))])
  school.advance(70s)
  lost = each(Line.all)
  give(edit school, [:holding(lost, 0)])
  while not school.is_slipping[Int(lost)] { school.step() }

  var braked = copy school
  give(edit braked, [:stop])
  braked.advance(200s)
  school.advance(200s)
  station = vector_of((along, out))
  expect mm_from(school, station) <= mm_from(braked, station) + 300
  expect school.mooring.tensions().all(tension => tension <= 10_000)
}

test "in still water, a spared line is blocked if it would have to tow the hull" {
  var school = school_sparing([:bow_bank])
  give(edit school, [:current(0, 0), :move(3_000, 3_000)])
  school.advance(60s)
  expect mm_from(school, vector_of((3_000, 3_000))) <= 5 and blocked_by_slipping(school).is_empty()
  give(edit school, [:move(-3_000, -1_000)])
  school.advance(120s)
  expect blocked_by_slipping(school) == [:bow_bank]
}

test "a spared line is left slack, but can be hauled by hand" {
  var school = school_sparing([:stern_bank])
  start = paid_out(school, :stern_bank)
  give(edit school, [:pay(:stern_bank, 2_000)])
  school.advance(20s)
  give(edit school, [:move(0, 900)])
  school.advance(30s)
  expect paid_out(school, :stern_bank) == start + 2_000
  expect mm_from(school, vector_of((0, 900))) <= 5
  give(edit school, [:haul(:stern_bank, 500)])
  school.advance(5s)
  expect paid_out(school, :stern_bank) == start + 1_500
}

test "an anchor that slips under the gangway is spared without shifting the hull" {
  var school = School()
  weak = each(Line.all)
  give(edit school, [:gangway_in_use, :holding(weak, 1_000)])
  for _ in 0..300 {
    school.step()
    expect mm_from(school, Vector.zero()) <= 50
  }

  expect school.is_slipping[Int(weak)] and school.mooring.tensions()[Int(weak)] < 500
}
