// Reaching and keeping a station, on sound anchors and with enough line.
import ../gangway
import ../river { Bearing, LevelMm, River, SpeedMmPerSecond }
import ../samples { SlackMm, SpeedUpTo2000, vector_of }
import ../school { AlongMm, OutMm, School, give, mm_from }
import ../site { Line, Vector, to_meters }
import ../tending

test "the school keeps its berth as the river rises or falls and the current swings" {
  var school = School()
  level = each(0, 6_000)
  give(edit school, [:level(level)])
  for bearing in [40, -40, 180, 0] {
    give(edit school, [:current(2_000, bearing)])
    for _ in 0..101 {
      school.advance(1s)
      expect mm_from(school, Vector.zero()) <= 5
      expect school.mooring.tensions().all(tension => 1_900 < tension < 15_000)
    }
  }

  expect site.to_mm(school.mooring.river.level) == level
  expect school.is_slipping == [false; 4]
}

test "a move reaches the farthest stations with every line taut" {
  var school = School()
  (along, out) = (each(-5_000, 5_000), each(-1_000, 5_000))
  give(edit school, [:move(along, out)])
  for _ in 0..90 {
    school.advance(1s)
    expect school.mooring.tensions().all(tension => 1_500 < tension < 6_000)
  }

  expect mm_from(school, vector_of((along, out))) <= 2
}

test "the lines reach every station" (along: AlongMm, out: OutMm, level: LevelMm) {
  water = River { level: to_meters(level), current: Vector.zero() }
  position = gangway.berth(water.level) + vector_of((along, out))
  expect tending.lengths_for(position, water).all(length => 1_000 <= length <= 36_000)
}

test "in a current of up to 2 m/s, tending ends at the station with 2 kN on every line" (
  tight: Line,
  slack: (Line, SlackMm),
  storm: (SpeedMmPerSecond, Bearing),
  station: (AlongMm, OutMm),
  level: LevelMm,
  current: (SpeedUpTo2000, Bearing),
) {
  var school = School()
  for line in Line.all { give(edit school, [:holding(line, 1_000_000)]) }

  give(edit school, [:haul(tight, 2_000), :pay(slack.0, slack.1)])
  give(edit school, [:level(level), :current(storm.0, storm.1)])
  school.advance(70s)
  give(edit school, [:move(station.0, station.1), :current(current.0, current.1)])
  school.advance(340s)
  expect mm_from(school, vector_of(station)) <= 2
  expect school.mooring.tensions().all(tension => 1_980 <= tension <= 20_000)
}

test "the school rides out a current that overloads its lines, and returns to its berth" {
  var school = School()
  give(edit school, [:current(3_000, each(60, 90, -60))])
  school.advance(120s)
  expect school.mooring.tensions().any(tension => tension > 20_000)
  expect school.stopped_by.has(:tension_limit)
  expect gangway.is_landed(school.offset())
  give(edit school, [:current(500, 0)])
  school.advance(90s)
  expect mm_from(school, Vector.zero()) <= 2 and school.stopped_by == [none; 4]
}

test "a cross-current that overloads two lines leaves the other two slack, until it eases" {
  var school = School()
  give(edit school, [:current(3_000, 90)])
  school.advance(120s)
  tensions = school.mooring.tensions()
  for line in [Line.bow_bank, :stern_bank] {
    expect tensions[Int(line)] > 20_000 and school.stopped_by[Int(line)] == :tension_limit
  }

  expect [Line.bow_river, :stern_river].all(line => tensions[Int(line)] == 0)
  give(edit school, [:current(2_000, 90)])
  school.advance(60s)
  expect school.mooring.tensions().all(tension => 1_980 <= tension <= 20_000)
}
