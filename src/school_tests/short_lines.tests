// Tending with a line that's too short for the station.
import ../mooring
import ../river { Bearing, LevelMm }
import ../samples { SpeedUpTo1000, vector_of }
import ../school {
  AlongMm, Command, OutMm, School, blocked_by_slipping, give, mm_from, mm_shifted_by_winches,
  paid_out, run_to_rest, school_sparing,
}
import ../site { Line, Vector }
import ../tending
import ../winch { FullLengthMm }

type SpareMm = Int where 0 <= it <= 3_000

// Cuts the line back so that no more of it can be paid out.
fn School.cut_short(edit self, line: Line) {
  give(edit self, [:length(line, FullLengthMm(paid_out(self, line) + 4_000))])
}

fn School.is_at_reserved_turns(self, line: Line) -> Bool {
  @mooring.winches[Int(line)].on_drum_mm < 4_010
}

// Whether the lines reach any place at this distance from `station`, at their usual tensions.
fn School.reaches_within(self, meters: F64, station: Vector) -> Bool {
  any degrees in 0..360 {
    angle = F64(degrees).to_radians()
    place = @berth() + station + Vector { x: angle.cos(), y: angle.sin() }.scale(meters)
    lengths = tending.lengths_for(place, @mooring.river)
    every i, drum in @mooring.winches { lengths[i] <= drum.length_mm - 4_000 }
  }
}

test "tending stops at a short line's reserved turns, and carries on once it's longer" {
  var school = School()
  short = each(Line.bow_river, :stern_river)
  school.cut_short(short)
  give(edit school, [:level(6_000)])
  school.advance(450s)
  expect school.mooring.winches[Int(short)].on_drum_mm == 4_000
  expect school.stopped_by[Int(short)] == :reserved_turns and school.is_slipping == [false; 4]
  expect not school.reaches_within(school.offset().length() - 0.05, Vector.zero())
  expect school.mooring.tensions().all(tension => tension < 3_000)
  give(edit school, [:length(short, 40_000)])
  school.advance(30s)
  expect mm_from(school, Vector.zero()) <= 2 and school.stopped_by == [none; 4]
}

test "a spared line gives way to an opposite that's too short for the station" {
  var school = school_sparing([:bow_bank])
  give(edit school, [:level(6_000)])
  var sound = copy school
  sound.advance(450s)
  school.cut_short(:stern_river)
  school.advance(450s)
  expect school.stopped_by[3] == :reserved_turns
  expect paid_out(school, :bow_bank) > paid_out(sound, :bow_bank) + 100
  expect school.mooring.tensions()[0] < 6_000
}

test "the boat tows the hull by a line that's too short, and a spared one gives way" {
  var school = School()
  dragged: List<Line> = each([:bow_bank], [:bow_bank, :stern_river])
  for line in dragged {
    give(edit school, [:holding(line, 1_000), :haul(line, 4_000)])
  }

  school.advance(50s)
  for line in dragged { give(edit school, [:holding(line, 30_000)]) }

  give(edit school, [:move(0, 0), :relay(:bow_bank)])
  school.cut_short(:bow_bank)
  for _ in 0..2_000 {
    school.step()
    expect school.mooring.tensions().all(tension => tension <= 20_000)
  }

  expect school.stopped_by[0] == :reserved_turns and school.boat is none
  give(edit school, [:length(:bow_bank, 40_000)])
  school.advance(120s)
  expect school.boat is none and not school.is_slipping[0] and school.stopped_by[0] is none
}

test "short lines take the hull as near its station as they reach, and bear nothing extra for it" (
  cuts: [(Line, SpareMm); 2],
  spared: Line?,
  ordered: (AlongMm, OutMm),
  level: LevelMm,
  current: (SpeedUpTo1000, Bearing),
) {
  var school = if spared is some(line) { school_sparing([line]) } else { School() }
  for (line, spare) in cuts {
    give(edit school, [:length(line, FullLengthMm(paid_out(school, line) + 4_000 + spare))])
  }

  give(edit school, [:level(level), :current(current.0, current.1), :move(ordered.0, ordered.1)])
  run_to_rest(edit school)
  station = vector_of(ordered)
  missed_by = (school.offset() - station).length()
  expect school.orders == :automatic(station)
  if spared is none and missed_by > 0.1 {
    expect not school.reaches_within(missed_by - 0.1, station)
    expect school.stopped_by.has(:reserved_turns)
  }

  // The usual tensions are those that hold the hull in the same place with line to spare.
  var unhindered = copy school
  give(edit unhindered, Line.all.map(line => Command.length(line, 60_000)) + [:hold])
  unhindered.advance(20s)
  for i, line in Line.all {
    // The river itself can draw two opposite lines tight.
    if not school.is_at_reserved_turns(line) or school.is_at_reserved_turns(line.opposite()) {
      continue
    }

    expect school.mooring.tensions()[i] <= unhindered.mooring.tensions()[i] + 700
  }
}

test "the station gives way to a short line only once the gangway is clear" {
  var school = School()
  school.cut_short(:bow_river)
  give(edit school, [:gangway_in_use, :level(6_000)])
  expect mm_shifted_by_winches(edit school, Vector.zero(), 420s) == 0
  expect mm_from(school, Vector.zero()) < 900 and school.stopped_by[1] == :reserved_turns
  give(edit school, [:gangway_clear])
  school.advance(60s)
  expect school.mooring.tensions().all(tension => tension < 3_000)
  expect school.stopped_by[1] == :reserved_turns
}

test "a line that has run out is relieved while spared ones keep the hull off its station" {
  var school = School()
  give(edit school, [:holding(:bow_bank, 1_000), :holding(:bow_river, 0)])
  school.advance(40s)
  give(edit school, [:holding(:bow_bank, 30_000), :holding(:bow_river, 30_000)])
  give(edit school, [:move(5_000, 5_000), :level(0)])
  school.advance(120s)
  give(edit school, [:current(1_000, 90), :move(5_000, -1_000)])
  school.advance(300s)
  expect blocked_by_slipping(school) == [:bow_bank, :bow_river]
    and school.mooring.tensions()[2] > 4_500
  school.cut_short(:stern_bank)
  school.advance(60s)

  // The current alone pulls with 3.6 kN.
  expect school.mooring.tensions().all(tension => tension < 3_600)
}
