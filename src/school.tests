// The helpers that the tests in school_tests/ share, and two tests that nothing breaks the
// simulation as a whole.
import ./samples { SpeedUpTo1000, river_of, vector_of }

// From the gangway's hinge. Lines of 60 m reach all these places, some of them beyond the anchors.
pub type FarAlongMm = Int where -22_000 <= it <= 22_000
pub type FarOutMm = Int where 3_000 <= it <= 36_000

// Drags these anchors by hand until they're named, makes their ground good, and tends the berth.
pub fn school_sparing(lines: [Line]) -> School {
  var school = School()
  for line in lines { give(edit school, [:holding(line, 1_000), :haul(line, 400)]) }

  school.advance(10s)
  for line in lines { give(edit school, [:holding(line, 30_000)]) }

  give(edit school, [:move(0, 0)])
  school.advance(10s)
  expect Line.all.filter(line => school.is_slipping[Int(line)]) == lines
  school
}

// A school that's been let out to this place by hand, on long lines that only just reach it.
pub fn school_at(
  place: (FarAlongMm, FarOutMm),
  level: LevelMm,
  current: (SpeedUpTo1000, Bearing),
) -> School {
  water = river_of(level, current.0, current.1)
  position = vector_of(place)
  lengths = tending.lengths_under([0.0; 4], position, water, [0.0; 4])
  winches = for_each_line(line => Winch(lengths[Int(line)], 60_000))
  School { mooring: Mooring(water, position, winches), orders: :manual([0; 4]), river_goal: water }
}

pub fn give(edit school: School, commands: [Command]) {
  for command in commands { expect school.obey(command) is none }
}

pub fn name_as_slipping(edit school: School, line: Line) { school.is_slipping[Int(line)] = true }

pub fn drag_anchor_to(edit school: School, line: Line, anchor: Vector) {
  school.mooring = mooring.with_anchor_at(school.mooring, line, anchor)
}

// Runs until the winches and the boat have come to rest, or for half an hour. In almost still
// water, a hull on a spared line never quite rests.
pub fn run_to_rest(edit school: School) {
  for _ in 0..180 {
    before = copy school
    school.advance(10s)
    has_moved = Line.all.any(line => (paid_out(school, line) - paid_out(before, line)).abs() > 2)
    if not has_moved and school.boat is none and school.mooring.river == before.mooring.river {
      return
    }
  }
}

// Runs for `time`, and returns how far the winches themselves took the hull beyond 5 cm from
// `station`. Each step is also taken with the brakes on, to see what the river would have done.
pub fn mm_shifted_by_winches(edit school: School, station: Vector, time: Duration) -> Int {
  var shift = 0.0
  for _ in 0..time.ms() / 100 {
    var braked = copy school
    give(edit braked, [:stop])
    braked.step()
    school.step()
    excused = max((braked.offset() - station).length(), 0.05)
    shift += max((school.offset() - station).length() - excused, 0.0)
  }

  site.to_mm(shift)
}

pub fn mm_from(school: School, station: Vector) -> Int {
  site.to_mm((school.offset() - station).length())
}

pub fn paid_out(school: School, line: Line) -> Int { school.mooring.winches[Int(line)].paid_out_mm }

pub fn mm_dragged(school: School, line: Line) -> Int { mooring.mm_dragged(school.mooring, line) }

pub fn blocked_by_slipping(school: School) -> List<Line> {
  Line.all.filter(line => school.stopped_by[Int(line)] == :slipping)
}

pub fn held_line(school: School) -> Line? { school.held_line() }

test "no run of commands breaks the simulation, or blames an anchor that's never overcome" (
  commands: [Command; 6],
) {
  var school = School(), may_drag = [false; 4]
  for command in commands {
    _ = school.obey(command)
    if command is :holding(line, _) { may_drag[Int(line)] = true }
    school.advance(3s)
  }

  expect every i in 0..4 { may_drag[i] or not school.is_slipping[i] }
}

test "the simulation survives losing every anchor in a flood" {
  var school = School()
  for line in Line.all { give(edit school, [:holding(line, 0)]) }

  give(edit school, [:current(3_000, each(0, -90)), :level(6_000)])
  school.advance(10m)
  expect not gangway.is_landed(school.offset()) and school.is_slipping == [true; 4]
}
