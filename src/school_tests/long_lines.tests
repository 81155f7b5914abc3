// Tending a hull that long lines have let far from its berth.
import ../river { Bearing, LevelMm, SpeedMmPerSecond }
import ../samples { SpeedUpTo1000, vector_of }
import ../school {
  FarAlongMm, FarOutMm, HandTurnMm, School, drag_anchor_to, give, mm_dragged, mm_from,
  name_as_slipping, paid_out, run_to_rest, school_at,
}
import ../site { Line, Vector }

type DraggedMm = Int where -15_000 <= it <= 15_000

// Pays out four long lines, so that the current takes the hull out from among its anchors. Each is
// left a meter to spare, since tending pays a line out to ease it.
fn school_adrift(speed: SpeedMmPerSecond, bearing: Bearing) -> School {
  var school = School()
  give(edit school, [:current(speed, bearing)])
  for line in Line.all {
    give(edit school, [
      :length(line, 60_000),
      :pay(line, HandTurnMm(55_000 - paid_out(school, line))),
    ])
  }

  school.advance(350s)
  expect mm_from(school, Vector.zero()) > 25_000
  school
}

test "a hull that long lines have let out from among its anchors is brought back" {
  (bearing, later_speed, later_bearing): (Bearing, SpeedMmPerSecond, Bearing) =
    each((0, 500, 0), (90, 0, 0), (45, 2_000, -135), (-150, 200, 120))
  var school = school_adrift(500, bearing)
  give(edit school, [:current(later_speed, later_bearing), :move(0, 0)])
  school.advance(900s)
  expect mm_from(school, Vector.zero()) <= 2
  expect school.mooring.tensions().all(tension => 1_980 <= tension <= 20_000)
}

test "hold keeps a hull that hangs on two long lines where it is" {
  var school = school_adrift(1_000, each(0, 45))
  held_at = school.offset()
  give(edit school, [:hold])
  school.advance(500s)
  expect mm_from(school, held_at) <= 5 and school.mooring.tensions().all(tension => tension < 4_000)
}

test "in a current of up to 1 m/s, the hull is held anywhere without strain, and comes home" (
  place: (FarAlongMm, FarOutMm),
  level: LevelMm,
  current: (SpeedUpTo1000, Bearing),
) {
  var school = school_at(place, level, current)
  give(edit school, [:hold])
  school.advance(30s)
  expect school.mooring.tensions().all(tension => tension < 18_000)
  give(edit school, [:move(0, 0)])
  run_to_rest(edit school)
  expect mm_from(school, Vector.zero()) <= 2 and school.stopped_by == [none; 4]
}

test "in a current of up to 1 m/s, three lines bring the hull near its berth from anywhere" (
  spared: Line,
  place: (FarAlongMm, FarOutMm),
  level: LevelMm,
  current: (SpeedUpTo1000, Bearing),
) {
  var school = school_at(place, level, current)
  name_as_slipping(edit school, spared)
  give(edit school, [:move(0, 0)])
  run_to_rest(edit school)
  expect mm_from(school, Vector.zero()) <= 5_000
  expect school.mooring.tensions().all(tension => tension < 10_000)
}

test "in a current of up to 1 m/s, no dragged anchor has tending strain a line or the boat wait" (
  dragged: Line,
  from_hull: (DraggedMm, DraggedMm),
  place: (FarAlongMm, FarOutMm),
  level: LevelMm,
  current: (SpeedUpTo1000, Bearing),
) {
  var school = school_at(place, level, current)
  anchor = school.mooring.position + vector_of(from_hull)
  drag_anchor_to(edit school, dragged, anchor)
  name_as_slipping(edit school, dragged)
  give(edit school, [:move(0, 0), :relay(dragged)])
  mm_to_carry = mm_dragged(school, dragged)
  for _ in 0..16 {
    school.advance(10s)
    expect school.mooring.tensions().all(tension => tension < 19_500)
  }

  // The boat has had hold of the anchor for 100 seconds.
  expect mm_dragged(school, dragged) <= max(mm_to_carry - 4_900, 0)
}
