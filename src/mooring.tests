import ./river { current_of }

const flood = River { level: 6.0, current: current_of(3_000, 0) }

fn moored() -> Mooring {
  winches = [Winch(21_800), Winch(28_500), Winch(21_800), Winch(28_500)]
  Mooring(River {}, Vector { x: 0.0, y: 12.0 }, winches)
}

test "winches that haul together stop just short of the tension limit" {
  var mooring = moored()
  turns: [Turn; 4] = [-10, each(-10, 0), each(-10, 0), each(-10, 0)]
  for _ in 0..1_000 {
    _ = mooring.turn_winches(turns)
    expect mooring.tensions().all(tension => tension <= 20_000)
  }

  expect mooring.tensions().any(tension => tension > 19_700)
}

test "an overloaded line can be paid out, but no winch may add to its load" {
  var mooring = moored()
  for _ in 0..1_000 { _ = mooring.turn_winches([0, -10, 0, 0]) }
  for _ in 0..300 { mooring = mooring.drifted(flood) }

  expect mooring.tensions()[1] > 20_000 and mooring.tensions()[2] < 19_000
  expect mooring.turn_winches([0, -10, -10, 0]) == [none, :tension_limit, :tension_limit, none]
  expect mooring.turn_winches([0, 10, 0, 0]) == [none; 4]
}

test "a weak anchor drags until the pull is no more than it can hold" {
  var mooring = moored()
  expect mooring.tensions()[1] > 2_000
  mooring.set_holding(:bow_river, 1_000)
  for _ in 0..1_000 { mooring = mooring.drifted(River {}) }

  // The line slopes, so its tension is a little more than its level pull.
  expect 1_000 <= mooring.tensions()[1] <= 1_020
  moved = Line.all.filter(line => mooring.anchors[Int(line)] != line.charted_anchor())
  expect moved == [:bow_river]
}

// How far the anchor really is from where it was laid, which no instrument shows.
pub fn mm_dragged(mooring: Mooring, line: Line) -> Int {
  site.to_mm((mooring.anchors[Int(line)] - line.charted_anchor()).length())
}
