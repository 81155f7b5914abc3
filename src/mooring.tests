import ./river { current_of }

const flood = River { level: 6.0, current: current_of(3_000, 0) }

fn moored() -> Mooring {
  winches = [Winch(21_800), Winch(28_500), Winch(21_800), Winch(28_500)]
  Mooring(River {}, Vector { x: 0.0, y: 12.0 }, winches)
}

test "winches that haul together stop just short of the tension limit" {
  var mooring = moored()
  turns: [Turn; 4] = [-10, each(-10, 0), each(-10, 0), each(-10, 0)]
  for _ in 0..1_000 {
    _ = mooring.turn_winches(turns)
    expect mooring.tensions().all(tension => tension <= 20_000)
  }

  expect mooring.tensions().any(tension => tension > 19_700)
}

test "an overloaded line can be paid out, but no winch may add to its load" {
  var mooring = moored()
  for _ in 0..1_000 { _ = mooring.turn_winches([0, -10, 0, 0]) }
  for _ in 0..300 { mooring = mooring.drifted(flood) }

  expect mooring.tensions()[1] > 20_000 and mooring.tensions()[2] < 19_000
  expect mooring.turn_winches([0, -10, -10, 0]) == [none, :tension_limit, :tension_limit, none]
  expect mooring.turn_winches([0, 10, 0, 0]) == [none; 4]
}

test "a weak anchor drags until the pull is no more than it can hold" {
  var mooring = moored()
  expect mooring.tensions()[1] > 2_000
  mooring.set_holding(:bow_river, 1_000)
  for _ in 0..1_000 { mooring = mooring.drifted(River {}) }

  // The line slopes, so its tension is a little more than its level pull.
  expect 1_000 <= mooring.tensions()[1] <= 1_020
  moved = Line.all.filter(line => mooring.anchors[Int(line)] != line.charted_anchor())
  expect moved == [:bow_river]
}

// Hauls on the bow's river anchor in weak ground, which drags it about two meters.
fn with_dragged_anchor() -> Mooring {
  var mooring = moored()
  mooring.set_holding(:bow_river, 1_000)
  for _ in 0..200 {
    _ = mooring.turn_winches([0, -10, 0, 0])
    mooring = mooring.drifted(River {})
  }

  for _ in 0..300 { mooring = mooring.drifted(River {}) }

  mooring
}

test "an anchor that's held can't drag, though the others can" {
  var mooring = moored()
  for line in Line.all { mooring.set_holding(line, 0) }

  mooring = mooring.drifted(River {}, held: :bow_river)
  expect Line.all.filter(line => mooring.is_as_charted(line)) == [:bow_river]
}

test "an anchor is carried straight back at 5 mm a step, to just where it was laid" {
  var mooring = with_dragged_anchor()
  dragged = mm_dragged(mooring, :bow_river)
  expect dragged > 2_000
  for step in 1..=dragged / 5 + 1 {
    expect not mooring.is_as_charted(:bow_river)
    mooring = mooring.carried(:bow_river)
    _ = mooring.turn_winches([0, 5, 0, 0])
    expect mm_dragged(mooring, :bow_river) == max(dragged - 5 * step, 0)
  }

  expect Line.all.all(line => mooring.is_as_charted(line))
}

test "carrying waits at the tension limit, and never adds to an overload" {
  var mooring = with_dragged_anchor()
  for _ in 0..100 { _ = mooring.turn_winches([0, 0, -10, 0]) }
  for _ in 0..500 { mooring = mooring.carried(:bow_river) }

  expect mooring.tensions().max() is some(19_900..=20_000) and not mooring.is_as_charted(:bow_river)
  for _ in 0..300 { mooring = mooring.drifted(flood, held: :bow_river) }

  expect mooring.tensions()[1] > 20_000
  expect mooring.carried(:bow_river).anchors == mooring.anchors
}

// How far the anchor really is from where it was laid, which no instrument shows.
pub fn mm_dragged(mooring: Mooring, line: Line) -> Int {
  site.to_mm((mooring.anchors[Int(line)] - line.charted_anchor()).length())
}

// Returns the mooring with this anchor dragged to `anchor`, and its line let out or taken in to
// suit.
pub fn with_anchor_at(mooring: Mooring, line: Line, anchor: Vector) -> Mooring {
  var anchors = copy mooring.anchors, winches = copy mooring.winches
  span = line.span(anchor, mooring.position, mooring.river.level).length()
  anchors[Int(line)] = anchor
  winches[Int(line)] = Winch(max(site.to_mm(span), winch.min_paid_out_mm), 60_000)
  position = rigging_of(anchors, winches).settle(mooring.position, mooring.river)
  Mooring { ..mooring, anchors, winches, position }
}
