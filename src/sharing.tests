import ./gangway
import ./river { Bearing, LevelMm, SpeedMmPerSecond, current_of }
import ./samples { river_of, vector_of }
import ./school { AlongMm, OutMm }
import ./site { to_meters }

// The tensions at this offset from the berth, in a current that runs straight downstream.
fn newtons(offset: Vector, speed: SpeedMmPerSecond, spared: [Line]) -> [Int; 4] {
  water = River { current: current_of(speed, 0) }
  is_spared = for_each_line(line => spared.has(line))
  tensions = tensions_for(gangway.berth(2.0) + offset, water, is_spared)
  for_each_line(line => site.nearest_int(tensions[Int(line)]))
}

test "a spared line that the current doesn't need bears nothing, and its opposite gives way" {
  expect newtons(Vector.zero(), 500, [:stern_bank]) == [2_300, 241, 0, 2_000]
  expect newtons(Vector.zero(), 500, [:stern_bank, :stern_river]) == [320, 311, 0, 0]
}

test "a spared line bears little more than the 2.9 kN that the current needs of it" {
  expect newtons(Vector.zero(), 1_500, [:bow_bank]) == [2_946, 4_818, 2_000, 0]
}

test "in still water, no line is kept taut at a spared line's expense" {
  expect newtons(Vector.zero(), 0, [:bow_bank]) == [0; 4]
}

test "two lines pull harder where that takes a spared line's load" {
  tensions = newtons(Vector { x: 3.0, y: 3.0 }, 1_000, [:bow_bank])
  expect tensions[0] == 0 and 3_000 < tensions[2] < tensions[1] < 8_000
}

test "the tensions balance the current, and neither load a spared line nor strain the others" (
  station: (AlongMm, OutMm),
  level: LevelMm,
  current: (SpeedMmPerSecond, Bearing),
  is_spared: [Bool; 4],
) {
  water = river_of(level, current.0, current.1)
  position = gangway.berth(water.level) + vector_of(station)
  tensions = tensions_for(position, water, is_spared)
  needs = tensions_for(position, water, [true; 4])
  var force = hull.drag(water.current)
  for line in Line.all {
    (tension, need) = (tensions[Int(line)], needs[Int(line)])
    force += hull.pull_direction(line, line.charted_anchor(), position, water.level).scale(tension)
    most = if is_spared[Int(line)] { need + 250.0 } else { max(need + 4_000.0, 8_000.0) }
    expect 0.0 <= tension <= most
  }

  // By itself, the current only ever loads two lines.
  expect force.length() < 0.01 and needs.count(need => need > 0.0) <= 2
}
