import ./river { Bearing, LevelMm, SpeedMmPerSecond, current_of }
import ./samples { PaidOutMm, river_of }

const berth = Vector { x: 0.0, y: 12.0 }
const still_water = River { level: 3.5, current: Vector.zero() }

fn rigging_of(lengths: [F64; 4]) -> Rigging { Rigging { anchors: site.charted_anchors, lengths } }

test "a line pulls in proportion to its stretch, and a slack one doesn't push" {
  // From here the bank line at the bow is level, and spans 16 m by 12 m.
  position = Vector { x: 0.0, y: 9.0 }
  expect rigging_of([16.0; 4]).tension(:bow_bank, position, 3.5) == 100_000.0
  pull = rigging_of([16.0; 4]).pull(:bow_bank, position, 3.5)
  expect (pull.x.round(), pull.y.round()) == (-80_000.0, -60_000.0)
  expect rigging_of([21.0; 4]).tension(:bow_bank, position, 3.5) == 0.0
}

expect drag(Vector { x: 2.0, y: 0.0 }) == Vector { x: 7_200.0, y: 0.0 }
expect drag(Vector { x: 0.0, y: -2.0 }) == Vector { x: 0.0, y: -14_400.0 }

test "a current sets the hull downstream, and loads the bow's lines" {
  rigging = rigging_of([21.8, 28.8, 21.8, 28.8])
  expect site.to_mm(rigging.settle(berth, still_water).x) == 0
  position = rigging.settle(berth, River { level: 3.5, current: current_of(1_000, 0) })
  expect position.x > 0.01
  expect rigging.tension(:bow_bank, position, 3.5) > rigging.tension(:stern_bank, position, 3.5)
}

test "a hull on slack lines stays put in still water" {
  expect rigging_of([36.0; 4]).settle(berth, still_water) == berth
}

test "the bank stops a hull that no line holds" {
  position = rigging_of([99.0; 4]).settle(berth, River { current: current_of(1_000, -90) })
  expect site.to_mm(position.y) == 2_996
}

test "the forces cancel where the hull rests" (
  lengths: [PaidOutMm; 4],
  level: LevelMm,
  speed: SpeedMmPerSecond,
  bearing: Bearing,
) {
  rigging = rigging_of(for_each_line(line => site.to_meters(lengths[Int(line)])))
  water = river_of(level, speed, bearing)
  expect rigging.net_force(rigging.settle(berth, water), water).length() < 1.0
}

test "a hull in almost still water comes to rest" {
  rigging = rigging_of([35.163, 23.214, 32.842, 26.262])
  water = River { level: 0.0, current: current_of(2, 0) }
  expect rigging.net_force(rigging.settle(berth, water), water).length() < 0.01
}
