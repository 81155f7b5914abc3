import ./gangway
import ./mooring { Mooring }
import ./river { Bearing, LevelMm, SpeedMmPerSecond, current_of }
import ./samples { SpeedUpTo1000, river_of, vector_of }
import ./school { AlongMm, OutMm }
import ./winch { Winch }

expect in_step([3, -7, 0, 10]) == [3, -7, 0, 10]
expect in_step([200, -100, 40, 0]) == [10, -5, 2, 0]

test "the bow's lines share a strong current, and the stern's stay taut" {
  tensions = workable_tensions(gangway.berth(2.0), River { current: current_of(3_000, 0) })
  expect 12_500.0 < tensions[0] < 14_000.0 and 12_500.0 < tensions[1] < 14_000.0
  expect tensions[2] == 2_000.0 and tensions[3] == 2_000.0
}

test "the planned lengths hold the hull at its berth, with no line slack" (
  level: LevelMm,
  speed: SpeedMmPerSecond,
  bearing: Bearing,
) {
  water = river_of(level, speed, bearing)
  berth = gangway.berth(water.level)
  lengths = lengths_for(berth, water)
  moored =
    Mooring(water, Vector { x: 3.0, y: 8.0 }, for_each_line(line => Winch(lengths[Int(line)])))
  expect (moored.position - berth).length() < 0.002
  expect moored.tensions().all(tension => tension > 1_980)
}

test "the pretension is given up at no station, whatever the river" (
  station: (AlongMm, OutMm),
  level: LevelMm,
  current: (SpeedMmPerSecond, Bearing),
) {
  water = river_of(level, current.0, current.1)
  position = gangway.berth(water.level) + vector_of(station)
  expect workable_tensions(position, water).all(tension => tension >= 2_000.0)
}

// A plan that's near the limit stalls too, since the lines bear a little more on the way.
test "in a current of up to 1 m/s, no place has a plan that's near the tension limit" (
  level: LevelMm,
  current: (SpeedUpTo1000, Bearing),
) {
  water = river_of(level, current.0, current.1)
  for along in -30..=30 {
    for out in 3..=45 {
      position = Vector { x: F64(along), y: F64(out) }
      expect workable_tensions(position, water).all(tension => tension < 18_000.0)
    }
  }
}
