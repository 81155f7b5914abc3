import ./river { Bearing, LevelMm, River, SpeedMmPerSecond, current_of }
import ./samples { PaidOutMm, river_of }
import ./site { for_each_line }
import ./winch { Winch }

const berth = Vector { x: 0.0, y: 12.0 }
const taut: [PaidOutMm; 4] = [21_400, 27_900, 21_400, 27_900]

// What the instruments show once each anchor has dragged this many meters toward the hull.
fn readings_after(drags: [F64; 4], lengths: [PaidOutMm; 4], water: River) -> Readings {
  winches = for_each_line(line => Winch(lengths[Int(line)], 60_000))
  anchors = for_each_line(line => site.move_toward(line.charted_anchor(), berth, drags[Int(line)]))
  rigging = Rigging { anchors, lengths: mooring.lengths_paid_out(winches) }
  position = rigging.settle(berth, water)
  tensions = for_each_line(line => site.nearest_int(rigging.tension(line, position, water.level)))
  Readings { river: water, position, winches, tensions }
}

test "one anchor that drags 10 cm puts the hull out of place, and is named" {
  dragged = each(Line.all)
  drags = for_each_line(line => if line == dragged { 0.1 } else { 0.0 })
  readings = readings_after(drags, taut, River {})
  expect (readings.position - expected_position(readings)).length() > 0.02
  expect 99 <= site.to_mm(slip(readings, dragged)) <= 100
  expect slipping_anchors(readings) == [dragged]
}

test "any set of anchors that drag 25 cm is named" {
  drags = [each(0.0, 0.25), each(0.0, 0.25), each(0.0, 0.25), each(0.0, 0.25)]
  dragged = Line.all.filter(line => drags[Int(line)] > 0.0)
  expect slipping_anchors(readings_after(drags, taut, River {})) == dragged
}

test "anchors that only bed in are let be" {
  drags = each([0.04, 0.0, 0.0, 0.0], [0.1; 4])
  expect slipping_anchors(readings_after(drags, taut, River {})).is_empty()
}

test "an anchor that holds is never named, whatever the river, the lines and the others do" (
  has_dragged: [Bool; 4],
  lengths: [PaidOutMm; 4],
  level: LevelMm,
  speed: SpeedMmPerSecond,
  bearing: Bearing,
) {
  water = river_of(level, speed, bearing)
  drags = for_each_line(line => if has_dragged[Int(line)] { 2.0 } else { 0.0 })
  expect slipping_anchors(readings_after(drags, lengths, water)).all(line => has_dragged[Int(line)])
}
