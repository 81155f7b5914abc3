// Ordinary tending: the tensions that hold the hull in a place, the lengths of line that bear them,
// and the turns that get there.
import ./balance
import ./hull
import ./mooring { Readings }
import ./river { River }
import ./site { Line, Vector, for_each_line }
import ./strain { pretension }
import ./winch { Turn, max_turn_per_step }

// In newtons a meter. See `shared_tensions`.
const spring_stiffness = 10_000.0
const tether_stiffness = 1.0

// Tensions hold the hull if they leave no more than this many newtons to the tether.
const max_imbalance = 100.0

const rounding_error = 0.001  // meters

// Long lines can let the hull out from among its anchors, where all four pull the same way. Near
// that edge, two pull almost straight against each other, and the pretension would take them over
// the ceiling. So there it's given up. If the current sets back in, no line needs any tension.
pub fn workable_tensions(position: Vector, river: River) -> [F64; 4] {
  if shared_tensions(position, river, pretension) is some(taut) {
    // A strong current lifts the ceiling past the tension limit, so being under it isn't enough. A
    // plan that the winches can haul to is kept, even in a place that wouldn't allow it in still
    // water. One that they can't is kept only if that's the current's fault, and not the place's.
    if strain.is_within_limit(taut) or can_be_taut(position, river.level) { return taut }
  }

  shared_tensions(position, river, 0.0) else [0.0; 4]
}

// Whether the place allows the pretension in still water.
fn can_be_taut(position: Vector, level: F64) -> Bool {
  shared_tensions(position, River { level, current: Vector.zero() }, pretension) is not none
}

// Returns the most even tensions (by the least sum of squares) that hold the hull at `position`,
// each at least `least`. Four equal springs in place of the lines would share the load in just that
// way, so this finds how far those would give. A faint tether keeps that finite where no tensions
// can hold the hull, and then this returns none. So it does if they would be over the ceiling.
fn shared_tensions(position: Vector, river: River, least: F64) -> [F64; 4]? {
  directions = hull.charted_directions(position, river.level)
  rest = balance.find_rest(Vector.zero(), give => {
    var force = hull.drag(river.current) - give.scale(tether_stiffness)
    for direction in directions {
      force += direction.scale(spring_tension(direction, give, least))
    }

    force
  })

  if rest.length() * tether_stiffness > max_imbalance { return none }
  tensions = for_each_line(line => spring_tension(directions[Int(line)], rest, least))
  if strain.is_under_ceiling(tensions, river.current) { tensions } else { none }
}

fn spring_tension(direction: Vector, give: Vector, least: F64) -> F64 {
  max(least, -spring_stiffness * give.dot(direction))
}

// The millimeters of line that hold the hull at `position`, if no anchor has moved.
pub fn lengths_for(position: Vector, river: River) -> [Int; 4] {
  lengths_under(workable_tensions(position, river), position, river, [0.0; 4])
}

// The millimeters of line that bear these tensions when the hull is at `position`.
pub fn lengths_under(
  tensions: [F64; 4],
  position: Vector,
  river: River,
  chart_errors: [F64; 4],
) -> [Int; 4] {
  for_each_line(line => {
    distance = line.charted_distance(position, river.level)
    site.to_mm(hull.unstretched_length(distance - chart_errors[Int(line)], tensions[Int(line)]))
  })
}

// The millimeters that each winch would have to pay out, to bear these tensions at `position`.
pub fn changes_for(readings: Readings, position: Vector, tensions: [F64; 4]) -> [Int; 4] {
  chart_errors = for_each_line(line => chart_error(readings, line))
  lengths = lengths_under(tensions, position, readings.river, chart_errors)
  for_each_line(line => lengths[Int(line)] - readings.winches[Int(line)].paid_out_mm)
}

// How much less line it takes to reach the anchor than the chart says. That's its slip, except that
// it's negative for a taut line whose anchor has dragged away from the hull.
fn chart_error(readings: Readings, line: Line) -> F64 {
  error = readings.shortfall(line)
  is_farther = readings.tensions[Int(line)] > 0 and error < -rounding_error
  if is_farther { error } else { max(error, 0.0) }
}

// The turns that haul in each slack line, and leave the others.
pub fn take_ups(readings: Readings) -> [Turn; 4] {
  for_each_line<Turn>(line => if has_slack(readings, line) { -max_turn_per_step } else { 0 })
}

// Tension alone can't tell, since it takes none to tow the hull through still water. Nor can length
// alone, since an anchor may have dragged away from the hull.
pub fn has_slack(readings: Readings, line: Line) -> Bool {
  if readings.tensions[Int(line)] > 0 { return false }
  distance = line.charted_distance(readings.position, readings.river.level)
  readings.winches[Int(line)].paid_out_mm - site.to_mm(distance) > max_turn_per_step
}

// Slows all four winches alike, so that none runs ahead and fights the others.
pub fn in_step(changes: [Int; 4]) -> [Turn; 4] {
  var largest = max_turn_per_step
  for change in changes { largest = max(largest, change.abs()) }

  for_each_line<Turn>(line => changes[Int(line)] * max_turn_per_step / largest)
}
