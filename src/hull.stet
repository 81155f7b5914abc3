// The forces on the hull, in newtons. The hull stays parallel to the bank, and a line is a straight
// spring that can pull but can't push.
import ./balance
import ./river { River }
import ./site { Line, Vector, for_each_line }

// The tension that would double a line's length.
const line_stiffness = 400_000.0

// The drag of a current of one meter a second. It grows with the square of the speed.
const drag_end_on = 1_800.0
const drag_broadside = 3_600.0

const fender_stiffness = 1_000_000.0  // newtons a meter

// The lines as the hull feels them: where each is anchored, and its length before it stretches.
pub data Rigging { anchors: [Vector; 4], lengths: [F64; 4] }

pub fn stretched_length(length: F64, tension: F64) -> F64 { length * stretch(tension) }

pub fn unstretched_length(span: F64, tension: F64) -> F64 { span / stretch(tension) }

pub fn tension_across(span: F64, length: F64) -> F64 {
  line_stiffness * max(span / length - 1.0, 0.0)
}

fn stretch(tension: F64) -> F64 { 1.0 + tension / line_stiffness }

pub fn drag(current: Vector) -> Vector {
  current.times(Vector { x: drag_end_on, y: drag_broadside }).scale(current.length())
}

// How much of each newton of tension acts along the water, and which way.
pub fn pull_direction(line: Line, anchor: Vector, position: Vector, level: F64) -> Vector {
  direction = line.span(anchor, position, level).normalize_or_zero()
  Vector { x: direction.x, y: direction.y }
}

// Each line's `pull_direction`, if its anchor is where it was laid.
pub fn charted_directions(position: Vector, level: F64) -> [Vector; 4] {
  for_each_line(line => pull_direction(line, line.charted_anchor(), position, level))
}

pub fn Rigging.tension(self, line: Line, position: Vector, level: F64) -> F64 {
  span = line.span(@anchors[Int(line)], position, level).length()
  tension_across(span, @lengths[Int(line)])
}

// The line's pull on the hull. Its pull on the anchor is the opposite.
pub fn Rigging.pull(self, line: Line, position: Vector, level: F64) -> Vector {
  pull_direction(line, @anchors[Int(line)], position, level).scale(@tension(line, position, level))
}

fn push_of_bank(position: Vector) -> Vector {
  Vector { x: 0.0, y: fender_stiffness * max(site.half_beam - position.y, 0.0) }
}

fn Rigging.net_force(self, position: Vector, river: River) -> Vector {
  var force = drag(river.current) + push_of_bank(position)
  for line in Line.all { force += @pull(line, position, river.level) }

  force
}

// Where a hull that's let go at `start` comes to rest.
pub fn Rigging.settle(self, start: Vector, river: River) -> Vector {
  balance.find_rest(start, position => @net_force(position, river))
}

// The place nearest to `goal` that stretches no line, or if there's none, where the lines alone
// would hold the hull. It's found by drawing the hull toward `goal` with just a newton a meter.
pub fn Rigging.nearest_to(self, goal: Vector, level: F64) -> Vector {
  still_water = River { level, current: Vector.zero() }
  balance.find_rest(goal, position => @net_force(position, still_water) + (goal - position))
}
