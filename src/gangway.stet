// The gangway is hinged on the bank, and its foot rolls on a landing on the deck. It reaches less
// far as it gets steeper, so the hull's berth depends on the river's level.
import ./site { Vector }

const length = 10.0
const hinge_height = 3.5

// The landing is a square at the deck's edge.
const landing_half_width = 1.0

fn rise(level: F64) -> F64 { level + site.deck_above_water - hinge_height }

// The slope in degrees, which is negative if it leads down to the deck.
pub fn angle(level: F64) -> F64 { (rise(level) / length).asin().to_degrees() }

// Where the hull's center is when the gangway's foot is in the middle of the landing.
pub fn berth(level: F64) -> Vector {
  reach = (length.powi(2) - rise(level).powi(2)).sqrt()
  Vector { x: 0.0, y: reach + site.half_beam - landing_half_width }
}

// Whether the foot is on the landing of a hull that is this far from its berth.
pub fn is_landed(offset: Vector) -> Bool { offset.max_abs_component() <= landing_half_width }

test "the gangway is level at 3 m, and steeper and shorter either side of that" {
  expect angle(3.0) == 0.0 and berth(3.0).y == 12.0
  expect angle(0.0).to_fixed(2) == "-17.46" and angle(6.0).to_fixed(2) == "17.46"
  expect site.to_mm(berth(0.0).y) == 11_539
}

expect is_landed(Vector { x: 1.0, y: -1.0 })
expect not is_landed(Vector { x: 0.0, y: 1.001 })
