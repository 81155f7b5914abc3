// Keeps automatic tending from straining the lines against each other.
import ./hull
import ./site { Vector }

const still_water_ceiling = 10_000.0  // newtons

// The most that tending puts on a line. That's more than any station needs, and in a current of up
// to 1 m/s it's well under the tension limit.
pub fn ceiling(current: Vector) -> F64 { still_water_ceiling + 2.0 * hull.drag(current).length() }

pub fn is_under_ceiling(tensions: [F64; 4], current: Vector) -> Bool {
  most = ceiling(current)
  tensions.all(tension => tension <= most)
}
