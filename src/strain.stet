// Keeps automatic tending from straining the lines against each other. Plans go by the chart, so a
// dragged anchor can have them ask for a haul that only adds tension.
import ./hull
import ./mooring { Readings }
import ./site { Vector, for_each_line }
import ./winch { Turn, max_turn_per_step }

const still_water_ceiling = 10_000.0  // newtons

// The most that tending puts on a line. That's more than any station needs, and in a current of up
// to 1 m/s it's well under the tension limit.
pub fn ceiling(current: Vector) -> F64 { still_water_ceiling + 2.0 * hull.drag(current).length() }

pub fn is_under_ceiling(tensions: [F64; 4], current: Vector) -> Bool {
  most = ceiling(current)
  tensions.all(tension => tension <= most)
}

// Returns the turns, changed so that each winch stops hauling as its line nears `most`, and pays
// out while it bears more.
pub fn eased(turns: [Turn; 4], readings: Readings, most: [F64; 4]) -> [Turn; 4] {
  claim every i in 0..4 { result[i] >= turns[i] }

  for_each_line<Turn>(line => {
    i = Int(line)
    shortest = site.to_mm(hull.unstretched_length(readings.stretched_length(line), most[i]))
    max(turns[i], min(shortest - readings.winches[i].paid_out_mm, max_turn_per_step))
  })
}
