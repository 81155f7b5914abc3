// The limits that automatic tending puts on tension, in newtons, so that it never strains the lines
// against each other. From least to most, they are:
//
//   pretension     2 kN        what it asks of each line, where it can
//   max_strain     8 kN        the most that it asks for the sake of a spared line
//   ceiling        from 10 kN  the most that it plans for, or lets a line bear
//   slack_ceiling  from 19 kN  what it lets a line bear instead, while it takes up slack
//
// Above them is the mooring's `tension_limit` of 20 kN, which stops any haul, planned or not. Both
// ceilings rise with the current, and a strong one takes them past that limit.
import ./hull
import ./mooring { Readings, tension_limit }
import ./site { Vector, for_each_line }
import ./winch { Turn, max_turn_per_step }

// This keeps the lines from going slack when the current swings. Tending gives it up at the edge of
// the anchors, and wherever it would load a spared line.
pub const pretension = 2_000.0

// Sound lines are braced no harder than this to unload a spared one. While a line is spared, one
// that already bears this much is hauled no shorter than the station needs.
pub const max_strain = 8_000.0

const still_water_ceiling = 10_000.0

// A line at the tension limit would stop the hauls that take up slack, and the boat too. This
// leaves room for a few steps of either.
const near_limit = F64(tension_limit) - 1_000.0

expect pretension < max_strain < still_water_ceiling < near_limit < F64(tension_limit)

// These two are margins, and not tensions. The first is the most that keeping other lines taut may
// add to what the current needs of a spared line. The second is the most that the other winches may
// add to the usual tension of a line that has run out.
pub const spared_line_margin = 250.0
pub const short_line_margin = 300.0

// This is more than any station needs, and in a current of up to 1 m/s it's well under the tension
// limit.
pub fn ceiling(current: Vector) -> F64 { still_water_ceiling + 2.0 * hull.drag(current).length() }

// Easing the loaded lines while others are slack would let the hull sag away, so they only give
// enough to keep off the tension limit.
pub fn slack_ceiling(current: Vector) -> F64 { max(ceiling(current), near_limit) }

pub fn is_under_ceiling(tensions: [F64; 4], current: Vector) -> Bool {
  most = ceiling(current)
  tensions.all(tension => tension <= most)
}

// Whether the winches could haul the lines to these tensions.
pub fn is_within_limit(tensions: [F64; 4]) -> Bool {
  tensions.all(tension => tension <= F64(tension_limit))
}

// Returns the turns, changed so that each winch stops hauling as its line nears `most`, and pays
// out while it bears more. Plans go by the chart, so a dragged anchor can have them ask for a haul
// that only adds tension.
pub fn eased(turns: [Turn; 4], readings: Readings, most: [F64; 4]) -> [Turn; 4] {
  claim every i in 0..4 { result[i] >= turns[i] }

  for_each_line<Turn>(line => {
    i = Int(line)
    shortest = site.to_mm(hull.unstretched_length(readings.stretched_length(line), most[i]))
    max(turns[i], min(shortest - readings.winches[i].paid_out_mm, max_turn_per_step))
  })
}
