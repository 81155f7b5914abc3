// The site's measurements. Positions are in meters from the gangway's hinge: x is downstream, y is
// out from the bank, and z is the height above low water.
import vectors { Vec2, Vec3 }

// A position, a velocity or a force, as seen from above.
pub type Vector = Vec2<F64>

pub const half_beam = 3.0
pub const deck_above_water = 0.5

// A line runs from a fairlead at one corner of the hull to an anchor on the bank or the riverbed.
// Fairleads are measured from the hull's center.
pub table Line | fairlead_x: F64 | fairlead_y: F64 | anchor_x: F64 | anchor_y: F64 | anchor_z: F64 {
  bow_bank     | -6.0            | -3.0            | -22.0         | -6.0          | 4.0
  bow_river    | -6.0            | 3.0             | -26.0         | 35.0          | -2.0
  stern_bank   | 6.0             | -3.0            | 22.0          | -6.0          | 4.0
  stern_river  | 6.0             | 3.0             | 26.0          | 35.0          | -2.0
}

// The line at the far corner, which pulls almost straight against this one.
pub fn Line.opposite(self) -> Line {
  match self {
    :bow_bank => :stern_river
    :bow_river => :stern_bank
    :stern_bank => :bow_river
    :stern_river => :bow_bank
  }
}

// Where the anchor was laid.
pub fn Line.charted_anchor(self) -> Vector { Vector { x: @anchor_x, y: @anchor_y } }

pub const charted_anchors = for_each_line(line => line.charted_anchor())

// The way from the line's fairlead to its anchor, for a hull at `position` on water at `level`.
pub fn Line.span(self, anchor: Vector, position: Vector, level: F64) -> Vec3<F64> {
  fairlead = position + Vector { x: @fairlead_x, y: @fairlead_y }
  Vec3.of(anchor - fairlead, @anchor_z - (level + deck_above_water))
}

// How far the line's fairlead is from where its anchor was laid.
pub fn Line.charted_distance(self, position: Vector, level: F64) -> F64 {
  @span(@charted_anchor(), position, level).length()
}

// Makes a value for each line, which is then found at `Int(line)`.
pub fn for_each_line<T: Plain>(f: fn(Line) -> T) -> [T; 4] {
  [f(:bow_bank), f(:bow_river), f(:stern_bank), f(:stern_river)]
}

pub fn to_meters(mm: Int) -> F64 { F64(mm) / 1000.0 }

pub fn to_mm(meters: F64) -> Int { nearest_int(meters * 1000.0) }

pub fn nearest_int(value: F64) -> Int {
  value.round().to_int() else panic("the site's lengths and forces are finite")
}

// Returns `goal`, or if that's too far, the point at `max_distance` on the way there.
pub fn move_toward(start: Vector, goal: Vector, max_distance: F64) -> Vector {
  distance = (goal - start).length()
  if distance <= max_distance { goal } else { start.mix(goal, max_distance / distance) }
}
