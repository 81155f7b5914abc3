// The river's level and current, and how quickly they can change.
import ./site { Vector }

const max_rise_per_step = 0.001   // meters
const max_swing_per_step = 0.005  // meters a second

pub type LevelMm = Int where 0 <= it <= 6_000
pub type SpeedMmPerSecond = Int where 0 <= it <= 3_000

// Degrees from straight downstream. A positive angle sets away from the bank.
pub type Bearing = Int where -180 <= it <= 180

// The level is in meters above low water, and the current is in meters a second.
pub data River { level: F64 = 2.0, current: Vector = Vector { x: 0.5, y: 0.0 } }

pub fn current_of(speed: SpeedMmPerSecond, bearing: Bearing) -> Vector {
  angle = F64(bearing).to_radians()
  Vector { x: angle.cos(), y: angle.sin() }.scale(site.to_meters(speed))
}

// Returns the river one step later, on its way to `goal`.
pub fn River.step_toward(self, goal: River) -> River {
  River {
    level: goal.level.clamp(@level - max_rise_per_step, @level + max_rise_per_step),
    current: site.move_toward(@current, goal.current, max_swing_per_step),
  }
}

test "the river rises and swings gradually, and ends exactly at its goal" {
  goal = River { level: 3.0, current: current_of(2_000, 90) }
  var river = River {}
  for _ in 0..100 { river = river.step_toward(goal) }

  expect site.to_mm(river.level) == 2_100
  expect site.to_mm((river.current - River {}.current).length()) == 500
  for _ in 0..901 { river = river.step_toward(goal) }

  expect river == goal
}
