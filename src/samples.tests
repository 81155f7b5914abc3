// The ranges that tests draw from, and the values that they build from what's drawn.
import ./river { Bearing, LevelMm, River, SpeedMmPerSecond, current_of }
import ./site { Vector, to_meters }

// The current's speed, in millimeters a second.
pub type SpeedUpTo1000 = Int where 0 <= it <= 1_000
pub type SpeedUpTo2000 = Int where 0 <= it <= 2_000
pub type SpeedFrom100To2000 = Int where 100 <= it <= 2_000

pub type PaidOutMm = Int where 15_000 <= it <= 56_000
pub type SlackMm = Int where 1_000 <= it <= 7_000
pub type WeakHolding = Int where 0 <= it <= 3_000

// A station or a place, from its millimeters along and out.
pub fn vector_of(mm: (Int, Int)) -> Vector { Vector { x: to_meters(mm.0), y: to_meters(mm.1) } }

pub fn river_of(level: LevelMm, speed: SpeedMmPerSecond, bearing: Bearing) -> River {
  River { level: to_meters(level), current: current_of(speed, bearing) }
}
