// One winch's drum. Line is counted in whole millimeters, so that rounding can't lose any.

const usual_length_mm = 40_000
const reserved_turns = 5
const mm_per_turn = 800
pub const reserve_mm = reserved_turns * mm_per_turn

// The shackle at the line's end can't pass the fairlead.
pub const min_paid_out_mm = 1_000

pub const max_turn_per_step = 10  // millimeters
pub const max_turn_per_order = 40_000

// A whole line, both on the drum and paid out.
pub type FullLengthMm = Int where 10_000 <= it <= 60_000

// The claims spell out their numbers, so that a slip in a constant above breaks a proof.
pub type Winch {
  pub readonly length_mm: FullLengthMm,
  pub readonly on_drum_mm: Int,
  pub readonly paid_out_mm: Int,
}
  claim @on_drum_mm + @paid_out_mm == @length_mm
  claim @on_drum_mm >= 4_000
  claim @paid_out_mm >= 1_000

// A length of line to pay out, or if it's negative, to haul in.
pub type Turn = Int where -max_turn_per_order <= it <= max_turn_per_order

// What can keep a winch from turning.
pub type Limit = reserved_turns | end_of_line | tension_limit | slipping

pub fn Winch.new(paid_out_mm: Int, length_mm: FullLengthMm = usual_length_mm) -> Winch {
  require min_paid_out_mm <= paid_out_mm <= length_mm - reserve_mm

  Winch { length_mm, on_drum_mm: length_mm - paid_out_mm, paid_out_mm }
}

// Returns the end of the drum's travel that this turn would pass, if any.
pub fn Winch.limit_on(self, turn: Turn) -> Limit? {
  if @on_drum_mm - turn < reserve_mm { return :reserved_turns }
  if @paid_out_mm + turn < min_paid_out_mm { return :end_of_line }
  none
}

// Makes the whole turn, or else makes none of it and says why.
pub fn Winch.turn(edit self, turn: Turn) -> Limit? {
  claim (result is none) == (1_000 <= old @paid_out_mm + turn <= @length_mm - 4_000)
  claim @length_mm == old @length_mm
  claim @paid_out_mm == old @paid_out_mm + if result is none { turn } else { 0 }

  if @limit_on(turn) is some(limit) { return limit }
  @on_drum_mm -= turn
  @paid_out_mm += turn
  none
}

// Lengthens or cuts the line at the drum's end, unless that would cut into the reserved turns.
pub fn Winch.set_length(edit self, length_mm: FullLengthMm) -> Limit? {
  if length_mm - @paid_out_mm < reserve_mm { return :reserved_turns }
  self = Winch(@paid_out_mm, length_mm)
  none
}
