// The school's one boat, which goes out to a slipping anchor and lays it again.
import ./site { Line }

const steps_to_reach_anchor = 600

// A boat that's out for this line's anchor.
pub type Boat { pub readonly line: Line, steps_to_go: Size }

pub fn Boat.new(line: Line) -> Boat { Boat { line, steps_to_go: steps_to_reach_anchor } }

// The line whose anchor it has hold of, once it has got there.
pub fn Boat.held_line(self) -> Line? {
  if @steps_to_go == 0 { @line } else { none }
}

// Returns the boat one step nearer to its anchor, unless it's there.
pub fn Boat.rowed(self) -> Boat { Boat { ..self, steps_to_go: max(@steps_to_go - 1, 0) } }
