// Detects a dragging anchor from the instruments and the chart alone.
import ./hull { Rigging }
import ./mooring { Readings }
import ./site { Line, Vector, charted_anchors }

// In meters. A small slip counts only if the hull is out of place too. A large one always does,
// since anchors that drag against each other can leave the hull where it's expected.
const position_tolerance = 0.02
const small_slip = 0.05
const large_slip = 0.2

// Where the hull would rest, on these lengths of line, if every anchor were where it was laid.
pub fn expected_position(readings: Readings) -> Vector {
  charted = Rigging {
    anchors: charted_anchors,
    lengths: mooring.lengths_paid_out(readings.winches),
  }

  charted.settle(readings.position, readings.river)
}

// How far the line, stretched by its measured tension, falls short of where its anchor was laid.
// The anchor has moved at least that far.
pub fn slip(readings: Readings, line: Line) -> F64 { max(readings.shortfall(line), 0.0) }

pub fn slipping_anchors(readings: Readings) -> List<Line> {
  position_error = (readings.position - expected_position(readings)).length()
  threshold = if position_error > position_tolerance { small_slip } else { large_slip }
  Line.all.filter(line => slip(readings, line) > threshold)
}
