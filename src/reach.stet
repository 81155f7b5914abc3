// Has the station give way to lines that are too short for it.
import ./anchor_watch
import ./hull { Rigging }
import ./mooring { Readings }
import ./site { Line, Vector, charted_anchors, for_each_line }
import ./strain { short_line_margin }
import ./winch { max_turn_per_step, reserve_mm }

// Slack hides how far an anchor has dragged, so its line may reach farther than it seems to. The
// hull feels its way by this many meters at a time.
const feeler = 0.003

// Where the hull can be kept, when some line may be too short for the station.
pub type Reach {
  readings: Readings,
  station: Vector,
  usual: [F64; 4],
  tethers: Rigging,

  // This is as near to the station as the lines reach at their usual tensions. If they can't all
  // reach one place, it's where the short ones bear least.
  pub readonly place: Vector,
}

// The `usual` tensions are what tending would ask if the station were where the hull is.
pub fn Reach.new(readings: Readings, station: Vector, usual: [F64; 4]) -> Reach {
  tethers = tethers_at(readings, usual)
  place = tethers.nearest_to(station, readings.river.level)
  Reach { readings, station, usual, tethers, place }
}

// Whether this line is too short, and has either run out or let the hull get as far as it will.
pub fn Reach.blocks(self, line: Line, has_arrived: Bool) -> Bool {
  level = @readings.river.level
  is_short = [@station, @place].any(position => @tethers.tension(line, position, level) > 0.0)
  has_run_out = @readings.winches[Int(line)].limit_on(max_turn_per_step) is not none
  is_short and (has_run_out or has_arrived)
}

// A line that has run out can't ease itself. So whatever extra load it bears, the others give up,
// down to about their usual tensions. That matters when a spared line keeps the hull out of place.
pub fn Reach.bearable_tensions(self) -> [F64; 4] {
  allowed = for_each_line(line => @usual[Int(line)] + short_line_margin)
  var excess = -F64.infinity()
  for i, line in Line.all {
    excess = max(excess, least_tension(@readings, line) - allowed[i])
  }

  for_each_line(line => max(allowed[Int(line)], F64(@readings.tensions[Int(line)]) - excess))
}

// Whether every line, if it were all paid out, would be slack both here and at the station.
pub fn has_line_to_spare(readings: Readings, station: Vector) -> Bool {
  tethers = tethers_at(readings, [0.0; 4])
  Line.all.all(line => {
    least_tension(readings, line) == 0.0
      and tethers.tension(line, station, readings.river.level) == 0.0
  })
}

// How far from its charted anchor each line reaches, when it's all paid out and bears this tension.
fn tethers_at(readings: Readings, tensions: [F64; 4]) -> Rigging {
  lengths = for_each_line(line => {
    i = Int(line)
    slip = anchor_watch.slip(readings, line)
    hidden_slip = if slip > 0.0 and readings.tensions[i] == 0 { feeler } else { 0.0 }
    hull.stretched_length(usable_length(readings, line), tensions[i]) + slip + hidden_slip
  })

  Rigging { anchors: charted_anchors, lengths }
}

fn usable_length(readings: Readings, line: Line) -> F64 {
  site.to_meters(readings.winches[Int(line)].length_mm - reserve_mm)
}

// What the line would bear if it were all paid out, and the hull stayed where it is.
fn least_tension(readings: Readings, line: Line) -> F64 {
  hull.tension_across(readings.stretched_length(line), usable_length(readings, line))
}
