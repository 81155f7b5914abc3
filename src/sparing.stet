// How the winches' turns are restricted while some lines are spared, since their anchors are
// slipping.
import ./mooring { Readings }
import ./site { Line, Vector, for_each_line }
import ./strain { max_strain }
import ./tending
import ./winch { Limit, Turn, max_turn_per_step }

// The station counts as kept while the hull is within this many meters of it.
const station_tolerance = 0.02

// Off the station, a spared line and its opposite can be drawn tight against each other. The spared
// one then gives way, but only so far, since they may be all that keeps the hull from drifting off.
const max_idle_pull = 100  // newtons
const give_per_step_mm = 2
const max_give_mm = 500

// The lines as they are now, beside what the station would ask of them.
pub type Sparing {
  readings: Readings,
  is_spared: [Bool; 4],
  is_off_station: Bool,
  station_tensions: [F64; 4],
  station_changes: [Int; 4],  // the millimeters that each winch would pay out to be there
}

pub fn Sparing.new(
  readings: Readings,
  station: Vector,
  is_spared: [Bool; 4],
  station_tensions: [F64; 4],
) -> Sparing {
  Sparing {
    readings,
    is_spared,
    is_off_station: (readings.position - station).length() > station_tolerance,
    station_tensions,
    station_changes: tending.changes_for(readings, station, station_tensions),
  }
}

// Returns as much of each change as its winch may make. The boat has hold of `held_line`'s anchor.
pub fn Sparing.allowed_changes(self, wanted: [Int; 4], held_line: Line?) -> [Int; 4] {
  for_each_line(line => {
    i = Int(line)

    // The boat would tighten its line if that couldn't be paid out.
    if line == held_line and wanted[i] > 0 { return wanted[i] }
    allowed_change(wanted[i], @station_changes[i], @readings.tensions[i], @is_spared[i])
  })
}

// How much of the change that it `wants` a winch may make, given the change that the station
// `needs`. What it wants is measured from the hull, so unchecked it would follow a hull that
// drifts.
fn allowed_change(wants: Int, needs: Int, tension: Int, is_spared: Bool) -> Int {
  if wants > 0 {
    // Slack hides an anchor's slip, and what a spared line pays out it can't take back.
    return if is_spared and tension == 0 { 0 } else { min(wants, max(needs, 0)) }
  }

  if is_spared { return 0 }
  if F64(tension) < max_strain { wants } else { max(wants, min(needs, 0)) }
}

// Returns the turns, with a little paid out on each spared line that its opposite has drawn tight.
pub fn Sparing.with_give(self, turns: [Turn; 4]) -> [Turn; 4] {
  for_each_line<Turn>(line => {
    turn = turns[Int(line)]
    if @should_give(line) { max(turn, give_per_step_mm) } else { turn }
  })
}

fn Sparing.should_give(self, line: Line) -> Bool {
  pull = min(@readings.tensions[Int(line)], @readings.tensions[Int(line.opposite())])
  @is_spared[Int(line)]
    and @is_off_station
    and @excess_mm(line) < max_give_mm
    and pull > max_idle_pull
}

// Says which winches would have to haul a spared line to keep the station.
pub fn Sparing.blocked_by(self, turns: [Turn; 4]) -> [Limit?; 4] {
  is_under_way = turns.any(turn => turn.abs() == max_turn_per_step)
  for_each_line<Limit?>(line => {
    if not (@is_spared[Int(line)] and @is_off_station) { return none }

    // A line that would bear nothing at the station is still needed to tow the hull there, if
    // nothing else will. That shows once the other winches have slowed down.
    is_needed = @station_tensions[Int(line)] >= 1.0 or not is_under_way
    if @excess_mm(line) > max_turn_per_step and is_needed { :slipping } else { none }
  })
}

// How much too long the line is for the station.
fn Sparing.excess_mm(self, line: Line) -> Int { -@station_changes[Int(line)] }
