// Has the station give way to lines that are too short for it.
import ./anchor_watch
import ./hull { Rigging }
import ./mooring { Readings }
import ./sharing
import ./site { Line, Vector, for_each_line }
import ./sparing { Plan }
import ./strain
import ./tending
import ./winch { max_turn_per_step, reserve_mm }

// The most, in newtons, that the other winches add to the usual load on a line that has run out.
const max_extra_load = 300.0

// Slack hides how far an anchor has dragged, so its line may reach farther than it seems to. The
// hull feels its way by this many meters at a time.
const feeler = 0.003

// Returns this step's turns, which bring the hull as near to `station` as the lines reach at their
// usual tensions. If they can't all reach one place, it goes where the short ones bear least.
pub fn plan(readings: Readings, station: Vector, is_spared: [Bool; 4], held: Line?) -> Plan {
  claim every i in 0..4 {
    if is_spared[i] { result.turns[i] >= 0 }
  }

  if has_line_to_spare(readings, station) {
    return sparing.plan(readings, station, is_spared, held)
  }

  level = readings.river.level
  usual = usual_tensions(readings, is_spared)
  tethers = tethers_at(readings, usual)
  place = tethers.nearest_to(station, level)
  var plan = sparing.plan(readings, place, is_spared, held)
  has_arrived = sparing.has_stalled(readings, plan.turns)
  for i, line in Line.all {
    is_short = [station, place].any(position => tethers.tension(line, position, level) > 0.0)
    has_run_out = readings.winches[i].limit_on(max_turn_per_step) is not none
    if is_short and (has_run_out or has_arrived) { plan.held_by[i] = :reserved_turns }
  }

  plan.turns = strain.eased(plan.turns, readings, bearable_tensions(readings, usual))
  plan
}

// Whether every line, if it were all paid out, would be slack both here and at the station.
fn has_line_to_spare(readings: Readings, station: Vector) -> Bool {
  tethers = tethers_at(readings, [0.0; 4])
  Line.all.all(line => {
    least_tension(readings, line) == 0.0
      and tethers.tension(line, station, readings.river.level) == 0.0
  })
}

// What tending would ask of each line if the station were where the hull is.
fn usual_tensions(readings: Readings, is_spared: [Bool; 4]) -> [F64; 4] {
  if is_spared == [false; 4] {
    return tending.workable_tensions(readings.position, readings.river)
  }

  sharing.tensions_for(readings.position, readings.river, is_spared)
}

// How far from its charted anchor each line reaches, when it's all paid out and bears this tension.
fn tethers_at(readings: Readings, tensions: [F64; 4]) -> Rigging {
  lengths = for_each_line(line => {
    i = Int(line)
    slip = anchor_watch.slip(readings, line)
    hidden_slip = if slip > 0.0 and readings.tensions[i] == 0 { feeler } else { 0.0 }
    hull.stretched_length(usable_length(readings, line), tensions[i]) + slip + hidden_slip
  })

  Rigging { anchors: for_each_line(line => line.charted_anchor()), lengths }
}

fn usable_length(readings: Readings, line: Line) -> F64 {
  site.to_meters(readings.winches[Int(line)].length_mm - reserve_mm)
}

// What the line would bear if it were all paid out, and the hull stayed where it is.
fn least_tension(readings: Readings, line: Line) -> F64 {
  hull.tension_across(readings.stretched_length(line), usable_length(readings, line))
}

// A line that has run out can't ease itself. So whatever extra load it bears, the others give up,
// down to about their usual tensions. That matters when a spared line keeps the hull out of place.
fn bearable_tensions(readings: Readings, usual: [F64; 4]) -> [F64; 4] {
  allowed = for_each_line(line => usual[Int(line)] + max_extra_load)
  var excess = -F64.infinity()
  for i, line in Line.all {
    excess = max(excess, least_tension(readings, line) - allowed[i])
  }

  for_each_line(line => max(allowed[Int(line)], F64(readings.tensions[Int(line)]) - excess))
}
