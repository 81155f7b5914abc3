// Works out the winches' turns while some lines are spared, since their anchors are slipping.
import ./anchor_watch
import ./mooring { Readings }
import ./sharing { max_strain }
import ./site { Line, Vector, for_each_line }
import ./strain
import ./tending { in_step, lengths_under, lookahead }
import ./winch { Limit, Turn, max_turn_per_step }

// The station counts as kept while the hull is within this many meters of it.
const station_tolerance = 0.02

// Off the station, a spared line and its opposite can be drawn tight against each other. The spared
// one then gives way, but only so far, since they may be all that keeps the hull from drifting off.
const max_idle_pull = 100  // newtons
const give_per_step_mm = 2
const max_give_mm = 500

// A winch is held by `slipping` if the station can't be kept without hauling its spared line, and
// by `reserved_turns` if the station has given way to it.
pub data Plan { turns: [Turn; 4], held_by: [Limit?; 4] = [none; 4] }

// Returns this step's turns, which bring the hull as near to `goal` as they can. The boat has hold
// of the `held` line's anchor.
pub fn plan(readings: Readings, goal: Vector, is_spared: [Bool; 4], held: Line?) -> Plan {
  claim every i in 0..4 {
    if is_spared[i] { result.turns[i] >= 0 }
  }

  if is_spared == [false; 4] { return Plan { turns: tending.next_turns(readings, goal) } }

  river = readings.river
  slips = for_each_line(line => anchor_watch.chart_error(readings, line))
  aim = site.move_toward(readings.position, goal, lookahead)
  at_aim = lengths_under(sharing.tensions_for(aim, river, is_spared), aim, river, slips)
  loads_at_goal = sharing.tensions_for(goal, river, is_spared)
  at_goal = lengths_under(loads_at_goal, goal, river, slips)
  turns = in_step(for_each_line(line => {
    i = Int(line)
    paid_out = readings.winches[i].paid_out_mm
    wants = at_aim[i] - paid_out

    // The boat would tighten its line if that couldn't be paid out.
    if line == held and wants > 0 { return wants }
    allowed_change(wants, at_goal[i] - paid_out, readings.tensions[i], is_spared[i])
  }))

  is_under_way = turns.any(turn => turn.abs() == max_turn_per_step)
  is_off_station = (readings.position - goal).length() > station_tolerance
  var plan = Plan { turns }
  for i, line in Line.all {
    if not (is_spared[i] and is_off_station) { continue }
    excess = readings.winches[i].paid_out_mm - at_goal[i]

    // A line that would bear nothing at the station is still needed to tow the hull there, if
    // nothing else will. That shows once the other winches have slowed down.
    is_needed = loads_at_goal[i] >= 1.0 or not is_under_way
    if excess > max_turn_per_step and is_needed { plan.held_by[i] = :slipping }
    if has_stalled(readings, turns) and excess < max_give_mm and is_pulled_against(readings, line) {
      plan.turns[i] = max(turns[i], give_per_step_mm)
    }
  }

  plan.turns = strain.eased(plan.turns, readings, [strain.ceiling(river.current); 4])
  plan
}

// Whether every winch has slowed down, or else run out of line.
pub fn has_stalled(readings: Readings, turns: [Turn; 4]) -> Bool {
  every i, turn in turns {
    turn.abs() < max_turn_per_step or readings.winches[i].limit_on(turn) is not none
  }
}

fn is_pulled_against(readings: Readings, line: Line) -> Bool {
  min(readings.tensions[Int(line)], readings.tensions[Int(line.opposite())]) > max_idle_pull
}

// How much of the change that it `wants` a winch may make, given the change that the station
// `needs`. What it wants is measured from the hull, so unchecked it would follow a hull that
// drifts.
fn allowed_change(wants: Int, needs: Int, tension: Int, is_spared: Bool) -> Int {
  if wants > 0 {
    // Slack hides an anchor's slip, and what a spared line pays out it can't take back.
    return if is_spared and tension == 0 { 0 } else { min(wants, max(needs, 0)) }
  }

  if is_spared { return 0 }
  if F64(tension) < max_strain { wants } else { max(wants, min(needs, 0)) }
}
