// The way into automatic tending. It chooses the planner for each step, and then adjusts that
// planner's turns. They're only proposals, and the mooring decides whether they're safe.
import ./mooring { Readings }
import ./reach { Reach }
import ./river { River }
import ./sharing
import ./site { Line, Vector }
import ./sparing { Sparing }
import ./strain
import ./tending { in_step }
import ./winch { Limit, Turn, max_turn_per_step }

// The winches aim only this many meters ahead, which keeps the lines taut all through a long move.
const lookahead = 0.25

// A winch is blocked by `slipping` if the station can't be kept without hauling its spared line,
// and by `reserved_turns` if the station has given way to it.
pub data Plan { turns: [Turn; 4], blocked_by: [Limit?; 4] = [none; 4] }

type Planner = sparing(is_spared: [Bool; 4]) | taking_up_slack | ordinary

// Returns this step's turns, which bring the hull as near to `station` as they can. The boat has
// hold of `held_line`'s anchor.
pub fn plan(
  readings: Readings,
  station: Vector,
  is_spared: [Bool; 4],
  held_line: Line?,
  can_give_way: Bool,
) -> Plan {
  claim every i in 0..4 {
    if is_spared[i] { result.turns[i] >= 0 }
  }

  planner = choose_planner(readings, is_spared)

  // First, the station gives way to any line that's too short for it.
  short_reach: Reach? = if can_give_way and not reach.has_line_to_spare(readings, station) {
    Reach(readings, station, usual: planner.tensions_at(readings.position, readings.river))
  } else {
    none
  }

  goal = short_reach?.place else station

  // Then the planner proposes its turns.
  var plan = match planner {
    :ordinary => Plan { turns: in_step(planner.changes_toward(readings, goal)) }
    :taking_up_slack => Plan { turns: tending.take_ups(readings) }
    :sparing(_) => {
      spared = Sparing(readings, goal, is_spared, planner.tensions_at(goal, readings.river))
      turns = in_step(spared.allowed_changes(planner.changes_toward(readings, goal), held_line))
      Plan {
        turns: if has_stalled(readings, turns) { spared.with_give(turns) } else { turns },
        blocked_by: spared.blocked_by(turns),
      }
    }
  }

  // Whatever it asked for, a line that bears too much is eased.
  plan.turns = strain.eased(plan.turns, readings, [planner.ceiling(readings.river); 4])

  // Last, the other lines are eased further, to relieve any that has run out.
  if short_reach is some(short) {
    has_arrived = has_stalled(readings, plan.turns)
    for i, line in Line.all {
      if short.blocks(line, has_arrived) { plan.blocked_by[i] = :reserved_turns }
    }

    plan.turns = strain.eased(plan.turns, readings, short.bearable_tensions())
  }

  plan
}

// Slack is taken up before any move, unless a line is spared, which may have to stay slack.
fn choose_planner(readings: Readings, is_spared: [Bool; 4]) -> Planner {
  if is_spared != [false; 4] { return :sparing(is_spared) }
  if Line.all.any(line => tending.has_slack(readings, line)) { :taking_up_slack } else { :ordinary }
}

// What it asks of each line to hold the hull at `position`.
fn Planner.tensions_at(self, position: Vector, river: River) -> [F64; 4] {
  match self {
    :sparing(is_spared) => sharing.tensions_for(position, river, is_spared)
    :ordinary | :taking_up_slack => tending.workable_tensions(position, river)
  }
}

// The millimeters that each winch would pay out to hold the hull a little nearer to `goal`.
fn Planner.changes_toward(self, readings: Readings, goal: Vector) -> [Int; 4] {
  aim = site.move_toward(readings.position, goal, lookahead)
  tending.changes_for(readings, aim, @tensions_at(aim, readings.river))
}

// The most that it lets a line bear.
fn Planner.ceiling(self, river: River) -> F64 {
  match self {
    :ordinary | :sparing(_) => strain.ceiling(river.current)
    :taking_up_slack => strain.slack_ceiling(river.current)
  }
}

// Whether every winch has slowed down, or else run out of line.
fn has_stalled(readings: Readings, turns: [Turn; 4]) -> Bool {
  every i, turn in turns {
    turn.abs() < max_turn_per_step or readings.winches[i].limit_on(turn) is not none
  }
}
