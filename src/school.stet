// The whole simulation: the mooring, the orders that its winches follow, the boat, and the
// gangway's interlock.
import ./anchor_watch
import ./boat { Boat }
import ./gangway
import ./mooring {
  Holding, Mooring, has_same_anchor, has_same_lengths, has_same_river_and_anchors,
  has_same_tensions, hauls_are_within_limit, hauls_overload_no_line, leeway, overloads_no_line,
  stays_near,
}
import ./planner { Plan }
import ./river { Bearing, LevelMm, River, SpeedMmPerSecond, current_of }
import ./site { Line, Vector, for_each_line, to_meters }
import ./tending
import ./winch { FullLengthMm, Limit, Turn, Winch, max_turn_per_order, max_turn_per_step }

pub const step_time = 100ms

// Lines of 40 m reach every such station at every level of the river.
pub type AlongMm = Int where -5_000 <= it <= 5_000
pub type OutMm = Int where -1_000 <= it <= 5_000

// How far one `pay` or `haul` turns a winch.
pub type HandTurnMm = Int where 1 <= it <= max_turn_per_order

pub type Command =
  | move(along: AlongMm, out: OutMm)
  | pay(Line, HandTurnMm)
  | haul(Line, HandTurnMm)
  | stop
  | hold
  | relay(Line)
  | gangway_in_use
  | gangway_clear
  | level(LevelMm)
  | current(SpeedMmPerSecond, Bearing)
  | holding(Line, Holding)
  | length(Line, FullLengthMm)
  | reset

pub type Refusal = gangway_in_use | limit(Limit) | not_slipping | boat_busy

// A station is an offset from the berth, so it follows the gangway as the river rises.
pub type Orders = automatic(station: Vector) | manual(remaining: [Turn; 4])

pub type School {
  pub readonly mooring: Mooring,
  pub readonly elapsed: Duration = 0s,
  pub readonly orders: Orders = :automatic(Vector.zero()),

  // While the gangway is in use, this is the station to keep, and the orders wait.
  pub readonly boarding_station: Vector? = none,
  pub readonly stopped_by: [Limit?; 4] = [none; 4],

  // An alarm stays on until the anchor is laid again, since slack hides how far it has moved.
  pub readonly is_slipping: [Bool; 4] = [false; 4],
  pub readonly boat: Boat? = none,
  river_goal: River = River {},
}

pub fn School.new() -> School {
  claim every winch in result.mooring.winches { winch.length_mm == 40_000 }

  water = River {}
  berth = gangway.berth(water.level)
  lengths = tending.lengths_for(berth, water)
  School { mooring: Mooring(water, berth, for_each_line(line => Winch(lengths[Int(line)]))) }
}

pub fn School.berth(self) -> Vector { gangway.berth(@mooring.river.level) }

pub fn School.offset(self) -> Vector { @mooring.position - @berth() }

pub fn School.is_gangway_in_use(self) -> Bool { @boarding_station is not none }

// The line whose anchor the boat has hold of.
fn School.held_line(self) -> Line? { (try @boat).held_line() }

fn School.is_spared(self, line: Line) -> Bool { @is_slipping[Int(line)] and @held_line() != line }

// Takes a command, or else says why not. The winches act on it in the steps that follow.
pub fn School.obey(edit self, command: Command) -> Refusal? {
  claim (result is some(:gangway_in_use))
    == ((old self).is_gangway_in_use()
      and command is :move(_, _) | :pay(_, _) | :haul(_, _) | :relay(_) | :reset)
  claim if result is not some(:gangway_in_use) {
    (result is none) == match command {
      :pay(line, turn) => @mooring.winches[Int(line)].on_drum_mm - turn >= 4_000
      :haul(line, turn) => @mooring.winches[Int(line)].paid_out_mm - turn >= 1_000
      :relay(line) => (old self).can_relay(line)
      :length(line, length) => length - @mooring.winches[Int(line)].paid_out_mm >= 4_000
      else => true
    }
  }

  claim if result is not none { identical(self, old self) }
  claim if command is :gangway_in_use and not (old self).is_gangway_in_use() {
    identical(@boarding_station, some((old self).offset()))
  }

  // The winches may stray 5 cm from the station. If it followed them, they could stray forever.
  claim if (old @boarding_station) is some(station) and command is not :gangway_clear {
    if (station - (old self).offset()).length() <= 0.05 {
      identical(@boarding_station, some(station))
    }
  }

  claim if command is :length(line, length) and result is none {
    @mooring.winches[Int(line)].length_mm == length
  }

  claim is_safe_command(old self, command, self)

  if @is_gangway_in_use() and command.repositions() { return :gangway_in_use }
  match command {
    :move(along, out) => @orders = :automatic(Vector { x: to_meters(along), y: to_meters(out) })
    :pay(line, turn) => return @order_turn(line, turn)
    :haul(line, turn) => return @order_turn(line, -turn)
    :stop => @take_over([0; 4])
    :hold => {
      @orders = :automatic(@offset())

      // The station follows only what's beyond the leeway, which can't be the winches' doing.
      if @boarding_station is some(station) {
        @boarding_station = site.move_toward(@offset(), station, leeway)
      }
    }
    :relay(line) => return @send_boat(line)
    :gangway_in_use => if not @is_gangway_in_use() { @boarding_station = @offset() }
    :gangway_clear => @boarding_station = none
    :level(level) => @river_goal.level = to_meters(level)
    :current(speed, bearing) => @river_goal.current = current_of(speed, bearing)
    :holding(line, holding) => @mooring.set_holding(line, holding)
    :length(line, length) => if @mooring.set_length(line, length) is some(limit) {
      return :limit(limit)
    }
    :reset => self = School()
  }

  none
}

pub spec fn School.can_relay(self, line: Line) -> Bool {
  @is_slipping[Int(line)] and if @boat is some(boat) { boat.line == line }
}

// No command but a reset shifts the hull, turns a winch, moves an anchor or clears an alarm by
// itself. Until the gangway is clear, a reset does nothing, and only `hold` moves the station, to 5
// cm short of the hull.
pub spec fn is_safe_command(before: School, command: Command, after: School) -> Bool {
  is_unmoved = identical(after.mooring.position, before.mooring.position)
    and keeps_winches(before, command, after)
    and after.is_slipping == before.is_slipping
    and every line: Line { has_same_anchor(before.mooring, after.mooring, line) }
  if not before.is_gangway_in_use() {
    return if command is :reset { identical(after, School()) } else { is_unmoved }
  }

  match command {
    :move(_, _) | :pay(_, _) | :haul(_, _) | :relay(_) | :reset => identical(after, before)
    :gangway_clear => is_unmoved
    :hold => is_unmoved
      and before.boarding_station is some(station)
      and identical(after.boarding_station, some(site.move_toward(after.offset(), station, 0.05)))
    else => is_unmoved and identical(after.boarding_station, before.boarding_station)
  }
}

// Only `length` touches a winch at once. It changes that line's length, and so what's on its drum,
// but no tension, order or alarm, and not the boat.
spec fn keeps_winches(before: School, command: Command, after: School) -> Bool {
  (was, now) = (before.mooring.winches, after.mooring.winches)
  :length(named, asked) = command else return now == was
  identical(after, School { ..before, mooring: after.mooring })
    and has_same_river_and_anchors(before.mooring, after.mooring)
    and has_same_tensions(before.mooring, after.mooring)
    and every i in 0..4 {
      now[i] == was[i]
        or (i == Int(named)
          and now[i].length_mm == asked
          and now[i].paid_out_mm == was[i].paid_out_mm)
    }
}

fn Command.repositions(self) -> Bool {
  match self {
    :move(_, _) | :pay(_, _) | :haul(_, _) | :relay(_) | :reset => true
    :stop | :hold | :gangway_in_use | :gangway_clear => false
    :level(_) | :current(_, _) | :holding(_, _) | :length(_, _) => false
  }
}

fn School.order_turn(edit self, line: Line, turn: Turn) -> Refusal? {
  if @mooring.winches[Int(line)].limit_on(turn) is some(limit) { return :limit(limit) }
  var turns: [Turn; 4] = if @orders is :manual(remaining) { copy remaining } else { [0; 4] }
  turns[Int(line)] = turn
  @take_over(turns)
  none
}

// Ends automatic tending. That calls the boat off, since nothing would tend the line that it
// carries.
fn School.take_over(edit self, turns: [Turn; 4]) {
  @orders = :manual(turns)
  @boat = none
}

fn School.send_boat(edit self, line: Line) -> Refusal? {
  if not @is_slipping[Int(line)] { return :not_slipping }
  if @boat is some(boat) {
    return if boat.line == line { none } else { :boat_busy }
  }

  @boat = Boat(line)
  if @orders is :manual(_) { @orders = :automatic(@offset()) }
  none
}

// Moves the simulation on by `step_time`.
pub fn School.step(edit self) {
  claim is_safe_step(old self, self)

  @mooring = @mooring.drifted(@river_goal, @held_line())
  if @held_line() is some(line) and not @is_gangway_in_use() { @mooring = @mooring.carried(line) }
  match @orders {
    :automatic(station) => @tend(@boarding_station else station)
    :manual(remaining) => if not @is_gangway_in_use() { @turn_by_hand(remaining) }
  }

  if not @is_gangway_in_use() { @row_or_let_go() }
  for line in anchor_watch.slipping_anchors(@mooring.readings()) { @is_slipping[Int(line)] = true }

  @elapsed += step_time
}

// Takes the boat a step toward its anchor, or frees it if it has brought that anchor back.
fn School.row_or_let_go(edit self) {
  boat = @boat else return
  if boat.held_line() is some(line) and @mooring.is_as_charted(line) {
    @is_slipping[Int(line)] = false
    @boat = none
  } else {
    @boat = boat.rowed()
  }
}

// The river and the anchors take their course, and then the boat and the winches keep to every
// limit.
spec fn is_safe_step(before: School, after: School) -> Bool {
  drifted = before.mooring.drifted(before.river_goal, before.held_line())
  carried = if before.held_line() is some(line) and not before.is_gangway_in_use() {
    drifted.carried(line)
  } else {
    drifted
  }

  identical(after.river_goal, before.river_goal)
    and overloads_no_line(drifted, carried)
    and has_same_river_and_anchors(carried, after.mooring)
    and has_same_lengths(before.mooring, after.mooring)
    and hauls_are_within_limit(before.mooring.winches, after.mooring)
    and hauls_overload_no_line(carried, after.mooring)
    and keeps_interlock(before, after)
    and hauls_no_spared_line(before, after)
    and clears_only_relaid_anchors(before, after)
    and if before.boarding_station is some(station) {
      stays_near(drifted, after.mooring, after.berth() + station)
        and if before.held_line() is some(line) {
          has_same_anchor(before.mooring, after.mooring, line)
        }
    }
}

spec fn hauls_no_spared_line(before: School, after: School) -> Bool {
  every line: Line {
    i = Int(line)
    if before.orders is :automatic(_) and before.is_slipping[i] and before.held_line() != line {
      after.mooring.winches[i].paid_out_mm >= before.mooring.winches[i].paid_out_mm
    }
  }
}

spec fn clears_only_relaid_anchors(before: School, after: School) -> Bool {
  every line: Line {
    if before.is_slipping[Int(line)] and not after.is_slipping[Int(line)] {
      after.mooring.is_as_charted(line)
    }
  }
}

// Time alone never frees the gangway or changes the station to keep, and orders by hand and the
// boat wait.
spec fn keeps_interlock(before: School, after: School) -> Bool {
  identical(after.boarding_station, before.boarding_station)
    and (if before.is_gangway_in_use() { after.boat == before.boat })
    and if before.is_gangway_in_use() and before.orders is :manual(_) {
      after.mooring.winches == before.mooring.winches and identical(after.orders, before.orders)
    }
}

fn School.tend(edit self, station: Vector) {
  proved require if @boarding_station is some(kept) { identical(station, kept) }

  goal = @berth() + station
  (readings, is_spared) = (@mooring.readings(), for_each_line(line => @is_spared(line)))
  if @is_gangway_in_use() {
    plan = planner.plan(readings, goal, is_spared, @held_line(), can_give_way: false)

    // The plan can't see the slack in a line whose anchor has dragged, and so may let the hull sag.
    limits = @mooring.turn_winches_near(plan.turns, goal)
    @note_stops(plan, limits)
  } else {
    plan = planner.plan(readings, goal, is_spared, @held_line(), can_give_way: true)
    limits = @mooring.turn_winches(plan.turns)
    @note_stops(plan, limits)
  }
}

fn School.note_stops(edit self, plan: Plan, limits: [Limit?; 4]) {
  for i, limit in limits { @stopped_by[i] = plan.blocked_by[i] else limit }
}

// A winch that meets a limit drops the rest of its order.
fn School.turn_by_hand(edit self, remaining: [Turn; 4]) {
  turns =
    for_each_line<Turn>(line => remaining[Int(line)].clamp(-max_turn_per_step, max_turn_per_step))
  limits = @mooring.turn_winches(turns)
  var left = remaining
  for i, turn in turns {
    if turn == 0 { continue }
    @stopped_by[i] = limits[i]
    left[i] = if limits[i] is none { remaining[i] - turn } else { 0 }
  }

  @orders = :manual(left)
}

pub fn School.advance(edit self, time: Duration) {
  claim is_safe_run(old self, self, time.ms() / 100)
  claim keeps_interlock(old self, self)
  claim has_same_lengths(old @mooring, @mooring)

  for done in 0..time.ms() / step_time.ms() {
    invariant is_safe_run(old self, self, done)

    @step()
  }
}

// The river can overload a line after a safe haul, so the limits are claimed of each step in turn.
pub spec fn is_safe_run(before: School, after: School, steps: Int) -> Bool {
  if steps <= 0 { return identical(after, before) }
  any last: School {
    is_safe_run(before, last, steps - 1) and is_safe_step(last, after)
  }
}
