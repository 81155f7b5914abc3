// The whole simulation: the mooring, the orders that its winches follow, and the gangway's
// interlock.
import ./anchor_watch
import ./gangway
import ./mooring { Holding, Mooring, hauls_are_within_limit, hauls_overload_no_line, stays_near }
import ./river { Bearing, LevelMm, River, SpeedMmPerSecond, current_of }
import ./site { Line, Vector, for_each_line, to_meters }
import ./tending
import ./winch { Limit, Turn, Winch, line_length_mm, max_turn_per_step }

pub const step_time = 100ms

// The lines reach every such station at every level of the river.
pub type AlongMm = Int where -5_000 <= it <= 5_000
pub type OutMm = Int where -1_000 <= it <= 5_000

pub type LengthMm = Int where 1 <= it <= line_length_mm

pub type Command =
  | move(along: AlongMm, out: OutMm)
  | pay(Line, LengthMm)
  | haul(Line, LengthMm)
  | stop
  | hold
  | gangway_in_use
  | gangway_clear
  | level(LevelMm)
  | current(SpeedMmPerSecond, Bearing)
  | holding(Line, Holding)
  | reset

pub type Refusal = gangway_in_use | limit(Limit)

// A station is an offset from the berth, so it follows the gangway as the river rises.
pub type Orders = automatic(station: Vector) | manual(remaining: [Turn; 4])

pub type School {
  pub readonly mooring: Mooring,
  pub readonly elapsed: Duration = 0s,
  pub readonly orders: Orders = :automatic(Vector.zero()),

  // While the gangway is in use, this is the station to keep, and the orders wait.
  pub readonly boarding_station: Vector? = none,
  pub readonly stopped_by: [Limit?; 4] = [none; 4],

  // An alarm stays on, since a line that goes slack hides how far its anchor has moved.
  pub readonly is_slipping: [Bool; 4] = [false; 4],
  river_goal: River = River {},
}

pub fn School.new() -> School {
  water = River {}
  berth = gangway.berth(water.level)
  lengths = tending.lengths_for(berth, water)
  School { mooring: Mooring(water, berth, for_each_line(line => Winch(lengths[Int(line)]))) }
}

pub fn School.berth(self) -> Vector { gangway.berth(@mooring.river.level) }

pub fn School.offset(self) -> Vector { @mooring.position - @berth() }

pub fn School.is_gangway_in_use(self) -> Bool { @boarding_station is not none }

// Takes a command, or else says why not. The winches act on it in the steps that follow.
pub fn School.obey(edit self, command: Command) -> Refusal? {
  claim (result is some(:gangway_in_use))
    == ((old self).is_gangway_in_use()
      and command is :move(_, _) | :pay(_, _) | :haul(_, _) | :reset)
  claim if result is not none { identical(self, old self) }
  claim if command is :gangway_in_use and not (old self).is_gangway_in_use() {
    identical(@boarding_station, some((old self).offset()))
  }

  // Until the gangway is clear, no command shifts the hull, or gives it somewhere new to go.
  claim if (old self).is_gangway_in_use() and command is not :gangway_clear {
    identical(@mooring.position, old @mooring.position)
      and @mooring.winches == old @mooring.winches
      and (identical(@boarding_station, old @boarding_station)
        or identical(@boarding_station, some(@offset())))
  }

  if @is_gangway_in_use() and command.repositions() { return :gangway_in_use }
  match command {
    :move(along, out) => @orders = :automatic(Vector { x: to_meters(along), y: to_meters(out) })
    :pay(line, length) => return @order_turn(line, length)
    :haul(line, length) => return @order_turn(line, -length)
    :stop => @orders = :manual([0; 4])
    :hold => {
      @orders = :automatic(@offset())
      if @is_gangway_in_use() { @boarding_station = @offset() }
    }
    :gangway_in_use => if not @is_gangway_in_use() { @boarding_station = @offset() }
    :gangway_clear => @boarding_station = none
    :level(level) => @river_goal.level = to_meters(level)
    :current(speed, bearing) => @river_goal.current = current_of(speed, bearing)
    :holding(line, holding) => @mooring.set_holding(line, holding)
    :reset => self = School()
  }

  none
}

fn Command.repositions(self) -> Bool {
  match self {
    :move(_, _) | :pay(_, _) | :haul(_, _) | :reset => true
    :stop | :hold | :gangway_in_use | :gangway_clear => false
    :level(_) | :current(_, _) | :holding(_, _) => false
  }
}

fn School.order_turn(edit self, line: Line, turn: Turn) -> Refusal? {
  if @mooring.winches[Int(line)].limit_on(turn) is some(limit) { return :limit(limit) }
  var turns: [Turn; 4] = if @orders is :manual(remaining) { remaining } else { [0; 4] }
  turns[Int(line)] = turn
  @orders = :manual(turns)
  none
}

// Moves the simulation on by `step_time`.
pub fn School.step(edit self) {
  claim hauls_are_within_limit(old @mooring.winches, @mooring)
  claim hauls_overload_no_line((old @mooring).drifted(old @river_goal), @mooring)
  claim identical(@boarding_station, old @boarding_station)
  claim if @boarding_station is some(station) {
    stays_near((old @mooring).drifted(old @river_goal), @mooring, @berth() + station)
  }

  claim if @is_gangway_in_use() and old @orders is :manual(_) {
    @mooring.winches == old @mooring.winches
  }

  @mooring = @mooring.drifted(@river_goal)
  match @orders {
    :automatic(station) => @tend(@boarding_station else station)
    :manual(remaining) => if not @is_gangway_in_use() { @turn_by_hand(remaining) }
  }

  for line in anchor_watch.slipping_anchors(@mooring.readings()) { @is_slipping[Int(line)] = true }

  @elapsed += step_time
}

fn School.tend(edit self, station: Vector) {
  proved require if @boarding_station is some(kept) { identical(station, kept) }

  goal = @berth() + station
  turns = tending.next_turns(@mooring.readings(), goal)

  // The plan can't see the slack in a line whose anchor has dragged, and so may let the hull sag.
  @stopped_by = if @is_gangway_in_use() {
    @mooring.turn_winches_near(turns, goal)
  } else {
    @mooring.turn_winches(turns)
  }
}

// A winch that meets a limit drops the rest of its order.
fn School.turn_by_hand(edit self, remaining: [Turn; 4]) {
  turns =
    for_each_line<Turn>(line => remaining[Int(line)].clamp(-max_turn_per_step, max_turn_per_step))
  limits = @mooring.turn_winches(turns)
  var left = remaining
  for i, turn in turns {
    if turn == 0 { continue }
    @stopped_by[i] = limits[i]
    left[i] = if limits[i] is none { remaining[i] - turn } else { 0 }
  }

  @orders = :manual(left)
}

pub fn School.advance(edit self, time: Duration) {
  for _ in 0..time.ms() / step_time.ms() { @step() }
}
