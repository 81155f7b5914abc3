// The simulated mooring as it really is. Winches turn only through `turn_winches`, which keeps to
// the tension limit whatever it's asked to do.
import ./hull { Rigging }
import ./river { River }
import ./site { Line, Vector, charted_anchors, for_each_line }
import ./winch { FullLengthMm, Limit, Turn, Winch }

pub const tension_limit = 20_000  // newtons

// How far `turn_winches_near` lets the hull stray. With none at all, no line could be adjusted.
pub const leeway = 0.05  // meters

// An anchor that's pulled harder than it can hold drags in proportion to the excess.
const usual_holding = 30_000
const drag_per_newton = 2e-6    // meters a step
const max_drag_per_step = 0.01  // meters

const carry_per_step = 0.005  // meters

// The most level pull, in newtons, that an anchor takes without moving.
pub type Holding = Int where 0 <= it <= 1_000_000

pub type Mooring {
  pub readonly river: River,
  pub readonly position: Vector,
  pub readonly winches: [Winch; 4],
  anchors: [Vector; 4],
  holding: [Holding; 4] = [usual_holding; 4],
}
  // The hull has always settled on these lines in this river, so no tension is ever read too soon.
  claim any start: Vector {
    identical(@position, rigging_of(@anchors, @winches).settle(start, @river))
  }

// What the school's instruments show. They can't see where the anchors really are.
pub data Readings { river: River, position: Vector, winches: [Winch; 4], tensions: [Int; 4] }

// The meters of line between the fairlead and the anchor, counting stretch and any slack.
pub fn Readings.stretched_length(self, line: Line) -> F64 {
  length = site.to_meters(@winches[Int(line)].paid_out_mm)
  hull.stretched_length(length, F64(@tensions[Int(line)]))
}

// The meters by which that falls short of where the anchor was laid. It's negative if it's longer.
pub fn Readings.shortfall(self, line: Line) -> F64 {
  line.charted_distance(@position, @river.level) - @stretched_length(line)
}

pub fn Mooring.new(river: River, position: Vector, winches: [Winch; 4]) -> Mooring {
  resting_position = rigging_of(charted_anchors, winches).settle(position, river)
  Mooring { river, position: resting_position, winches, anchors: charted_anchors }
}

pub fn lengths_paid_out(winches: [Winch; 4]) -> [F64; 4] {
  for_each_line(line => site.to_meters(winches[Int(line)].paid_out_mm))
}

fn rigging_of(anchors: [Vector; 4], winches: [Winch; 4]) -> Rigging {
  Rigging { anchors, lengths: lengths_paid_out(winches) }
}

fn Mooring.rigging(self) -> Rigging { rigging_of(@anchors, @winches) }

// Returns the mooring once the hull has settled on these lengths of line.
fn Mooring.with_winches(self, winches: [Winch; 4]) -> Mooring {
  Mooring { ..self, winches, position: rigging_of(@anchors, winches).settle(@position, @river) }
}

// What each winch's load cell reads, in newtons.
pub fn Mooring.tensions(self) -> [Int; 4] {
  rigging = @rigging()
  for_each_line(line => site.nearest_int(rigging.tension(line, @position, @river.level)))
}

pub fn Mooring.readings(self) -> Readings {
  Readings { river: @river, position: @position, winches: @winches, tensions: @tensions() }
}

pub fn Mooring.set_holding(edit self, line: Line, holding: Holding) {
  @holding[Int(line)] = holding
}

// The hull needn't settle again, since it feels only the line that's paid out.
pub fn Mooring.set_length(edit self, line: Line, length_mm: FullLengthMm) -> Limit? {
  claim has_same_tensions(old self, self)

  @winches[Int(line)].set_length(length_mm)
}

// One step of all that happens by itself: the river moves toward `goal`, and anchors drag, except
// for one that's `held`.
pub fn Mooring.drifted(self, goal: River, held: Line? = none) -> Mooring {
  claim result.winches == @winches
  claim if held is some(line) { has_same_anchor(self, result, line) }

  anchors = for_each_line(line => {
    if line == held { @anchors[Int(line)] } else { @anchors[Int(line)] + @anchor_drag(line) }
  })

  river = @river.step_toward(goal)
  position = rigging_of(anchors, @winches).settle(@position, river)
  Mooring { ..self, anchors, river, position }
}

fn Mooring.anchor_drag(self, line: Line) -> Vector {
  pull = @rigging().pull(line, @position, @river.level)
  excess = pull.length() - F64(@holding[Int(line)])
  if excess <= 0.0 { return Vector.zero() }
  pull.scale(-min(excess * drag_per_newton, max_drag_per_step) / pull.length())
}

pub spec fn has_same_anchor(before: Mooring, after: Mooring, line: Line) -> Bool {
  identical(after.anchors[Int(line)], before.anchors[Int(line)])
}

// Whether the anchor is just where it was first laid.
pub fn Mooring.is_as_charted(self, line: Line) -> Bool {
  @anchors[Int(line)] == line.charted_anchor()
}

// Returns the mooring once this anchor has been carried a step back toward where it was first laid.
// That's tried on a copy, and nothing moves unless it proves safe once the hull has settled.
pub fn Mooring.carried(self, line: Line) -> Mooring {
  claim result.winches == @winches
  claim overloads_no_line(self, result)

  var anchors = copy @anchors
  anchors[Int(line)] = site.move_toward(anchors[Int(line)], line.charted_anchor(), carry_per_step)
  position = rigging_of(anchors, @winches).settle(@position, @river)
  trial = Mooring { ..self, anchors, position }
  if adds_no_overload(@tensions(), trial.tensions()) { trial } else { self }
}

// A line that ends over the limit bore at least as much before.
pub spec fn overloads_no_line(before: Mooring, after: Mooring) -> Bool {
  every i in 0..4 { after.tensions()[i] <= max(20_000, before.tensions()[i]) }
}

// Makes each turn that's safe, and returns the limit that stopped each of the others.
pub fn Mooring.turn_winches(edit self, turns: [Turn; 4]) -> [Limit?; 4] {
  claim hauls_are_within_limit(old @winches, self)
  claim hauls_overload_no_line(old self, self)
  claim has_same_river_and_anchors(old self, self)
  claim every i in 0..4 {
    has_turned((old @winches)[i], @winches[i], turns[i], result[i])
  }

  // Paying out comes first, since it could throw more load on a line that was just hauled.
  var limits = @pay_out(turns)
  spec eased = self
  for i, turn in turns {
    invariant every j in 0..4 {
      if j < i or turns[j] >= 0 {
        has_turned((old @winches)[j], @winches[j], turns[j], limits[j])
      } else {
        @winches[j] == (old @winches)[j]
      }
    }

    invariant every j in 0..4 { @tensions()[j] <= max(20_000, eased.tensions()[j]) }
    invariant has_same_river_and_anchors(old self, self)

    if turn < 0 { limits[i] = @haul(i, turn) }
  }

  // Each haul was measured against the one before, and the first against the mooring without any.
  prove identical(eased, without_hauls(old self, @winches))
  limits
}

spec fn has_turned(before: Winch, after: Winch, turn: Int, limit: Limit?) -> Bool {
  after.length_mm == before.length_mm
    and after.paid_out_mm == before.paid_out_mm + if limit is none { turn } else { 0 }
}

pub spec fn has_same_tensions(before: Mooring, after: Mooring) -> Bool {
  if before.tensions() returns tensions { after.tensions() == tensions }
}

pub spec fn has_same_lengths(before: Mooring, after: Mooring) -> Bool {
  every i in 0..4 { after.winches[i].length_mm == before.winches[i].length_mm }
}

pub spec fn has_same_river_and_anchors(before: Mooring, after: Mooring) -> Bool {
  identical(after.river, before.river)
    and identical(after.anchors, before.anchors)
    and after.holding == before.holding
}

// Every line that's shorter than it was bears no more than the limit.
pub spec fn hauls_are_within_limit(before: [Winch; 4], after: Mooring) -> Bool {
  every i in 0..4 {
    if after.winches[i].paid_out_mm < before[i].paid_out_mm { after.tensions()[i] <= 20_000 }
  }
}

// A line that ends over the limit would have borne at least as much if no winch had hauled.
pub spec fn hauls_overload_no_line(before: Mooring, after: Mooring) -> Bool {
  unhauled = without_hauls(before, after.winches)
  every i in 0..4 { after.tensions()[i] <= max(20_000, unhauled.tensions()[i]) }
}

// How the mooring would have ended if only the winches that paid out had turned.
spec fn without_hauls(before: Mooring, after: [Winch; 4]) -> Mooring {
  winches = for_each_line(line => {
    (was, now) = (before.winches[Int(line)], after[Int(line)])
    if now.paid_out_mm > was.paid_out_mm { now } else { was }
  })

  if winches == before.winches { before } else { before.with_winches(winches) }
}

// Makes the turns that pay out, and leaves the hauls.
fn Mooring.pay_out(edit self, turns: [Turn; 4]) -> [Limit?; 4] {
  claim every i in 0..4 {
    has_turned((old @winches)[i], @winches[i], max(turns[i], 0), result[i])
  }

  claim identical(self, without_hauls(old self, @winches))

  var winches = copy @winches, limits: [Limit?; 4] = [none; 4]
  for i, turn in turns {
    if turn > 0 { limits[i] = winches[i].turn(turn) }
  }

  if winches != @winches { self = @with_winches(winches) }
  limits
}

// Tries the haul on a copy, and keeps it only if it proves safe once the hull has settled.
fn Mooring.haul(edit self, index: Int, turn: Turn) -> Limit? {
  require 0 <= index < 4
  claim if result is not none { identical(self, old self) }
  claim if result is none { @tensions()[index] <= 20_000 }
  claim has_same_river_and_anchors(old self, self)

  // A haul never overloads another line, or adds to the load on one that the river has overloaded.
  claim every i in 0..4 { @tensions()[i] <= max(20_000, (old self).tensions()[i]) }

  var winches = copy @winches
  if winches[index].turn(turn) is some(limit) { return limit }
  trial = @with_winches(winches)
  if not is_safe_haul(index, @tensions(), trial.tensions()) { return :tension_limit }
  self = trial
  none
}

fn is_safe_haul(hauled: Int, before: [Int; 4], after: [Int; 4]) -> Bool {
  after[hauled] <= tension_limit and adds_no_overload(before, after)
}

fn adds_no_overload(before: [Int; 4], after: [Int; 4]) -> Bool {
  every i in 0..4 { after[i] <= max(tension_limit, before[i]) }
}

// Makes only those of the turns that don't take the hull away from `goal`.
pub fn Mooring.turn_winches_near(edit self, turns: [Turn; 4], goal: Vector) -> [Limit?; 4] {
  claim hauls_are_within_limit(old @winches, self)
  claim hauls_overload_no_line(old self, self)
  claim has_same_river_and_anchors(old self, self)
  claim has_same_lengths(old self, self)
  claim stays_near(old self, self, goal)
  claim every i in 0..4 {
    if turns[i] >= 0 { @winches[i].paid_out_mm >= (old @winches)[i].paid_out_mm }
  }

  if @try_near(turns, goal) is some(limits) { return limits }

  // Dropping every turn could stall for good, since the next step would ask for the same ones.
  var kept: [Turn; 4] = [0; 4]
  for i, turn in turns {
    var trial = copy self, more = copy kept
    more[i] = turn
    if trial.try_near(more, goal) is not none { kept = more }
  }

  @try_near(kept, goal) else [none; 4]
}

// The hull ends within 5 cm of `goal`, or else no farther off than it began.
pub spec fn stays_near(before: Mooring, after: Mooring, goal: Vector) -> Bool {
  distance = (after.position - goal).length()
  identical(after.position, before.position)
    or distance <= 0.05
    or distance <= (before.position - goal).length()
}

// Tries the turns on a copy. If the hull would stray, it makes none of them and returns none.
fn Mooring.try_near(edit self, turns: [Turn; 4], goal: Vector) -> [Limit?; 4]? {
  var trial = self
  limits = trial.turn_winches(turns)
  distance = (trial.position - goal).length()
  if not (distance <= leeway or distance <= (@position - goal).length()) { return none }
  self = trial
  limits
}
