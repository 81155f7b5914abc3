// Remembers what each sender has lately asked for, since a datagram can come twice or out of order.
import net
import shared_state { Table, Visitor }
import ./protocol { Change, Outcome }

const memory_time = 60s
const max_senders = 100_000

pub data Attempt { sender: net.Peer, id: Int, change: Change, time: MonotonicTime }

data Latest { attempt: Attempt, outcome: Outcome }

// The id of a command that was carried out, and when.
data Mark { id: Int, time: MonotonicTime }

// A sender's `gangway in_use`s, since a minute last passed without one. The last of them needn't
// have had the highest id.
data Boardings { highest_id: Int, last_time: MonotonicTime }

// Each part has a minute of its own, since a late `stop` or `gangway in_use` is carried out after
// the latest change.
data Record {
  latest: Latest,
  last_stop: Mark? = none,
  last_tending_order: Mark? = none,  // a `move`, `hold`, `relay` or `reset`
  boardings: Boardings? = none,
}

// How a command or an `advance` compares with the latest that's remembered of its sender.
pub type Standing =
  | new
  | repeat(first_outcome: Outcome)
  | out_of_order
  | no_room  // Its sender is unknown, and no more can be remembered.

pub type Senders { records: Table<net.Peer, Record> = Table(), last_sweep: MonotonicTime? = none }

pub fn Senders.new() -> Senders { Senders {} }

pub fn Senders.visit_tables(edit self, edit visitor: Visitor) { @records.visit(edit visitor) }

// Whether this attempt is remembered, or else a later one from its sender that supersedes it.
pub spec fn Senders.remembers(self, attempt: Attempt) -> Bool {
  @records.get(attempt.sender) is some(record)
    and record.latest.attempt.id >= attempt.id
    and record.latest.attempt.time >= attempt.time
}

pub spec fn Attempt.is_within_a_minute(self, now: MonotonicTime) -> Bool {
  @time <= now and now - @time < 60s
}

pub spec fn forgets_nothing_recent(before: Senders, after: Senders, now: MonotonicTime) -> Bool {
  every earlier: Attempt {
    if before.remembers(earlier) and earlier.is_within_a_minute(now) { after.remembers(earlier) }
  }
}

// Whether this attempt's id is above that of its sender's latest change, if that's in the last
// minute.
pub spec fn Senders.is_new(self, attempt: Attempt) -> Bool {
  if @records.get(attempt.sender) is some(record) {
    record.latest.attempt.id < attempt.id or attempt.time - record.latest.attempt.time >= 60s
  }
}

pub spec fn Senders.has_no_room_for(self, sender: net.Peer) -> Bool {
  not @records.has(sender) and @records.size() >= 100_000
}

// Whether the records could have been made by this time, on a clock that never runs backward.
pub spec fn Senders.is_in_order(self, now: MonotonicTime) -> Bool {
  every sender: net.Peer {
    if @records.get(sender) is some(record) { record.is_in_order(now) }
  }
}

// This carries what's claimed of one request on to the next.
pub proof fn stays_in_order(senders: Senders, now: MonotonicTime, later: MonotonicTime) {
  claim if senders.is_in_order(now) and later >= now { senders.is_in_order(later) }
}

spec fn Record.is_in_order(self, now: MonotonicTime) -> Bool {
  @latest.attempt.time <= now
    and (if @last_stop is some(stop) { stop.time <= now })
    and (if @boardings is some(boardings) { boardings.last_time <= now })
    and if @last_tending_order is some(order) {
      order.time <= @latest.attempt.time
        and (order.id <= @latest.attempt.id or now - order.time >= 60s)
    }
}

fn is_recent(time: MonotonicTime, now: MonotonicTime) -> Bool { now - time < memory_time }

// The last tending order is left out, since it's never newer than the latest change.
fn Record.has_anything_recent(self, now: MonotonicTime) -> Bool {
  is_recent(@latest.attempt.time, now)
    or (@last_stop is some(stop) and is_recent(stop.time, now))
    or @boarding_id(now) is not none
}

// The id that a `gangway clear` has to be above, if there's been a `gangway in_use` this minute.
fn Record.boarding_id(self, now: MonotonicTime) -> Int? {
  boardings = try @boardings
  if is_recent(boardings.last_time, now) { boardings.highest_id } else { none }
}

pub fn Senders.classify_change(self, attempt: Attempt) -> Standing {
  latest = @records.get(attempt.sender)?.latest else {
    return if @records.size() < max_senders { :new } else { :no_room }
  }

  if attempt.id > latest.attempt.id or not is_recent(latest.attempt.time, attempt.time) {
    return :new
  }

  is_repeat = attempt.id == latest.attempt.id and attempt.change == latest.attempt.change
  if is_repeat { :repeat(latest.outcome) } else { :out_of_order }
}

// Whether a stop's sender has had it or a later one carried out already, or has taken it back.
pub fn Senders.is_stop_spent(self, stop: Attempt) -> Bool {
  record = @records.get(stop.sender) else return false
  (record.last_stop is some(mark) and is_recent(mark.time, stop.time) and mark.id >= stop.id)
    or (record.last_tending_order is some(mark)
      and is_recent(mark.time, stop.time)
      and mark.id > stop.id)
}

// Whether a `gangway clear` is no newer than a `gangway in_use` that its sender has had obeyed.
pub fn Senders.is_clear_overruled(self, clear: Attempt) -> Bool {
  record = @records.get(clear.sender) else return false
  record.boarding_id(clear.time) is some(id) and id >= clear.id
}

pub fn Senders.remember(edit self, attempt: Attempt, outcome: Outcome) {
  latest = Latest { attempt, outcome }
  @records.get_or_insert(attempt.sender, Record { latest }).latest = latest
}

// A sender has no record only if the server is too busy to keep one.
pub fn Senders.mark_carried_out(edit self, attempt: Attempt) {
  edit record = @records.get_to_edit(attempt.sender) else return
  mark = Mark { id: attempt.id, time: attempt.time }
  match attempt.change {
    :command(:stop) => record.last_stop = mark
    :command(:move(_, _) | :hold | :relay(_) | :reset) => record.last_tending_order = mark
    :command(:gangway_in_use) => {
      highest_id = max(attempt.id, record.boarding_id(attempt.time) else attempt.id)
      record.boardings = Boardings { highest_id, last_time: attempt.time }
    }
    else => {}
  }
}

// This visits every sender, so it acts only once in each `memory_time`.
pub fn Senders.forget_old(edit self, now: MonotonicTime) {
  claim forgets_nothing_recent(old self, self, now)
  claim if (old self).is_in_order(now) {
    @is_in_order(now) and every attempt: Attempt {
      if attempt.time >= now {
        @is_stop_spent(attempt) == (old self).is_stop_spent(attempt)
          and @is_clear_overruled(attempt) == (old self).is_clear_overruled(attempt)
          and @is_new(attempt) == (old self).is_new(attempt)
      }
    }
  }

  if @last_sweep is some(time) and is_recent(time, now) { return }

  // A proof can't see which rows `retain` keeps.
  for sender in @records.keys() {
    if @records.get(sender) is some(record) and not record.has_anything_recent(now) {
      @records.remove(sender)
    }
  }

  @last_sweep = now
}
