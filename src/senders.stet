// Remembers each sender's latest change, since a datagram can come twice or out of order.
import net
import shared_state { Table, Visitor }
import ./protocol { Change, Outcome }

const memory_time = 60s
const max_senders = 100_000

pub data Attempt { sender: net.Peer, id: Int, change: Change, time: MonotonicTime }

data Latest { attempt: Attempt, outcome: Outcome }

pub type Senders { latest: Table<net.Peer, Latest> = Table(), last_sweep: MonotonicTime? = none }

pub fn Senders.new() -> Senders { Senders {} }

pub fn Senders.visit_tables(edit self, edit visitor: Visitor) { @latest.visit(edit visitor) }

// Whether this attempt is remembered, or else a later one from its sender that supersedes it.
pub spec fn Senders.remembers(self, attempt: Attempt) -> Bool {
  @latest.get(attempt.sender) is some(latest)
    and latest.attempt.id >= attempt.id
    and latest.attempt.time >= attempt.time
}

pub spec fn Attempt.is_within_a_minute(self, now: MonotonicTime) -> Bool {
  @time <= now and now - @time < 60s
}

pub spec fn forgets_nothing_recent(before: Senders, after: Senders, now: MonotonicTime) -> Bool {
  every earlier: Attempt {
    if before.remembers(earlier) and earlier.is_within_a_minute(now) { after.remembers(earlier) }
  }
}

fn Latest.is_recent(self, now: MonotonicTime) -> Bool { now - @attempt.time < memory_time }

// Returns the answer to an attempt that isn't to be carried out, or none if it's new.
pub fn Senders.screen(self, attempt: Attempt) -> Outcome? {
  latest = @latest.get(attempt.sender) else {
    return if @latest.size() < max_senders { none } else { :busy }
  }

  if attempt.id > latest.attempt.id or not latest.is_recent(attempt.time) { return none }
  is_repeat = attempt.id == latest.attempt.id and attempt.change == latest.attempt.change
  if is_repeat { latest.outcome } else { :stale }
}

pub fn Senders.remember(edit self, attempt: Attempt, outcome: Outcome) {
  @latest.put(attempt.sender, Latest { attempt, outcome })
}

// This visits every sender, so it acts only once in each `memory_time`.
pub fn Senders.forget_old(edit self, now: MonotonicTime) {
  claim forgets_nothing_recent(old self, self, now)

  if @last_sweep is some(time) and now - time < memory_time { return }

  // A proof can't see which rows `retain` keeps.
  for sender in @latest.keys() {
    if @latest.get(sender) is some(latest) and not latest.is_recent(now) { @latest.remove(sender) }
  }

  @last_sweep = now
}
