// The state that all clients share, and the answer to each request.
import net
import shared_state { SharedState, Visitor }
import ./protocol { Change, Outcome, Request }
import ./school { Command, School, is_safe_command, is_safe_run }
import ./senders { Attempt, Senders, Standing, forgets_nothing_recent }
import ./status { status_of }

pub shared port Shared = SharedState<Simulator>

pub type Simulator { school: School, senders: Senders }
  // The school changes only by commands and steps that keep the interlock and the tension limit.
  claim every method { is_safe_change(old @school, @school) }

pub fn Simulator.new() -> Simulator {
  claim every now: MonotonicTime { result.senders.is_in_order(now) }
  claim every stop: Attempt { not result.senders.is_stop_spent(stop) }
  claim every clear: Attempt { not result.senders.is_clear_overruled(clear) }

  Simulator { school: School(), senders: Senders() }
}

pub fn Simulator.visit_tables(edit self, edit visitor: Visitor) {
  @senders.visit_tables(edit visitor)
}

pub fn Simulator.step(edit self) {
  claim is_safe_run(old @school, @school, 1)
  claim identical(@senders, old @senders)

  @school.step()
}

pub fn Simulator.answer(edit self, sender: net.Peer, request: Request, now: MonotonicTime) -> Text {
  claim identical(@school, old @school) or match request.body {
    :change(:command(command)) => is_safe_command(old @school, command, @school)
    :change(:advance(seconds)) => is_safe_run(old @school, @school, seconds * 10)
    :ping | :status | :invalid(_) => false
  }

  // Nothing but `gangway clear` lifts the interlock, and `gangway in_use` always sets it.
  claim if (old @school).is_gangway_in_use()
      and request.body is not :change(:command(:gangway_clear)) {
    @school.is_gangway_in_use()
  }

  claim if request.body is :change(:command(:gangway_in_use)) { @school.is_gangway_in_use() }

  claim forgets_nothing_recent(old @senders, @senders, now)
  claim if request.body is :change(change) {
    acts_at_most_once(old self, Attempt { sender, id: request.id, change, time: now }, self)
  }

  claim if request.body is :change(change) {
    attempt = Attempt { sender, id: request.id, change, time: now }
    brakes_unless_spent(old self, attempt, self)
      and spends_the_right_stops(old self, attempt, self)
      and clears_unless_overruled(old self, attempt, self)
      and overrules_the_right_clears(old self, attempt, self)
  } else {
    identical(@senders, old @senders)
  }

  match request.body {
    :ping => protocol.ok_reply(request.id)
    :status => protocol.status_reply(request.id, status_of(@school))
    :change(change) => {
      outcome = @apply_once(Attempt { sender, id: request.id, change, time: now })
      protocol.outcome_reply(request.id, outcome)
    }
    :invalid(mistake) => protocol.error_reply(request.id, mistake.name)
  }
}

// Carries out a command or an `advance`, unless it's a repeat or has come too late.
fn Simulator.apply_once(edit self, attempt: Attempt) -> Outcome {
  claim brakes_unless_spent(old self, attempt, self)
  claim spends_the_right_stops(old self, attempt, self)
  claim clears_unless_overruled(old self, attempt, self)
  claim overrules_the_right_clears(old self, attempt, self)
  claim if attempt.change is :command(:gangway_in_use) { @school.is_gangway_in_use() }

  @senders.forget_old(attempt.time)
  standing = @senders.classify_change(attempt)

  // It's safer to halt for an old message than to ignore one that was only overtaken.
  is_obeyed = match attempt.change {
    :command(:stop) => not @senders.is_stop_spent(attempt)
    :command(:gangway_in_use) => true
    :command(:gangway_clear) => standing is :new and not @senders.is_clear_overruled(attempt)
    else => standing is :new
  }

  if not is_obeyed { return answer_if_ignored(standing) }
  outcome = @apply(attempt.change)
  if standing is :new { @senders.remember(attempt, outcome) }
  if outcome is :done { @senders.mark_carried_out(attempt) }
  outcome
}

// A change that's new is ignored only if it's a spent `stop` or an overruled `gangway clear`.
fn answer_if_ignored(standing: Standing) -> Outcome {
  match standing {
    :repeat(first_outcome) => first_outcome
    :new | :out_of_order => :stale
    :no_room => :busy
  }
}

fn Simulator.apply(edit self, change: Change) -> Outcome {
  claim identical(@senders, old @senders)
  claim if change is :command(:stop) {
    @school.orders is :manual(turns) and turns == [0; 4] and @school.boat is none
  }

  claim if change is :command(:stop | :hold | :gangway_in_use) { result is :done }
  claim if change is :command(:gangway_clear) { not @school.is_gangway_in_use() }
  claim if change is :command(:move(_, _) | :reset) {
    (result is :done) == not (old @school).is_gangway_in_use()
  }

  claim if change is :command(:relay(line)) {
    (result is :done) == (not (old @school).is_gangway_in_use() and (old @school).can_relay(line))
  }

  match change {
    :command(command) => if @school.obey(command) is some(refusal) { return :refused(refusal) }
    :advance(seconds) => @school.advance(Duration.from_seconds(seconds))
  }

  :done
}

// The rest of this file defines the terms of the claims above. None of it runs.

spec fn is_safe_change(before: School, after: School) -> Bool {
  identical(after, before)
    or any command: Command { is_safe_command(before, command, after) }
    or any steps: Int { is_safe_run(before, after, steps) }
}

// An attempt that changes the school is remembered, and doesn't repeat or trail one from the last
// minute that is. Only the two commands that halt the school are let off.
spec fn acts_at_most_once(before: Simulator, attempt: Attempt, after: Simulator) -> Bool {
  if attempt.change is :command(:stop | :gangway_in_use) { return true }
  if identical(after.school, before.school) { return true }
  after.senders.remembers(attempt) and every earlier: Attempt {
    if before.senders.remembers(earlier) and earlier.is_within_a_minute(attempt.time) {
      earlier.sender != attempt.sender or earlier.id < attempt.id
    }
  }
}

// A stop that's spent changes nothing, and any other brakes every winch and calls the boat off.
spec fn brakes_unless_spent(before: Simulator, attempt: Attempt, after: Simulator) -> Bool {
  if attempt.change is not :command(:stop) { return true }
  if not before.senders.is_in_order(attempt.time) { return true }
  if before.senders.is_stop_spent(attempt) { return identical(after.school, before.school) }
  after.school.orders is :manual(turns) and turns == [0; 4] and after.school.boat is none
}

// From now on, the stops that are spent are those that were before, and those that this attempt
// spends. A server that's too busy to remember the attempt is let off the latter.
spec fn spends_the_right_stops(before: Simulator, attempt: Attempt, after: Simulator) -> Bool {
  if not before.senders.is_in_order(attempt.time) { return true }
  is_remembered = not after.senders.has_no_room_for(attempt.sender)
  after.senders.is_in_order(attempt.time) and every stop: Attempt {
    if stop.time >= attempt.time {
      after.senders.is_stop_spent(stop)
        == (before.senders.is_stop_spent(stop) or (is_remembered and spends(before, attempt, stop)))
    }
  }
}

// For a minute, a stop that's carried out spends its sender's stops up to its own id, and a `move`,
// `hold`, `relay` or `reset` that's accepted spends those below its id.
spec fn spends(before: Simulator, attempt: Attempt, stop: Attempt) -> Bool {
  if stop.sender != attempt.sender or not attempt.is_within_a_minute(stop.time) { return false }
  is_later = before.senders.is_new(attempt) and stop.id < attempt.id
  match attempt.change {
    :command(:stop) => not before.senders.is_stop_spent(attempt) and stop.id <= attempt.id
    :command(:hold) => is_later
    :command(:move(_, _) | :reset) => is_later and not before.school.is_gangway_in_use()
    :command(:relay(line)) =>
      is_later and not before.school.is_gangway_in_use() and before.school.can_relay(line)
    else => false
  }
}

// A clear that's overruled changes nothing, and any other that's new frees the gangway.
spec fn clears_unless_overruled(before: Simulator, attempt: Attempt, after: Simulator) -> Bool {
  if attempt.change is not :command(:gangway_clear) { return true }
  if not before.senders.is_in_order(attempt.time) { return true }
  if before.senders.is_clear_overruled(attempt) { return identical(after.school, before.school) }
  if not before.senders.is_new(attempt) or after.senders.has_no_room_for(attempt.sender) {
    return true
  }

  not after.school.is_gangway_in_use()
}

// For a minute, a `gangway in_use` overrules its sender's clears up to its own id, and those that
// were overruled when it came. Nothing else changes which are, nor does one that isn't remembered.
spec fn overrules_the_right_clears(before: Simulator, attempt: Attempt, after: Simulator) -> Bool {
  if not before.senders.is_in_order(attempt.time) { return true }
  is_boarding = attempt.change is :command(:gangway_in_use)
    and not after.senders.has_no_room_for(attempt.sender)
  every clear: Attempt {
    if clear.time >= attempt.time {
      after.senders.is_clear_overruled(clear)
        == if is_boarding and clear.sender == attempt.sender {
          was_overruled = before.senders.is_clear_overruled(Attempt { ..clear, time: attempt.time })
          attempt.is_within_a_minute(clear.time) and (clear.id <= attempt.id or was_overruled)
        } else {
          before.senders.is_clear_overruled(clear)
        }
    }
  }
}
