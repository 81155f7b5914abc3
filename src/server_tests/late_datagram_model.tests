// Compares the server with a slow model of the rules for late and repeated datagrams. The model
// shares no code with `senders` or `simulator`, so that a slip can't change both.
import server/scenarios { wait }
import ../main { with_paused_server }
import ../protocol
import ../school { Command, School }
import ../status { status_of }
import ./client { ask, give, is_gangway_in_use, poll, send }

with scenarios

type Client = helm | door | clock

// Each of these leaves a mark on the status if it's carried out at the wrong time, or twice.
table Order | words: Str              | command: Command? {
  advance   | "advance 1"             | none
  move_out  | "move 0 900"            | :move(0, 900)
  move_in   | "move 0 -900"           | :move(0, -900)
  pay       | "pay bow_bank 150"      | :pay(:bow_bank, 150)
  hold      | "hold"                  | :hold
  relay     | "relay stern_bank"      | :relay(:stern_bank)
  lengthen  | "length bow_bank 50000" | :length(:bow_bank, 50_000)
  cut       | "length bow_bank 25900" | :length(:bow_bank, 25_900)
  reset     | "reset"                 | :reset
  stop      | "stop"                  | :stop
  board     | "gangway in_use"        | :gangway_in_use
  clear     | "gangway clear"         | :gangway_clear
}

data Sent { client: Client, id: Int, order: Order, time: MonotonicTime }

// A school that keeps a list of every datagram that was new, with the answer that it gave, and of
// every one that it carried out. It heeds those that arrived within the time `memory`.
type Model {
  memory: Duration,
  school: School,
  answered: List<(Sent, Text)> = [],
  carried_out: List<Sent> = [],
}

// The server and the model begin with an anchor that's named, so that a `relay` can be accepted.
fn Model.start(memory: Duration) -> Model {
  give("builder", ["1 holding stern_bank 0", "2 advance 2"])
  var school = School()
  _ = school.obey(:holding(:stern_bank, 0))
  school.advance(2s)
  expect poll("slipping") == `["stern_bank"]`
  Model { memory, school }
}

fn Model.heeds(self, earlier: Sent, sent: Sent) -> Bool {
  earlier.client == sent.client and sent.time - earlier.time < @memory
}

fn Model.carry_out(edit self, order: Order) -> Text {
  command = order.command else {
    @school.advance(1s)
    return "ok"
  }

  match @school.obey(command) {
    none => "ok"
    some(:not_slipping) => "not_slipping"
    some(:limit(:reserved_turns)) => "reserved_turns"
    else => "gangway_in_use"
  }
}

// Returns the answer to a datagram whose id isn't new.
fn Model.answer_if_old(self, sent: Sent) -> Text? {
  (latest, answer) = try @answered.last_where(((earlier, _)) => @heeds(earlier, sent))
  if sent.id > latest.id { return none }
  if sent.id == latest.id and sent.order == latest.order { answer } else { "stale" }
}

fn Model.is_spent(self, stop: Sent) -> Bool {
  @carried_out.any(
    earlier => @heeds(earlier, stop) and match earlier.order {
      :stop => earlier.id >= stop.id
      :move_out | :move_in | :hold | :relay | :reset => earlier.id > stop.id
      :advance | :pay | :lengthen | :cut | :board | :clear => false
    }
  )
}

// Goes back through the sender's `gangway in_use`s for as long as each came within `memory` of the
// next, or of this clear.
fn Model.is_overruled(self, clear: Sent) -> Bool {
  var next = clear
  for _, earlier in reverse @carried_out {
    if earlier.order != :board or not @heeds(earlier, next) { continue }
    if earlier.id >= clear.id { return true }
    next = earlier
  }

  false
}

fn Model.receive(edit self, sent: Sent) -> Text {
  old_answer = @answer_if_old(sent)
  is_obeyed = match sent.order {
    :stop => not @is_spent(sent)
    :board => true
    :clear => old_answer is none and not @is_overruled(sent)
    else => old_answer is none
  }

  if not is_obeyed { return old_answer else "stale" }
  answer = @carry_out(sent.order)
  if old_answer is none { @answered.push((sent, answer)) }
  if answer == "ok" { @carried_out.push(sent) }
  answer
}

// Gives the server and the model the same datagram now, and compares their answers and schools.
fn Model.compare(edit self, client: Client, id: Int, order: Order) {
  answer = @receive(Sent { client, id, order, time: Clock.monotonic() })
  expect ask(client.name, "{id} {order.words}") == answer
  expect send("monitor", "1 status") == protocol.status_reply(1, status_of(@school)).trim()
}

type PauseSeconds = Int where 1 <= it <= 59

// A delayed datagram arrives only as a copy, if at all. A copy is of the one sent `back` ago.
type Event =
  | deliver(Client, Order)
  | delay(Client, Order)
  | deliver_copy(back: u8)
  | pause(PauseSeconds)

type Events = List<Event> where it.size <= 40

// With so few ids and senders, they often tie, and start again while something is remembered.
type SmallId = Int where 0 <= it <= 5
type Arrival = from_helm(SmallId, Order) | stop_from(Client, SmallId) | pause(PauseSeconds)
type Arrivals = List<Arrival> where it.size <= 40

type DoorEvent = board(SmallId) | clear(SmallId) | other(SmallId) | pause(PauseSeconds)

test "however datagrams are repeated and delayed, each is carried out once and in order" (
  events: Events,
) {
  with_paused_server(() => {
    var model = Model.start(memory: forever), history = List<Sent>()
    for event in events {
      if event is :deliver(client, order) | :delay(client, order) {
        history.push(Sent { client, id: history.size, order, time: Clock.monotonic() })
      }

      back = match event {
        :deliver(_, _) => 0
        :deliver_copy(back) => Int(back)
        :delay(_, _) => continue
        :pause(seconds) => {
          wait(Duration.from_seconds(seconds))
          continue
        }
      }

      recent = history.filter(sent => Clock.monotonic() - sent.time < 60s)
      if recent.is_empty() { continue }
      sent = recent[recent.size - 1 - back % recent.size]
      model.compare(sent.client, sent.id, sent.order)
    }
  })
}

test "whatever the ids, a stop is obeyed unless it's a repeat or was taken back that minute" (
  arrivals: Arrivals,
) {
  with_paused_server(() => {
    var model = Model.start(memory: 60s)
    for arrival in arrivals {
      match arrival {
        :from_helm(id, order) => model.compare(:helm, id, order)
        :stop_from(client, id) => model.compare(client, id, :stop)
        :pause(seconds) => wait(Duration.from_seconds(seconds))
      }
    }
  })
}

test "whatever the ids, no clear undoes its sender's newer in_use within the minute" (
  events: [DoorEvent; 40],
) {
  with_paused_server(() => {
    var model = Model.start(memory: 60s), boardings = List<(Int, MonotonicTime)>()
    for event in events {
      match event {
        :board(id) => {
          model.compare(:door, id, :board)
          boardings.push((id, Clock.monotonic()))
        }
        :clear(id) => {
          is_older =
            boardings.any(((newer, time)) => newer >= id and Clock.monotonic() - time < 60s)
          was_in_use = is_gangway_in_use()
          model.compare(:door, id, :clear)
          if is_older { expect is_gangway_in_use() == was_in_use }
        }
        :other(id) => model.compare(:door, id, :hold)
        :pause(seconds) => wait(Duration.from_seconds(seconds))
      }
    }
  })
}
