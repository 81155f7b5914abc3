// winches --port PORT [--paused]
//
// Simulates the mooring winches of a floating school, for clients that poll and command them over
// UDP. It listens only on this machine, since nobody signs in, and since on an open network its
// large replies could be aimed at a forged sender.

import cli
import io
import net
import serving
import shared_state
import tasks
import ./protocol
import ./school { step_time }
import ./simulator { Shared, Simulator }

const host: Host = "127.0.0.1"
const max_request_size = 512

data Options is cli.Cli {
  port: net.Port,  // the UDP port to listen at, on this machine
  paused: Bool,    // let time pass only by `advance` requests
}

data Datagram { sender: net.Peer, bytes: List<u8> }

fn next_datagram(socket: net.Socket) -> tasks.Next<Datagram> {
  var bytes = List<u8>()
  match Udp.receive(socket, edit bytes, max_request_size) {
    :ok(_, sender) => :ok(Datagram { sender, bytes })
    :refused | :timed_out => :not_yet
    :closed | :canceled | :malformed => :done
  }
}

fn handle_datagram(socket: net.Socket, datagram: Datagram) {
  // Reply only to requests. Two servers that replied to each other's errors would never stop.
  request = protocol.parse(datagram.bytes) else return
  now = Clock.monotonic()
  reply = shared_state.change(Shared, (state, _) => state.answer(datagram.sender, request, now))

  // If the reply is lost, the client asks again.
  _ = Udp.reply(socket, datagram.sender, reply)
}

// Answers requests in the order that they arrive. Returns true if it was canceled, and false if the
// socket failed.
fn serve(socket: net.Socket) -> Bool {
  tasks.workers<Datagram>(
    max_tasks: 1,
    limits: tasks.request_limits,
    () => next_datagram(socket),
    datagram => handle_datagram(socket, datagram),
  )
  tasks.is_canceled()
}

// Steps the simulation in real time until it's canceled. After a stall it doesn't race to catch up.
fn keep_time() {
  var due = Clock.monotonic() + step_time
  while tasks.sleep(max(due - Clock.monotonic(), 0s)) is :woke {
    shared_state.change(Shared, (state, _) => state.step())
    due = max(due + step_time, Clock.monotonic())
  }
}

fn main() -> u8 {
  options = cli.read<Options>("winches") catch e { return cli.report(e) }
  _serving = serving.begin()
  socket = net.listen_udp(host, options.port) catch e { return io.report(1, "winches: {e}") }
  Console.line("ready")
  with Shared = shared_state.new(Simulator(), Simulator.visit_tables) {
    was_told_to_stop = tasks.cancel_when(
      () => if options.paused {
        serve(socket)
      } else {
        tasks.cancel_when(() => serve(socket), keep_time)
      },
      () => { _ = Signal.wait_for_term() },
    )
    if was_told_to_stop { 0 } else { io.report(1, "winches: the socket failed") }
  }
}
