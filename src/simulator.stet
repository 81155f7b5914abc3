// The state that all clients share, and the answer to each request.
import shared_state { SharedState }
import ./protocol { Change, Outcome, Request }
import ./school { School }
import ./status { status_of }

pub shared port Shared = SharedState<Simulator>

pub type Simulator { school: School }

pub fn Simulator.new() -> Simulator { Simulator { school: School() } }

pub fn Simulator.step(edit self) { @school.step() }

pub fn Simulator.answer(edit self, request: Request) -> Text {
  match request.body {
    :ping => protocol.ok_reply(request.id)
    :status => protocol.status_reply(request.id, status_of(@school))
    :change(change) => protocol.outcome_reply(request.id, @apply(change))
    :invalid(mistake) => protocol.error_reply(request.id, mistake.name)
  }
}

fn Simulator.apply(edit self, change: Change) -> Outcome {
  match change {
    :command(command) => if @school.obey(command) is some(refusal) { return :refused(refusal) }
    :advance(seconds) => @school.advance(Duration.from_seconds(seconds))
  }

  :done
}
