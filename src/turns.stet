// Ordinary calls take turns at her phone, in the order that they came. A call keeps its turn until
// it has rung, been refunded or been turned away, so no later one is refused for an interruption
// that's about to come back.
import shared_state { KeyQueue, SharedState, Tx, Visitor }
import tasks
import ./call_log { CallId }
import ./screening { Verdict }
import ./switchboard { SessionId }

const turn_came = tasks.Notify.new()

pub data Refund { id: CallId, verdict: Verdict }

pub type Queue {
  callers: KeyQueue<SessionId> = KeyQueue(),
  owed: Refund? = none,  // This couldn't be saved, and nobody has a turn until it has been.
}

pub shared port Turns = SharedState<Queue>

pub fn new() -> SharedState<Queue> { shared_state.new(Queue {}, Queue.visit_tables) }

fn Queue.visit_tables(edit self, edit visitor: Visitor) { @callers.visit(edit visitor) }

fn Queue.wake_first(self, edit tx: Tx) {
  if @callers.first() is some(caller) { tx.wake_all(turn_came.derive(Int(caller))) }
}

pub unique type Turn { caller: SessionId } cleanup leave(caller)

pub fn join(caller: SessionId) -> Turn {
  shared_state.change(Turns, (queue, _) => queue.callers.push_back(caller))
  Turn { caller }
}

fn leave(caller: SessionId) {
  shared_state.change(Turns, (queue, tx) => {
    queue.callers.remove(caller)
    queue.wake_first(edit tx)
  })
}

pub fn Turn.has_come(self) -> Bool {
  shared_state.read(Turns, queue => queue.callers.first() == @caller and queue.owed is none)
}

// Returns false if the server is stopping.
pub fn Turn.wait(self) -> Bool {
  turn_came.derive(Int(@caller)).wait_until(forever, () => @has_come())
}

pub fn owed() -> Refund? { shared_state.read(Turns, queue => queue.owed) }

pub fn set_owed(refund: Refund?) {
  shared_state.change(Turns, (queue, tx) => {
    queue.owed = refund
    queue.wake_first(edit tx)
  })
}
