// Ordinary calls take turns at her phone, in the order that they came. A call keeps its turn until
// it has rung, been refunded or been turned away, so no later one is refused for an interruption
// that's about to come back.
import shared_state { KeyQueue, SharedState, Visitor }
import tasks
import ./switchboard { SessionId }

const turn_came = tasks.Notify.new()

pub type Queue { callers: KeyQueue<SessionId> = KeyQueue() }

pub shared port Turns = SharedState<Queue>

pub fn new() -> SharedState<Queue> { shared_state.new(Queue {}, Queue.visit_tables) }

fn Queue.visit_tables(edit self, edit visitor: Visitor) { @callers.visit(edit visitor) }

pub unique type Turn { caller: SessionId } cleanup leave(caller)

pub fn join(caller: SessionId) -> Turn {
  shared_state.change(Turns, (queue, _) => queue.callers.push_back(caller))
  Turn { caller }
}

fn leave(caller: SessionId) {
  shared_state.change(Turns, (queue, tx) => {
    queue.callers.remove(caller)
    if queue.callers.first() is some(next) { tx.wake_all(turn_came.derive(Int(next))) }
  })
}

pub fn Turn.has_come(self) -> Bool {
  shared_state.read(Turns, queue => queue.callers.first() == @caller)
}

// Returns false if the server is stopping.
pub fn Turn.wait(self) -> Bool {
  turn_came.derive(Int(@caller)).wait_until(forever, () => @has_come())
}
