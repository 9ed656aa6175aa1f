// A connection's place at the switchboard.
import shared_state { SharedState }
import server/listener
import ./screening { Presence }
import ./switchboard { Ending, Outbox, SessionId, Switchboard }
import ./wire { Request }

pub shared port Board = SharedState<Switchboard>

// However a connection ends, its Session is dropped, and that frees the line.
pub unique type Session { pub readonly id: SessionId } cleanup leave(id)

pub fn join() -> Session {
  Session { id: shared_state.change(Board, (board, _) => board.join()) }
}

fn leave(id: SessionId) {
  shared_state.change(Board, (board, tx) => board.leave(edit tx, id))
}

pub fn presence() -> Presence { shared_state.read(Board, board => board.presence()) }

pub type Event = request(Request) | call_ended(Ending)

// Passes notices on to the client, until it sends a request or its call ends.
pub fn Session.next_event(self, edit connection: listener.Connection) -> Event {
  // It sends this session's own notices, all that it takes, and nothing else.
  claim before take_outbox(owner) { owner == @id }
  claim before listener.Connection.send(_, bytes) {
    last take_outbox returned outbox and bytes == outbox.notices.bytes
  }

  claim listener.Connection.send.calls.size == take_outbox.calls.size

  id = @id
  loop {
    outbox = take_outbox(id)
    connection.send(outbox.notices)
    if outbox.ending is some(ending) { return :call_ended(ending) }

    connection.mark_idle()
    line = connection.read_line_or(
      wire.max_line_size,
      switchboard.news_for(id),
      () => shared_state.read(Board, board => board.has_news(id)),
    ) else continue
    return :request(wire.parse(line))
  }
}

fn take_outbox(id: SessionId) -> Outbox {
  claim Switchboard.take_outbox(id: id) returned result

  shared_state.change(Board, (board, _) => board.take_outbox(id))
}
