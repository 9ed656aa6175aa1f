// A connection's place at the switchboard.
import shared_state { SharedState }
import server/listener
import ./screening { Presence }
import ./switchboard { Ending, Outbox, SessionId, Switchboard }
import ./wire { Request }

pub shared port Board = SharedState<Switchboard>

// However a connection ends, its Session is dropped, and that frees the line.
pub unique type Session { pub readonly id: SessionId } cleanup leave(id)

pub fn join() -> Session {
  Session { id: shared_state.change(Board, (board, _) => board.join()) }
}

fn leave(id: SessionId) {
  shared_state.change(Board, (board, tx) => board.leave(edit tx, id))
}

pub fn presence() -> Presence { shared_state.read(Board, board => board.presence()) }

pub type Event = request(Request) | call_ended(Ending)

// Passes notices on to the client, until it sends a request or its call ends.
pub fn Session.next_event(self, edit connection: listener.Connection) -> Event {
  claim never uses listener.Connection.send except [Session.send_notices]

  loop {
    if @send_notices(edit connection) is some(ending) { return :call_ended(ending) }
    connection.mark_idle()
    return :request(@read_request_or(edit connection, () => false) else continue)
  }
}

// Sends the notices that are waiting, and returns why the call ended, if it has.
pub fn Session.send_notices(self, edit connection: listener.Connection) -> Ending? {
  // It sends this session's own notices, all that it takes, and nothing else.
  claim before take_outbox(owner) { owner == @id }
  claim before listener.Connection.send(_, bytes) {
    last take_outbox returned outbox and bytes == outbox.notices.bytes
  }

  claim listener.Connection.send.calls.size == take_outbox.calls.size

  outbox = take_outbox(@id)
  connection.send(outbox.notices)

  // `send` alone would hold a ring back until every request that has arrived was answered.
  if not outbox.notices.is_empty() { connection.flush() }
  outbox.ending
}

// Returns none if a notice comes first, or if `is_done` is true when the session is woken.
pub fn Session.read_request_or(
  self,
  edit connection: listener.Connection,
  is_done: concurrent nonblocking fn() -> Bool,
) -> Request? {
  line = try connection.read_line_or(
    wire.max_line_size,
    switchboard.news_for(@id),
    () => @has_news() or is_done(),
  )
  wire.parse(line)
}

pub fn Session.has_news(self) -> Bool { shared_state.read(Board, board => board.has_news(@id)) }

fn take_outbox(id: SessionId) -> Outbox {
  claim Switchboard.take_outbox(id: id) returned result

  shared_state.change(Board, (board, _) => board.take_outbox(id))
}
