// A connection of the representative's. She may have several, and the last to say READY is her
// phone.
import shared_state
import tasks
import zone { Zone }
import server/listener
import ./commands
import ./hours
import ./refusal { Refusal }
import ./reports
import ./session { Board, Session }
import ./state { database }
import ./switchboard { SessionId, Switchboard }
import ./wire { Request }

type Action = ready | away | answer | decline | hangup | say

pub fn serve(edit connection: listener.Connection, home: Zone) {
  // Only this connection, which is hers, is made her phone or sent the summary.
  claim before Switchboard.make_ready(_, _, id) { is_this_session(id) }
  claim before send_summaries(id, _) { is_this_session(id) }

  connection.idle_timeout = forever  // She may only listen. TCP keepalive drops a dead connection.
  rep = session.join()
  tasks.cancel_when(
    () => answer_requests(edit connection, rep, home),
    () => send_summaries(rep.id, home),
  )
}

spec fn is_this_session(id: SessionId) -> Bool {
  any session.join returned rep { rep.id == id }
}

// Sends the day's summary whenever closing time passes. It keeps looking at the clock, because the
// clock and her hours can both be changed during a long sleep.
fn send_summaries(id: SessionId, home: Zone) {
  claim before Switchboard.tell(_, _, hearer, _) { hearer == id }

  var last_look = hours.now(home)
  while tasks.sleep(20s) is :woke {
    now = hours.now(home)
    saved = database.state()
    if saved.hours.closed_between(last_look, now) {
      lines = reports.summary_lines(saved, last_look.date)
      shared_state.change(Board, (board, tx) => {
        for line in lines { board.tell(edit tx, id, "SUMMARY {line}") }
      })
    }

    last_look = now
  }
}

fn answer_requests(edit connection: listener.Connection, rep: Session, home: Zone) {
  loop {
    :request(request) = rep.next_event(edit connection) else panic("only a caller has an Ending")
    reply = respond(rep.id, request, home) catch refusal { refusal.reply() }
    connection.send("{reply}\n")
  }
}

fn respond(id: SessionId, request: Request, home: Zone) -> Text fails Refusal {
  action =
    Action.from_name(request.verb.lower_ascii()) else return commands.run(request, hours.now(home))
  if action is not :say { request.check_no_arguments() }
  shared_state.change(Board, (board, tx) => match action {
    :ready => board.make_ready(edit tx, id)
    :away => board.go_away(edit tx)
    :answer => board.answer(edit tx, id)
    :decline => board.decline(edit tx, id)
    :hangup => board.hang_up(edit tx, id)
    :say => board.say(edit tx, id, request.rest)
  })

  "OK"
}
