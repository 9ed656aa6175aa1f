// A connection of the representative's. She may have several, and the last to say READY is her
// phone.
import shared_state
import tasks
import zone { Zone }
import server/listener
import server/saved_state
import ./commands
import ./hours { When }
import ./phone_number { Number }
import ./refusal { Refusal }
import ./reports
import ./session { Board, Session }
import ./state { database }
import ./switchboard { SessionId, Switchboard }
import ./wire { Request }

// How many requests are read ahead of a change that's being saved.
pub const max_backlog = 10_000

type Action = ready | away | answer | decline | hangup | say

// Something that she sent, and that has yet to be replied to.
type Pending =
  | command(Request)
  | done(reply: Text)  // An Action, which was carried out as soon as it was read.
  | end(listener.EndReason)

pub fn serve(edit connection: listener.Connection, home: Zone) {
  // Only this connection, which is hers, is made her phone or sent the summary.
  claim before Switchboard.make_ready(_, _, id) { is_this_session(id) }
  claim before send_summaries(id, _) { is_this_session(id) }

  connection.idle_timeout = forever  // She may only listen. TCP keepalive drops a dead connection.
  rep = session.join()
  tasks.cancel_when(
    () => answer_requests(edit connection, rep, home),
    () => send_summaries(rep.id, home),
  )
}

spec fn is_this_session(id: SessionId) -> Bool {
  any session.join returned rep { rep.id == id }
}

// ## The summary

// Sends the day's summary whenever closing time passes. It keeps looking at the clock, because the
// clock and her hours can both be changed during a long sleep.
fn send_summaries(id: SessionId, home: Zone) {
  claim before Switchboard.tell(_, _, hearer, _) { hearer == id }

  var last_look = hours.now(home)
  while tasks.sleep(20s) is :woke {
    now = hours.now(home)
    saved = database.state()
    if saved.hours.closed_between(last_look, now) {
      lines = reports.summary_lines(saved, last_look.date)
      shared_state.change(Board, (board, tx) => {
        for line in lines { board.tell(edit tx, id, "SUMMARY {line}") }
      })
    }

    last_look = now
  }
}

// ## Requests

fn answer_requests(edit connection: listener.Connection, rep: Session, home: Zone) {
  var backlog = Deque<Pending>()
  loop {
    if backlog.is_empty() {
      :request(request) = rep.next_event(edit connection) else panic("only a caller has an Ending")
      backlog.push_back(receive(rep.id, request))
    }

    reply = match backlog.pop_front() else panic("it isn't empty") {
      :command(request) => run_command(edit connection, rep, edit backlog, request, hours.now(home))
      :done(reply) => reply
      :end(reason) => {
        connection.mark_idle()  // or the last replies would be taken for an unfinished one
        fail reason
      }
    }

    connection.send("{reply}\n")
  }
}

fn receive(id: SessionId, take request: Request) -> Pending {
  action = Action.from_name(request.verb.lower_ascii()) else return :command(request)
  act(id, action, request) catch refusal { return :done(refusal.reply()) }
  :done("OK")
}

fn act(id: SessionId, action: Action, request: Request) fails Refusal {
  // The switchboard is given the number that she wrote, and none only if she wrote nothing.
  claim before Switchboard.answer(_, _, _, meant) { is_written_as(meant, request.rest) }
  claim before Switchboard.decline(_, _, _, meant) { is_written_as(meant, request.rest) }

  if action is :ready | :away | :hangup { request.check_no_arguments() }
  named = if action is :answer | :decline { parse_named(request.rest) } else { none }
  shared_state.change(Board, (board, tx) => match action {
    :ready => board.make_ready(edit tx, id)
    :away => board.go_away(edit tx)
    :answer => board.answer(edit tx, id, named)
    :decline => board.decline(edit tx, id, named)
    :hangup => board.hang_up(edit tx, id)
    :say => board.say(edit tx, id, request.rest)
  })
}

// Returns none if she named no number.
fn parse_named(arguments: Str) -> Number? fails Refusal {
  if arguments.has(' ') { fail :args }
  if arguments.is_empty() { none } else { phone_number.parse(arguments) }
}

spec fn is_written_as(named: Number?, arguments: Str) -> Bool {
  if named is some(number) { arguments == number } else { arguments.is_empty() }
}

// Returns the reply.
fn run_command(
  edit connection: listener.Connection,
  rep: Session,
  edit backlog: Deque<Pending>,
  request: Request,
  now: When,
) -> Text {
  _ = rep.send_notices(edit connection)
  found = commands.look_up(database.state(), request, now) catch refusal { return refusal.reply() }
  if found is some(lines) { return wire.listing(lines) }

  with Saving = Progress {} {
    (_, reply) = tasks.all(
      () => mind_the_phone(edit connection, rep, edit backlog),
      () => {
        outcome = make_change(request, now)
        Saving.finish(rep.id)
        outcome
      },
    )
    reply
  }
}

fn make_change(request: Request, now: When) -> Text {
  commands.make_change(request, now) catch refusal { return refusal.reply() }
  "OK"
}

// ## While a change is being saved

shared port Saving = Progress { finish, is_finished }

type Progress { has_finished: Bool = false }

fn Progress.is_finished(self) -> Bool { @has_finished }

fn Progress.finish(edit self, waiter: SessionId) {
  @has_finished = true
  switchboard.news_for(waiter).wake_all()
}

// Keeps notices flowing, and lets her handle a call, however long the disk takes. Only her phone
// reads ahead, so that a READY can't put her on call before the changes that she sent first.
fn mind_the_phone(
  edit connection: listener.Connection,
  rep: Session,
  edit backlog: Deque<Pending>,
) {
  claim never uses saved_state.Store

  while not Saving.is_finished() {
    _ = rep.send_notices(edit connection)
    is_phone = shared_state.read(Board, board => board.is_phone(rep.id))
    if is_phone and backlog.size < max_backlog {
      read_ahead(edit connection, rep, edit backlog)
    } else if not switchboard.news_for(rep.id)
        .wait_until(forever, () => rep.has_news() or Saving.is_finished()) {
      return
    }
  }
}

fn read_ahead(edit connection: listener.Connection, rep: Session, edit backlog: Deque<Pending>) {
  request = rep.read_request_or(edit connection, () => Saving.is_finished()) catch reason {
    // What she has already sent is still carried out, but she can no longer answer a call here.
    shared_state.change(Board, (board, tx) => board.stop_being_phone(edit tx, rep.id))
    return backlog.push_back(:end(reason))
  }

  backlog.push_back(receive(rep.id, request else return))
}
