// A connection from the phone gateway, which carries one call. What it's sent never says why a call
// didn't ring, since that would give away the bar or what's in the book. So dispatch.stet decides
// the call and can't send on the connection, and the code that talks to the caller can't read
// what's saved.
import shared_state
import tasks
import zone { Zone }
import server/listener
import server/saved_state
import ./dispatch
import ./hours { When }
import ./inbox { Inbox, Message }
import ./phone_number
import ./refunds
import ./refusal { Refusal }
import ./session { Board, Session }
import ./state { Arrival, database, save, Screened, State }
import ./switchboard { Ending, SessionId, Switchboard }
import ./turns
import ./wire { Request }

const ring_time = 30s
const time_to_leave_a_message = 5m

pub fn serve(edit connection: listener.Connection, home: Zone) {
  // The call that's read is the one that's carried, before anything is sent or saved.
  claim before carry_call(_, carried) { parse_call returned carried }
  claim after parse_call(_, _) returned parsed { carry_call(arrival: parsed) called }

  // Whatever is full or broken, no caller is turned away without a ring or voicemail.
  claim after parse_call(_, _) returned _ { attend called }

  // All that passes from the decision to the caller is whether her phone rang.
  claim never uses network except [wire.read_request, dispatch.has_hung_up, attend, refuse]
  claim never uses saved_state.Store except [
    parse_call,
    dispatch.screen_and_save,
    dispatch.rescreen_and_save,
    refunds.refund,
    finish_call,
  ]
  claim before attend(_, _, _, is_ringing) { is_ringing == dispatch.ring returned :free }
  claim before attend(_, _, blank, _) {
    any parse_call returned parsed {
      (blank.at, blank.number) == (parsed.at, parsed.number)
        and (blank.business, blank.words) == (parsed.business, "")
    }
  }

  request = wire.read_request(edit connection)
  arrival = parse_call(request, hours.now(home)) catch refusal {
    return refuse(edit connection, refusal)
  }

  carry_call(edit connection, arrival)
}

fn refuse(edit connection: listener.Connection, refusal: Refusal) {
  claim never uses saved_state.Store

  connection.send("{refusal.reply()}\n")
}

fn parse_call(request: Request, now: When) -> Arrival fails Refusal {
  claim if succeeds {
    any saved_state.Database<State>.state(_) returned saved {
      result == saved.parse_arrival(now, request.rest)
    }
  }

  // Whether it's refused depends only on the request.
  claim fails :unknown == (request.verb != "CALL")
  claim fails
    == (request.verb != "CALL" or phone_number.parse_caller(wire.first_word(request.rest).0) fails)

  if request.verb != "CALL" { fail :unknown }
  database.state().parse_arrival(now, request.rest)
}

// ## Getting through

fn carry_call(edit connection: listener.Connection, arrival: Arrival) {
  // An always-connect call tries her phone before anything is saved, so no disk can hold it up.
  claim if arrival.is_always { dispatch.ring called and turns.join never called }
  claim before dispatch.screen_and_save(_, _) { not arrival.is_always or dispatch.ring called }

  // Any other rings only once a verdict that it should has been saved.
  claim before dispatch.ring(_, _, _) {
    arrival.is_always or dispatch.screen_in_turn returned Screened { verdict: :rang, .. }
  }

  claim dispatch.ring.calls.size <= 1

  // It's this call that rings and is logged, so an always-connect one is never charged.
  claim before dispatch.ring(_, ringing, _) { ringing == arrival }
  claim before dispatch.screen_and_save(logged, _) { logged == arrival }

  // The caller speaks only as themselves.
  claim before Switchboard.say(_, _, speaker, _) {
    any session.join returned own { own.id == speaker }
  }

  caller = session.join()

  // `attend` isn't given the Arrival, which says whether the caller is on her list.
  blank = Message { at: arrival.at, number: arrival.number, business: arrival.business, words: "" }
  if not arrival.is_always {
    is_ringing = dispatch.ring_if_worthy(edit connection, caller.id, arrival)
    return attend(edit connection, caller, blank, is_ringing)
  }

  presence = dispatch.ring(caller.id, arrival, "always")
  _ = tasks.all(
    () => attend(edit connection, caller, blank, presence is :free),
    () => dispatch.log_always_call(arrival, presence),
  )
}

// ## On the line

fn attend(edit connection: listener.Connection, caller: Session, blank: Message, is_ringing: Bool) {
  claim never uses saved_state.Store except [finish_call]

  if is_ringing {
    ending = tasks.cancel_when(() => relay(edit connection, caller), () => time_the_ring(caller.id))
    if ending is :hung_up { return }
  } else {
    connection.send("OK voicemail\n")
  }

  take_message(edit connection, blank)
}

// This frees her line as soon as the caller has gone, even if the call is still being logged.
unique type OnLine { caller: SessionId } cleanup release_line(caller)

fn release_line(caller: SessionId) {
  shared_state.change(Board, (board, tx) => board.release_line(edit tx, caller))
}

// This doesn't return by itself, since that would cancel the call.
fn time_the_ring(caller: SessionId) {
  if tasks.sleep(ring_time) is not :woke { return }
  shared_state.change(Board, (board, tx) => board.stop_ringing(edit tx, caller))
  _ = tasks.sleep(forever)
}

fn relay(edit connection: listener.Connection, caller: Session) -> Ending {
  connection.idle_timeout = forever  // A caller may listen for as long as she cares to talk.
  _on_line = OnLine { caller: caller.id }
  connection.send("OK ringing\n")
  loop {
    request = match caller.next_event(edit connection) {
      :request(next) => next
      :call_ended(ending) => {
        connection.send(if ending is :unanswered { "* VOICEMAIL\n" } else { "* ENDED\n" })
        return ending
      }
    }

    if request.verb == "HANGUP" {
      connection.send("OK\n")
      return :hung_up
    }

    reply = say(caller.id, request) catch refusal { refusal.reply() }
    connection.send("{reply}\n")
  }
}

fn say(caller: SessionId, request: Request) -> Text fails Refusal {
  if request.verb != "SAY" { fail :unknown }
  shared_state.change(Board, (board, tx) => board.say(edit tx, caller, request.rest))
  "OK"
}

// ## Voicemail

fn take_message(edit connection: listener.Connection, blank: Message) {
  // The caller is told OK only for a request that was carried out.
  claim before listener.Connection.send(_, bytes) {
    if bytes.starts_with("OK") { last finish_call returned _ }
  }

  connection.idle_timeout = time_to_leave_a_message
  loop {
    // A refusal doesn't end the call, since it may be of a SAY that was already on its way.
    finish_call(wire.read_request(edit connection), blank) catch Refusal(refusal) {
      refuse(edit connection, refusal)
      continue
    }

    return connection.send("OK\n")
  }
}

fn finish_call(request: Request, blank: Message) fails Refusal {
  // A message is carried out only once the store has confirmed it, in the caller's own words.
  claim if succeeds and request.verb == "MESSAGE" {
    saved_state.Database.change returned _ and Inbox.add returned _
  }

  claim before Inbox.add(_, message, _) { message == Message { ..blank, words: request.rest } }

  // It's refused only if it can't be saved, or the inbox has no room for its number.
  claim never uses saved_state.Store except [save]
  claim if fails refusal { refusal is :unknown or save<()> failed refusal }

  match request.verb {
    "MESSAGE" => save(state => {
      claim if fails refusal { Inbox.add failed refusal }
      claim fails == (old state).inbox.is_full_for(blank, (old state).book.knows(blank.number))

      state.inbox.add(Message { ..blank, words: request.rest }, state.book)
    })
    "HANGUP" => {}
    else => fail :unknown
  }
}
