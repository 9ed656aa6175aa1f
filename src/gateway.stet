// A connection from the phone gateway, which carries one call. What it's sent never says why a call
// didn't ring, since that would give away the bar or what's in the book. So the code that decides a
// call can't send on the connection, and the code that talks to the caller can't read what's saved.
import shared_state
import tasks
import zone { Zone }
import server/listener
import server/saved_state
import ./hours { When }
import ./inbox { Inbox, Message }
import ./phone_number
import ./refunds { refund }
import ./refusal { Refusal }
import ./screening { Presence, Verdict }
import ./session { Board, Session }
import ./state { Arrival, database, save, Screened, State }
import ./switchboard { Caller, Ending, SessionId, Switchboard }
import ./turns { Turn }
import ./wire { Request }

const ring_time = 30s
const time_to_leave_a_message = 5m

pub fn serve(edit connection: listener.Connection, home: Zone) {
  // The call that's read is the one that's carried, before anything is sent or saved.
  claim before carry_call(_, carried) { parse_call returned carried }
  claim after parse_call(_, _) returned parsed { carry_call(arrival: parsed) called }

  // Whatever is full or broken, no caller is turned away without a ring or voicemail.
  claim after parse_call(_, _) returned _ { attend called }

  // All that passes from the decision to the caller is whether her phone rang.
  claim never uses network except [wire.read_request, has_hung_up, attend, refuse]
  claim never uses saved_state.Store except [
    parse_call,
    screen_and_save,
    rejudge_and_save,
    refund,
    finish_call,
  ]
  claim before attend(_, _, _, is_ringing) { is_ringing == ring returned :free }
  claim before attend(_, _, blank, _) {
    any parse_call returned parsed {
      (blank.at, blank.number) == (parsed.at, parsed.number)
        and (blank.business, blank.words) == (parsed.business, "")
    }
  }

  request = wire.read_request(edit connection)
  arrival = parse_call(request, hours.now(home)) catch refusal {
    return refuse(edit connection, refusal)
  }

  carry_call(edit connection, arrival)
}

fn refuse(edit connection: listener.Connection, refusal: Refusal) {
  claim never uses saved_state.Store

  connection.send("{refusal.reply()}\n")
}

fn parse_call(request: Request, now: When) -> Arrival fails Refusal {
  claim if succeeds {
    any saved_state.Database<State>.state(_) returned saved {
      result == saved.parse_arrival(now, request.rest)
    }
  }

  // Whether it's refused depends only on the request.
  claim fails :unknown == (request.verb != "CALL")
  claim fails
    == (request.verb != "CALL" or phone_number.parse_caller(wire.first_word(request.rest).0) fails)

  if request.verb != "CALL" { fail :unknown }
  database.state().parse_arrival(now, request.rest)
}

// ## Getting through

fn carry_call(edit connection: listener.Connection, arrival: Arrival) {
  // An always-connect call tries her phone before anything is saved, so no disk can hold it up.
  claim if arrival.is_always { ring called and turns.join never called }
  claim before screen_and_save(_, _) { not arrival.is_always or ring called }

  // Any other rings only once a verdict that it should has been saved.
  claim before ring(_, _, _) {
    arrival.is_always or judge returned Screened { verdict: :rang, .. }
  }

  claim ring.calls.size <= 1

  // It's this call that rings and is logged, so an always-connect one is never charged.
  claim before ring(_, ringing, _) { ringing == arrival }
  claim before screen_and_save(logged, _) { logged == arrival }

  // The caller speaks only as themselves.
  claim before Switchboard.say(_, _, speaker, _) {
    any session.join returned own { own.id == speaker }
  }

  caller = session.join()

  // `attend` isn't given the Arrival, which says whether the caller is on her list.
  blank = Message { at: arrival.at, number: arrival.number, business: arrival.business, words: "" }
  if not arrival.is_always {
    is_ringing = ring_if_worthy(edit connection, caller.id, arrival)
    return attend(edit connection, caller, blank, is_ringing)
  }

  presence = ring(caller.id, arrival, "always")
  _ = tasks.all(
    () => attend(edit connection, caller, blank, presence is :free),
    () => log_always_call(arrival, presence),
  )
}

fn log_always_call(arrival: Arrival, presence: Presence) {
  _ = tasks.uncanceled(1m, () => screen_and_save(arrival, presence)) catch refusal {
    Log.line("an always-connect call may not have been logged: {refusal.name}")
  }
}

// Returns true if her phone is now ringing for this ordinary caller.
fn ring_if_worthy(
  edit connection: listener.Connection,
  caller: SessionId,
  arrival: Arrival,
) -> Bool {
  // One saved verdict pays for one ring at most.
  claim ring.calls.size <= 1 and judge.calls.size == 1

  // She's shown the score that was judged.
  claim before ring(_, _, worth) {
    any judge returned screened { worth == "{screened.score}" }
  }

  // She isn't rung for a caller who was found to have gone.
  claim before ring(_, _, _) { last has_hung_up returned false }

  // The interruption is refunded only if that call never rang: its caller had gone, or it found her
  // busy or away. It's then engaged exactly if what it found was an always-connect call. No
  // other call is refunded, so one that found her out stays out of hindsight's reach.
  claim before refund(id, verdict) {
    any judge returned screened { screened.id == id and screened.verdict is :rang }
      and ring never returned :free
      and if last has_hung_up returned true {
        verdict is :gone
      } else {
        any ring returned found {
          verdict == screening.verdict_for(found) and (verdict is :engaged) == (found is :engaged)
        }
      }
  }

  // It keeps its turn until it has rung, or its refund is saved or owed.
  claim before ring(_, _, _) { turns.leave never called }
  claim before turns.set_owed(_) { turns.leave never called }

  claim result == ring returned :free
  claim if not result {
    after judge(_, _, _, _) returned Screened { verdict: :rang, .. } { refund called }
  }

  // The line isn't held during the save, or an always-connect caller could find it busy with a call
  // that never rings. Only other ordinary calls wait, until this function returns.
  turn = turns.join(caller)
  screened = judge(edit connection, caller, turn, arrival) catch refusal {
    Log.line("a call went to voicemail, and may not have been logged: {refusal.name}")
    return false
  }

  if screened.verdict is not :rang { return false }
  verdict = if has_hung_up(edit connection, caller) {
    Verdict.gone
  } else {
    screening.verdict_for(ring(caller, arrival, "{screened.score}"))
  }

  if verdict is :rang { return true }
  refund(screened.id, verdict)
  false
}

// A call is logged as soon as it comes, which fixes its score and whether she was out. If others
// are ahead of it, it's logged as if they had the line, and is looked at again when its turn comes.
fn judge(
  edit connection: listener.Connection,
  caller: SessionId,
  turn: Turn,
  arrival: Arrival,
) -> Screened fails Refusal {
  // It's logged once, and the verdict is one that was saved.
  claim screen_and_save.calls.size == 1 and rejudge_and_save.calls.size <= 1
  claim if succeeds {
    screen_and_save returned result or rejudge_and_save returned result
  }

  // It's judged by how the switchboard found her, unless she was free and it wasn't its turn.
  claim before screen_and_save(_, found) {
    Switchboard.presence returned found
      or (found is :busy and Switchboard.presence returned :free and Turn.has_come returned false)
  }

  // It can spend an interruption only in its turn.
  claim before screen_and_save(_, found) { found is not :free or Turn.has_come returned true }
  claim before rejudge_and_save(again, if_worthy) {
    screen_and_save returned again
      and Turn.wait returned true
      and if has_hung_up returned true {
        if_worthy is :gone
      } else {
        last Switchboard.presence returned found and if_worthy == screening.verdict_for(found)
      }
  }

  presence = session.presence()
  if presence is not :free or turn.has_come() { return screen_and_save(arrival, presence) }
  screened = screen_and_save(arrival, :busy)
  if not screened.verdict.could_have_rung or not turn.wait() { return screened }

  has_gone = has_hung_up(edit connection, caller)
  rejudge_and_save(
    screened,
    if has_gone { :gone } else { screening.verdict_for(session.presence()) },
  )
}

// Looks at what has arrived, without waiting or taking any of it.
fn has_hung_up(edit connection: listener.Connection, caller: SessionId) -> Bool {
  claim never uses listener.Connection.send

  found = connection.wait_for(switchboard.news_for(caller), 0s, () => false) catch _ { return true }
  lines = connection.buffered().split('\n').list()
  found is :peer_closed or lines[..lines.size - 1].any(line => wire.parse(line).verb == "HANGUP")
}

fn screen_and_save(arrival: Arrival, presence: Presence) -> Screened fails Refusal {
  // No verdict comes back unless the store has confirmed the change.
  claim if succeeds { saved_state.Database.change returned _ }
  claim before State.screen(_, judged, found) { judged == arrival and found == presence }
  claim if succeeds { State.screen returned result }
  claim if fails refusal { save<Screened> failed refusal }

  save(state => {
    claim if fails refusal { State.screen failed refusal }

    state.screen(arrival, presence)
  })
}

fn rejudge_and_save(screened: Screened, if_worthy: Verdict) -> Screened fails Refusal {
  // No new verdict comes back unless the store has confirmed the change.
  claim if succeeds {
    result == screened or (saved_state.Database.change returned _ and State.rejudge returned result)
  }

  claim before State.rejudge(_, again, outcome) { again == screened and outcome == if_worthy }

  // Most verdicts stand, and a crowd of callers mustn't wait for a save each.
  saved = database.state()
  if saved.log.calls.get(screened.id) == saved.second_look(screened, if_worthy) { return screened }
  save(state => state.rejudge(screened, if_worthy))
}

fn ring(id: SessionId, arrival: Arrival, worth: Str) -> Presence {
  claim Switchboard.ring returned result
  claim before Switchboard.ring(_, _, rung, _) {
    (rung.id, rung.number, rung.is_always) == (id, arrival.number, arrival.is_always)
  }

  caller = Caller { id, number: arrival.number, is_always: arrival.is_always }
  description = "{worth} {arrival.business}"
  shared_state.change(Board, (board, tx) => board.ring(edit tx, caller, description))
}

// ## On the line

fn attend(edit connection: listener.Connection, caller: Session, blank: Message, is_ringing: Bool) {
  claim never uses saved_state.Store except [finish_call]

  if is_ringing {
    ending = tasks.cancel_when(() => relay(edit connection, caller), () => time_the_ring(caller.id))
    if ending is :hung_up { return }
  } else {
    connection.send("OK voicemail\n")
  }

  take_message(edit connection, blank)
}

// This frees her line as soon as the caller has gone, even if the call is still being logged.
unique type OnLine { caller: SessionId } cleanup release_line(caller)

fn release_line(caller: SessionId) {
  shared_state.change(Board, (board, tx) => board.release_line(edit tx, caller))
}

// This doesn't return by itself, since that would cancel the call.
fn time_the_ring(caller: SessionId) {
  if tasks.sleep(ring_time) is not :woke { return }
  shared_state.change(Board, (board, tx) => board.stop_ringing(edit tx, caller))
  _ = tasks.sleep(forever)
}

fn relay(edit connection: listener.Connection, caller: Session) -> Ending {
  connection.idle_timeout = forever  // A caller may listen for as long as she cares to talk.
  _on_line = OnLine { caller: caller.id }
  connection.send("OK ringing\n")
  loop {
    request = match caller.next_event(edit connection) {
      :request(next) => next
      :call_ended(ending) => {
        connection.send(if ending is :unanswered { "* VOICEMAIL\n" } else { "* ENDED\n" })
        return ending
      }
    }

    if request.verb == "HANGUP" {
      connection.send("OK\n")
      return :hung_up
    }

    reply = say(caller.id, request) catch refusal { refusal.reply() }
    connection.send("{reply}\n")
  }
}

fn say(caller: SessionId, request: Request) -> Text fails Refusal {
  if request.verb != "SAY" { fail :unknown }
  shared_state.change(Board, (board, tx) => board.say(edit tx, caller, request.rest))
  "OK"
}

// ## Voicemail

fn take_message(edit connection: listener.Connection, blank: Message) {
  // The caller is told OK only for a request that was carried out.
  claim before listener.Connection.send(_, bytes) {
    if bytes.starts_with("OK") { last finish_call returned _ }
  }

  connection.idle_timeout = time_to_leave_a_message
  loop {
    // A refusal doesn't end the call, since it may be of a SAY that was already on its way.
    finish_call(wire.read_request(edit connection), blank) catch Refusal(refusal) {
      refuse(edit connection, refusal)
      continue
    }

    return connection.send("OK\n")
  }
}

fn finish_call(request: Request, blank: Message) fails Refusal {
  // A message is carried out only once the store has confirmed it, in the caller's own words.
  claim if succeeds and request.verb == "MESSAGE" {
    saved_state.Database.change returned _ and Inbox.add returned _
  }

  claim before Inbox.add(_, message, _) { message == Message { ..blank, words: request.rest } }

  // It's refused only if it can't be saved, or the inbox has no room for its number.
  claim never uses saved_state.Store except [save]
  claim if fails refusal { refusal is :unknown or save<()> failed refusal }

  match request.verb {
    "MESSAGE" => save(state => {
      claim if fails refusal { Inbox.add failed refusal }
      claim fails == (old state).inbox.is_full_for(blank, (old state).book.knows(blank.number))

      state.inbox.add(Message { ..blank, words: request.rest }, state.book)
    })
    "HANGUP" => {}
    else => fail :unknown
  }
}
