// Gets a call through to her phone, or finds that it shouldn't ring. Nothing here sends anything to
// the caller, whose connection is only looked at to see if they've hung up.
//
// An ordinary call is screened as soon as it comes, which logs it and fixes its score, its bars and
// whether she was out. If it had to wait for its turn, it's then rescreened, which can change only
// its bar and its verdict. Each of those has a function here that waits for the disk, and one in
// state.stet that makes the change.
import shared_state
import tasks
import server/listener
import server/saved_state
import ./refunds { refund }
import ./refusal { Refusal }
import ./screening { Presence, Verdict }
import ./session { Board }
import ./state { Arrival, database, save, Screened, State }
import ./switchboard { Caller, SessionId, Switchboard }
import ./turns { Turn }
import ./wire

// Returns true if her phone is now ringing for this ordinary caller.
pub fn ring_if_worthy(
  edit connection: listener.Connection,
  caller: SessionId,
  arrival: Arrival,
) -> Bool {
  // One saved verdict pays for one ring at most.
  claim ring.calls.size <= 1 and screen_in_turn.calls.size == 1

  // She's shown the score that was judged.
  claim before ring(_, _, worth) {
    any screen_in_turn returned screened { worth == "{screened.score}" }
  }

  // She isn't rung for a caller who was found to have gone.
  claim before ring(_, _, _) { last has_hung_up returned false }

  // The interruption is refunded only if that call never rang: its caller had gone, or it found her
  // busy or away. It's then engaged exactly if what it found was an always-connect call. No
  // other call is refunded, so one that found her out stays out of hindsight's reach.
  claim before refund(id, verdict) {
    any screen_in_turn returned screened { screened.id == id and screened.verdict is :rang }
      and ring never returned :free
      and if last has_hung_up returned true {
        verdict is :gone
      } else {
        any ring returned found {
          verdict == screening.verdict_for(found) and (verdict is :engaged) == (found is :engaged)
        }
      }
  }

  // It keeps its turn until it has rung, or its refund is saved or owed.
  claim before ring(_, _, _) { turns.leave never called }
  claim before turns.set_owed(_) { turns.leave never called }

  claim result == ring returned :free
  claim if not result {
    after screen_in_turn(_, _, _, _) returned Screened { verdict: :rang, .. } { refund called }
  }

  // The line isn't held during the save, or an always-connect caller could find it busy with a call
  // that never rings. Only other ordinary calls wait, until this function returns.
  turn = turns.join(caller)
  screened = screen_in_turn(edit connection, caller, turn, arrival) catch refusal {
    Log.line("a call went to voicemail, and may not have been logged: {refusal.name}")
    return false
  }

  if screened.verdict is not :rang { return false }
  verdict = if has_hung_up(edit connection, caller) {
    Verdict.gone
  } else {
    screening.verdict_for(ring(caller, arrival, "{screened.score}"))
  }

  if verdict is :rang { return true }
  refund(screened.id, verdict)
  false
}

// Returns the verdict that the call ends up with. If others are ahead of it, it's screened as if
// they had the line, and rescreened when its turn comes.
fn screen_in_turn(
  edit connection: listener.Connection,
  caller: SessionId,
  turn: Turn,
  arrival: Arrival,
) -> Screened fails Refusal {
  // It's logged once, and the verdict is one that was saved.
  claim screen_and_save.calls.size == 1 and rescreen_and_save.calls.size <= 1
  claim if succeeds {
    screen_and_save returned result or rescreen_and_save returned result
  }

  // It's judged by how the switchboard found her, unless she was free and it wasn't its turn.
  claim before screen_and_save(_, found) {
    Switchboard.presence returned found
      or (found is :busy and Switchboard.presence returned :free and Turn.has_come returned false)
  }

  // It can spend an interruption only in its turn.
  claim before screen_and_save(_, found) { found is not :free or Turn.has_come returned true }
  claim before rescreen_and_save(again, if_worthy) {
    screen_and_save returned again
      and Turn.wait returned true
      and if has_hung_up returned true {
        if_worthy is :gone
      } else {
        last Switchboard.presence returned found and if_worthy == screening.verdict_for(found)
      }
  }

  presence = session.presence()
  if presence is not :free or turn.has_come() { return screen_and_save(arrival, presence) }
  screened = screen_and_save(arrival, :busy)
  if not screened.verdict.may_yet_ring() or not turn.wait() { return screened }

  if_worthy = if has_hung_up(edit connection, caller) {
    Verdict.gone
  } else {
    screening.verdict_for(session.presence())
  }

  rescreen_and_save(screened, if_worthy)
}

// Looks at what has arrived, without waiting or taking any of it.
fn has_hung_up(edit connection: listener.Connection, caller: SessionId) -> Bool {
  claim never uses listener.Connection.send

  found = connection.wait_for(switchboard.news_for(caller), 0s, () => false) catch _ { return true }
  lines = connection.buffered().split('\n').list()
  found is :peer_closed or lines[..lines.size - 1].any(line => wire.parse(line).verb == "HANGUP")
}

// Returns how it found her. Her phone rings if she was free.
pub fn ring(id: SessionId, arrival: Arrival, worth: Str) -> Presence {
  claim Switchboard.ring returned result
  claim before Switchboard.ring(_, _, rung, _) {
    (rung.id, rung.number, rung.is_always) == (id, arrival.number, arrival.is_always)
  }

  caller = Caller { id, number: arrival.number, is_always: arrival.is_always }
  description = "{worth} {arrival.business}"
  shared_state.change(Board, (board, tx) => board.ring(edit tx, caller, description))
}

// ## Saving a verdict

pub fn log_always_call(arrival: Arrival, presence: Presence) {
  _ = tasks.uncanceled(1m, () => screen_and_save(arrival, presence)) catch refusal {
    Log.line("an always-connect call may not have been logged: {refusal.name}")
  }
}

fn screen_and_save(arrival: Arrival, presence: Presence) -> Screened fails Refusal {
  // No verdict comes back unless the store has confirmed the change.
  claim if succeeds { saved_state.Database.change returned _ }
  claim before State.screen(_, judged, found) { judged == arrival and found == presence }
  claim if succeeds { State.screen returned result }
  claim if fails refusal { save<Screened> failed refusal }

  save(state => {
    claim if fails refusal { State.screen failed refusal }

    state.screen(arrival, presence)
  })
}

fn rescreen_and_save(screened: Screened, if_worthy: Verdict) -> Screened fails Refusal {
  // No new verdict comes back unless the store has confirmed the change.
  claim if succeeds {
    result == screened
      or (saved_state.Database.change returned _ and State.rescreen returned result)
  }

  claim before State.rescreen(_, again, outcome) { again == screened and outcome == if_worthy }

  // Most verdicts stand, and a crowd of callers mustn't wait for a save each.
  saved = database.state()
  if saved.log.calls.get(screened.id) == saved.preview_rescreen(screened, if_worthy) {
    return screened
  }

  save(state => state.rescreen(screened, if_worthy))
}
