// Gives back the interruption that was saved for a call which then didn't ring. If that can't be
// saved, it's owed, and no ordinary call has a turn until it has been.
import tasks
import ./call_log { CallId }
import ./screening { Verdict }
import ./state { save, State }
import ./turns { Refund }

const time_between_tries = 1s

// `verdict` is why the call didn't ring.
pub fn refund(id: CallId, verdict: Verdict) {
  claim before State.withdraw_ring(_, withdrawn, logged) { withdrawn == id and logged == verdict }

  // It's either saved or left owing.
  claim turns.set_owed.calls.size == 1
  claim before turns.set_owed(owed) {
    if owed is some(left) { left == Refund { id, verdict } } else { save<()> returned _ }
  }

  save(state => state.withdraw_ring(id, verdict)) catch _ {
    Log.line("a call that didn't ring will be refunded once saving works again")
    return turns.set_owed(Refund { id, verdict })
  }

  turns.set_owed(none)
}

// This runs for as long as the server does.
pub fn retry_owed() {
  claim before refund(id, verdict) {
    last turns.owed returned some(owed) and owed == Refund { id, verdict }
  }

  while tasks.sleep(time_between_tries) is :woke {
    if turns.owed() is some(owed) { refund(owed.id, owed.verdict) }
  }
}
