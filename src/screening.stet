// The rules that decide one call.
import ./hours { Minute }
import ./phone_number { Number }
import ./points { Score }

// She's free if her phone is signed in and ready, and is neither ringing nor in a call.
pub table Presence | status: Str {
  free             | "free"
  busy             | "busy"  // An ordinary call has the line.
  engaged          | "busy"  // An always-connect call has it.
  away             | "away"
}

// What became of a call. Only the representative is told.
pub table Verdict | counts_in_hindsight: Bool {
  rang            | true
  closed          | false  // It came outside her hours.
  away            | false
  repeat          | true   // This caller had already interrupted her that day.
  spent           | true   // No interruptions were left.
  low             | true   // Its score was under the bar.
  busy            | true   // It would have rung, but for another call.
  imported        | false  // It's from her old phone log, and was never screened.
  gone            | true   // It would have rung, but the caller hung up while it was being saved.
  engaged         | false  // It's an ordinary call, and an always-connect one had the line.
  out             | false  // It's an ordinary call, and she had planned to be out.
}

// A call that's waiting for its turn may yet ring if only its score, or other ordinary calls, have
// kept it from ringing.
pub fn Verdict.may_yet_ring(self) -> Bool { self is :repeat | :spent | :low | :busy }

pub data Call {
  minute: Minute,
  number: Number?,  // This is none if the caller withheld it.
  slate: Int = 0,   // How many times she had forgotten the number when this call was logged.
  business: Text,
  is_always: Bool,
  score: Score,
  bar: Score?,  // This is none if there was no bar to clear.
  verdict: Verdict,
}

// A number and its slate, since a number that she has forgotten comes back as a new caller.
pub type CallerId = (Number?, Int)

pub fn Call.caller(self) -> CallerId { (@number, @slate) }

pub fn Call.spent_an_interruption(self) -> Bool { @verdict is :rang and not @is_always }

pub fn has_interrupted(caller: CallerId, day: [Call]) -> Bool {
  day.any(call => call.spent_an_interruption() and call.caller() == caller)
}

pub data Facts {
  is_always: Bool,
  presence: Presence,
  is_in_hours: Bool,
  is_out: Bool,
  has_interrupted: Bool,
  score: Score,
  bar: Score?,  // This is none if no interruptions are left.
}

pub fn decide(facts: Facts) -> Verdict {
  // Someone on the always-connect list rings exactly when she's free.
  claim if facts.is_always { (result is :rang) == (facts.presence is :free) }

  // Anyone else rings exactly when they clear the bar, in her hours, while she's free and
  // not out, for the first time that day.
  spec clears_bar = facts.bar is some(bar) and facts.score >= bar
  spec may_ring = facts.presence is :free and facts.is_in_hours and not facts.has_interrupted
  claim if not facts.is_always {
    (result is :rang) == (clears_bar and may_ring and not facts.is_out)
  }

  // Hindsight leaves out an ordinary call exactly when it came after hours, while she was out or
  // away, or during an always-connect call.
  claim if not facts.is_always {
    (result is :closed | :away | :imported | :engaged | :out)
      == (not facts.is_in_hours or facts.is_out or facts.presence is :away | :engaged)
  }

  spec is_ordinary_in_hours = not facts.is_always and facts.is_in_hours
  claim (result is :out) == (is_ordinary_in_hours and facts.is_out)
  claim (result is :engaged)
    == (is_ordinary_in_hours and not facts.is_out and facts.presence is :engaged)

  if facts.is_always {
    return if facts.presence is :engaged { :busy } else { verdict_for(facts.presence) }
  }

  if not facts.is_in_hours { return :closed }
  if facts.is_out { return :out }
  if facts.presence is :away | :engaged { return verdict_for(facts.presence) }
  verdict_given_rings(facts.score, facts.bar, facts.has_interrupted, verdict_for(facts.presence))
}

// The part of an ordinary call's verdict that depends on the rings before it, and so the only part
// that's decided again when a call has waited for its turn.
pub fn verdict_given_rings(
  score: Score,
  bar: Score?,
  is_repeat: Bool,
  if_worthy: Verdict,
) -> Verdict {
  if is_repeat { return :repeat }
  least = bar else return :spent
  if score < least { :low } else { if_worthy }
}

// What becomes of a call that deserves to ring.
pub table verdict_for(presence: Presence) -> Verdict {
  :free    => :rang
  :busy    => :busy
  :engaged => :engaged
  :away    => :away
}
