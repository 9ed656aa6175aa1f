// The limit on a repeat's score, so that nobody gains by trying one story after another. A call
// gets `first_score`, which is what a first call would score, unless its number has scored less on
// that date. Screened calls and imports differ only in which of the number's calls count.
part of call_log

// A screened call is limited by all of its number's calls in `day`, even one that's forgotten or
// has a later time.
pub fn limit_screened(first_score: Score, number: Number?, day: [Call]) -> Score {
  lowest_score(first_score, number, day)
}

// Logs an import, which comes with its first score. Imports count by their times, so it's limited
// by its number's calls up to its minute, and limits those that were imported for later.
pub inline fn CallLog.add_import(
  edit self,
  date: Date,
  allowance: Allowance,
  take call: Call,
  is_known: Bool,
) fails Refusal {
  proved require call.verdict is :imported

  (minute, number) = (call.minute, copy call.number)
  own = @calls_on(date).filter(other => other.number == number)
  limiting = own.filter(other => other.minute <= minute and not @is_forgotten_import(other))
  score = lowest_score(call.score, number, limiting)

  // The calls that were picked are the ones that `limits` describes.
  prove @is_within_limits(date, Call { ..call, score })
  prove score == call.score
    or any id: CallId { @limits(id, date, call) and @calls.row(id)?.score == score }

  _ = @add(date, allowance, Call { ..call, score }, is_known)

  // This test is only for speed. It spares most imports another pass over the whole day.
  if own.any(other => other.minute > minute) { @lower_later_imports(date, minute, number, score) }
}

// One of these limits no new import, so that she can put a bad import right.
fn CallLog.is_forgotten_import(self, call: Call) -> Bool {
  call.verdict is :imported and @is_forgotten(call)
}

fn lowest_score(first_score: Score, number: Number?, limiting: [Call]) -> Score {
  // Calling again does no better than a first call would, or than any of those calls did.
  claim result <= first_score
  claim every call in limiting {
    if call.number == number { result <= call.score }
  }

  // Nobody is marked down any further than that, or for someone else's call.
  claim result == first_score
    or any call in limiting { call.number == number and call.score == result }

  var lowest = first_score
  for call in limiting {
    if call.number == number { lowest = min(lowest, call.score) }
  }

  lowest
}

// Holds the number's imports from later on that date to the score of a call at `minute`. A
// forgotten one keeps its score.
fn CallLog.lower_later_imports(
  edit self,
  date: Date,
  minute: Minute,
  number: Number?,
  score: Score,
) {
  claim identical(self, CallLog { ..old self, calls: @calls })
  claim every id: CallId {
    @calls.row(id)
      == if id.0 == date {
        (old self).lowered(id, minute, number, score)
      } else {
        (old @calls).row(id)
      }
  }

  claim if (old self).pays_for_rings() { @pays_for_rings() }

  ids = @calls.all().under(date).keys()
  for done, id in ids {
    invariant identical(self, CallLog { ..old self, calls: @calls })
    invariant every other: CallId {
      @calls.row(other)
        == if ids[..done].has(other) {
          (old self).lowered(other, minute, number, score)
        } else {
          (old @calls).row(other)
        }
    }

    is_too_high = @calls.read(id, call => {
      is_later_import = call.number == number and call.minute > minute and call.verdict is :imported
      is_later_import and call.score > score and not @is_forgotten(call)
    })

    if is_too_high == true {
      _ = @calls.update(id, call => { call.score = score })
    }
  }

  prove every day: Date { @rings_on(day) == (old self).rings_on(day) } by {
    rings_differ_at(old self, self, day, 0)
  }
}

// ## Terms for the claims

// A new call is limited by all of its number's calls on its date, but an import only by those that
// weren't later in the day, and by no forgotten import.
pub spec fn CallLog.limits(self, id: CallId, date: Date, new: Call) -> Bool {
  id.0 == date
    and @calls.row(id) is some(call)
    and call.number == new.number
    and if new.verdict is :imported {
      call.minute <= new.minute and (call.verdict is not :imported or not @is_forgotten(call))
    }
}

pub spec fn CallLog.is_within_limits(self, date: Date, new: Call) -> Bool {
  every id: CallId {
    if @limits(id, date, new) and @calls.row(id) is some(call) { new.score <= call.score }
  }
}

// What a logged call becomes when one is imported for its date, with that minute, number and score.
pub spec fn CallLog.lowered(
  self,
  id: CallId,
  minute: Minute,
  number: Number?,
  score: Score,
) -> Call? {
  call = try @calls.row(id)
  is_held = call.verdict is :imported and call.number == number and minute < call.minute
  if is_held and not @is_forgotten(call) {
    Call { ..call, score: min(call.score, score) }
  } else {
    call
  }
}
