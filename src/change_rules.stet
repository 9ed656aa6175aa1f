// What every change to the saved state has to keep true. `State.rules` has these proved for each
// change that the program can make, including any that's added later. They never run.
import ./call_log { CallId, CallLog }

// ## Scores

// A logged call keeps its number and its score for as long as its day is kept.
pub spec fn keeps_scores(before: CallLog, after: CallLog) -> Bool {
  every id: CallId {
    if before.calls.row(id) is some(was) and not after.has_forgotten(before, id.0) {
      after.calls.row(id) is some(call) and call.number == was.number and call.score == was.score
    }
  }
}

// A new call scores no more than any that its number has already made that day.
pub spec fn repeats_score_no_more(before: CallLog, after: CallLog) -> Bool {
  every id: CallId {
    if before.calls.row(id) is none and after.calls.row(id) is some(call) {
      before.has_no_score_under(call.score, id.0, call.number)
    }
  }
}
