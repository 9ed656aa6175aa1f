// What every change to the saved state has to keep true. `State.rules` has these proved for each
// change that the program can make, including any that's added later. They never run.
part of state

// ## The allowance

// A day starts with her allowance, and keeps it until she sets another. A change that logs or
// corrects a call never sets one.
spec fn keeps_allowances(before: State, after: State) -> Bool {
  leaves_calls_alone = identical(after.log.calls, before.log.calls)
  (after.allowance == before.allowance or leaves_calls_alone) and every date: Date {
    if after.log.budgets.row(date) is some(budget) {
      budget.chosen() == (before.log.budgets.row(date)?.chosen() else before.allowance)
        or (budget.chosen() == after.allowance and leaves_calls_alone)
    }
  }
}

// A day's spending never rises past the allowance that she set for it.
spec fn spends_within_allowances(before: CallLog, after: CallLog) -> Bool {
  every date: Date {
    if after.budgets.row(date) is some(budget) {
      budget.spent <= max(budget.chosen(), before.budgets.row(date)?.spent else 0)
    }
  }
}

// `State.rules` has each change keep this true, so it always is.
pub proof fn a_new_log_pays_for_rings() { claim State {}.log.pays_for_rings() }

// ## Scores

// A logged call keeps its number and its score for as long as its day is kept.
spec fn keeps_scores(before: CallLog, after: CallLog) -> Bool {
  every id: CallId {
    if before.calls.row(id) is some(was) and not after.has_forgotten(before, id.0) {
      after.calls.row(id) is some(call) and call.number == was.number and call.score == was.score
    }
  }
}

// A new call scores no more than any that its number has already made that day.
spec fn repeats_score_no_more(before: CallLog, after: CallLog) -> Bool {
  every id: CallId {
    if before.calls.row(id) is none and after.calls.row(id) is some(call) {
      before.has_no_score_under(call.score, id.0, call.number)
    }
  }
}
