// What every change to the saved state has to keep true. `State.rules` has these proved for each
// change that the program can make, including any that's added later. They never run.
part of state

// ## The allowance

// A day starts with her allowance, and keeps it until she sets another. A change that logs or
// corrects a call never sets one.
spec fn keeps_allowances(before: State, after: State) -> Bool {
  leaves_calls_alone = identical(after.log.calls, before.log.calls)
  (after.allowance == before.allowance or leaves_calls_alone) and every date: Date {
    if after.log.budgets.row(date) is some(budget) {
      budget.chosen() == (before.log.budgets.row(date)?.chosen() else before.allowance)
        or (budget.chosen() == after.allowance and leaves_calls_alone)
    }
  }
}

// A day's spending never rises past the allowance that she set for it.
spec fn spends_within_allowances(before: CallLog, after: CallLog) -> Bool {
  every date: Date {
    if after.budgets.row(date) is some(budget) {
      budget.spent <= max(budget.chosen(), before.budgets.row(date)?.spent else 0)
    }
  }
}

// `State.rules` has each change keep this true, so it always is.
pub proof fn a_new_log_pays_for_rings() { claim State {}.log.pays_for_rings() }

// ## Scores

// A logged call keeps its number and its score for as long as its day is kept, except that the
// score of an import that she hasn't forgotten may fall.
spec fn keeps_scores(before: CallLog, after: CallLog) -> Bool {
  every id: CallId {
    if before.calls.row(id) is some(was) and not after.has_erased(before, id.0) {
      may_fall = was.verdict is :imported and not before.is_forgotten(was)
      after.calls.row(id) is some(call)
        and call.number == was.number
        and (call.score == was.score or (may_fall and call.score < was.score))
    }
  }
}

// A new call scores no more than any of its number's that limit it.
spec fn repeats_score_no_more(before: CallLog, after: CallLog) -> Bool {
  every id: CallId {
    if before.calls.row(id) is none and after.calls.row(id) is some(call) {
      before.is_within_limits(id.0, call)
    }
  }
}

// ## Plans

// An ordinary call that finds her out is logged with a verdict that doesn't ring and that hindsight
// leaves out, and its day spends nothing on it.
spec fn spares_her_while_out(before: State, after: State) -> Bool {
  every id: CallId {
    if before.log.calls.row(id) is none and after.log.calls.row(id) is some(call) {
      if not call.is_always and before.plans.is_out(id.0, call.minute) {
        call.verdict is :out | :closed | :imported
          and after.budget_on(id.0).spent == before.budget_on(id.0).spent
      }
    }
  }
}

// Nor does it ring later. A logged call comes to ring only if it was ordinary, and had been turned
// away for its score or for other calls.
spec fn rings_late_only_if_it_waited(before: CallLog, after: CallLog) -> Bool {
  every id: CallId {
    if before.calls.row(id) is some(was) and after.calls.row(id)?.verdict == Verdict.rang {
      was.verdict is :rang or (not was.is_always and was.verdict is :repeat | :spent | :low | :busy)
    }
  }
}

// A change to her plans edits nothing else, and so never a logged call.
spec fn plans_change_alone(before: State, after: State) -> Bool {
  identical(after.plans, before.plans) or identical(after, State { ..before, plans: after.plans })
}

// ## Forgetting a caller

// `State.rules` has each change keep this true too.
pub proof fn a_new_log_has_no_future_slates() { claim State {}.log.has_no_future_slates() }

// A forgotten call stays forgotten, and a new one starts out remembered.
spec fn forgets_for_good(before: CallLog, after: CallLog) -> Bool {
  every id: CallId {
    if after.calls.row(id) is some(call) {
      if before.calls.row(id) is some(was) {
        call.slate == was.slate and (after.is_forgotten(call) or not before.is_forgotten(was))
      } else {
        not after.is_forgotten(call)
      }
    }
  }
}

// A change that forgets a number forgets no other, and edits nothing else: no call, budget or
// message, and nothing in her book or her plans.
spec fn forgets_one_number_alone(before: State, after: State) -> Bool {
  (was, now) = (before.log, after.log)
  changes_nothing_else = identical(after, State { ..before, log: now })
    and identical(now.calls, was.calls)
    and identical(now.budgets, was.budgets)
  every number: Number {
    now.slates.row(number) == was.slates.row(number)
      or (now.slates.differs_only_at(was.slates, number) and changes_nothing_else)
  }
}

// ## Messages

// No message is ever edited. One is removed only by a change that does nothing else, and so never
// to make room, or along with its day or its account.
spec fn keeps_messages(before: State, after: State) -> Bool {
  (was, now) = (before.inbox.messages, after.inbox.messages)
  changes_nothing_else = identical(after, State { ..before, inbox: after.inbox })
  every id: Int {
    was.row(id) is none
      or now.row(id) == was.row(id)
      or (now.row(id) is none and now.differs_only_at(was, id) and changes_nothing_else)
  }
}

// However many messages strangers leave, they never take one of the inbox's last 1,000 places.
spec fn keeps_room_for_her_callers(before: State, after: State) -> Bool {
  (was, now) = (before.inbox.messages, after.inbox.messages)
  every id: Int {
    if was.row(id) is none and now.row(id) is some(message) {
      now.size() <= 10_000 or before.book.knows(message.number)
    }
  }
}

// So a DELETE that's repeated can't remove a newer message.
spec fn never_reuses_a_message_id(before: Inbox, after: Inbox) -> Bool {
  before.last_id <= after.last_id and every id: Int {
    if before.messages.row(id) is none and after.messages.row(id) is not none {
      before.last_id < id <= after.last_id
    }
  }
}
