// All that's saved, and the one way to change it.
part change_rules

import error
import time { Date }
import server/rules
import server/saved_state
import server/store
import ./book { Book }
import ./budget { Allowance, Budget }
import ./call_log { CallId, CallLog }
import ./forecast { Forecast }
import ./hours { Hours, Minute, When }
import ./inbox { Inbox }
import ./phone_number { Number }
import ./plans { Plans }
import ./points { Score }
import ./refusal { Refusal }
import ./screening { Call, Facts, Presence, Verdict }
import ./wire

pub type State {
  pub book: Book = Book(),
  pub inbox: Inbox = Inbox(),
  pub hours: Hours = Hours {},
  pub plans: Plans = Plans(),
  pub readonly allowance: Allowance = 5,
  pub readonly log: CallLog = CallLog(),
}

pub State is store.Tables

pub const database = saved_state.Database<State>.new()

pub State is saved_state.Stored {
  // This runs after every change, and nothing is saved if a rule is broken.
  fn rules(before: State, after: State, edit tx: saved_state.Tx) {
    rings_are_paid_for = after.log.calls.all_changes(before.log.calls, ((date, _), was, now) => {
      // A change of score can't alter a day's count of rings. Skipping those keeps imports fast,
      // since one import can lower every other call that its number has that day.
      keeps_verdict = (was?.verdict, was?.is_always) == (now?.verdict, now?.is_always)
      keeps_verdict or after.log.adds_up_on(date)
    })
      and after.log.budgets.all_changes(
        before.log.budgets,
        (date, _, _) => after.log.adds_up_on(date),
      )
    tx.guard_rule("each ordinary call that rang has spent an interruption", rings_are_paid_for)

    // These are proved for every change, and never run. change_rules.stet says what they mean.
    proved require keeps_allowances(before, after)
    proved require spends_within_allowances(before.log, after.log)
    proved require if before.log.pays_for_rings() { after.log.pays_for_rings() }
    proved require keeps_scores(before.log, after.log)
    proved require repeats_score_no_more(before.log, after.log)
    proved require spares_her_while_out(before, after)
    proved require rings_late_only_if_it_waited(before.log, after.log)
    proved require plans_change_alone(before, after)
    proved require if before.log.has_no_future_slates() { after.log.has_no_future_slates() }
    proved require forgets_for_good(before.log, after.log)
    proved require forgets_one_number_alone(before, after)
    proved require keeps_messages(before, after)
    proved require keeps_room_for_her_callers(before, after)
    proved require never_reuses_a_message_id(before.inbox, after.inbox)
  }
}

// Runs `apply` on a draft of the State, and waits until its edits are on disk. If it's refused,
// they're discarded.
pub fn save<T: Copy + Owned>(apply: pure fn(edit State) -> T fails Refusal uses nothing) -> T
    fails Refusal {
  database.change(rules.no_caller(), (state, _) => apply(edit state)) catch error.Error(failure) {
    Log.line("can't save a change: {failure}")
    fail Refusal.down
  }
}

// ## The day's budget

pub fn State.budget_on(self, date: Date) -> Budget {
  @log.budgets.get(date) else Budget(@allowance)
}

pub fn State.forecast(self, today: Date) -> Forecast {
  @log.forecast(today, @hours).without(@plans.time_out(today))
}

// Returns none if no interruptions are left.
pub fn State.bar(self, at: When) -> Score? {
  @forecast(at.date).bar(at.minute, @budget_on(at.date).left())
}

// With the same hours, plans and past days, and at the same time, more left never means a higher
// bar.
pub proof fn more_left_never_raises_the_bar(fewer: State, more: State, at: When) {
  require fewer.hours == more.hours and fewer.log.has_same_past(more.log, at.date)
  require identical(fewer.plans, more.plans)
  require fewer.budget_on(at.date).left() <= more.budget_on(at.date).left()

  claim if fewer.bar(at) is some(high) { more.bar(at) is some(low) and low <= high }

  call_log.forecast_ignores_today(fewer.log, more.log, at.date, fewer.hours)
}

// With the same hours and past days, at the same time and with as many left, being out for more of
// the day never means a higher bar.
pub proof fn more_time_out_never_raises_the_bar(less: State, more: State, at: When) {
  require less.hours == more.hours and less.log.has_same_past(more.log, at.date)
  require less.budget_on(at.date).left() == more.budget_on(at.date).left()
  require every minute: Minute {
    if less.plans.is_out(at.date, minute) { more.plans.is_out(at.date, minute) }
  }

  claim if less.bar(at) is some(high) { more.bar(at) is some(low) and low <= high }

  call_log.forecast_ignores_today(less.log, more.log, at.date, less.hours)
  forecast.more_time_out_never_raises_the_bar(
    less.log.forecast(at.date, less.hours),
    less.plans.time_out(at.date),
    more.plans.time_out(at.date),
    at.minute,
    less.budget_on(at.date).left(),
  )
}

pub inline fn State.set_allowance(edit self, today: Date, allowance: Allowance) {
  // It applies at once, and leaves past days alone.
  claim @allowance == allowance
  claim every date: Date {
    if date >= today {
      @budget_on(date).chosen() == allowance
    } else {
      @log.budgets.row(date) == (old @log).budgets.row(date)
    }
  }

  @allowance = allowance
  @log.set_allowance(today, allowance)
}

// ## Calls
//
// The changes are `inline` so that the proofs of `State.rules` see all that they do.

pub data Arrival { at: When, number: Number?, business: Text, is_always: Bool }

pub data Screened {
  id: CallId,
  score: Score,
  verdict: Verdict,
  bars: List<Score>,  // An ordinary call's bar when it came, for each count of interruptions left.
}

// Reads a caller's number, followed by their business.
pub fn State.parse_arrival(self, at: When, text: Str) -> Arrival fails Refusal {
  // A call is always-connect exactly when the number that it gave is on the list.
  claim if succeeds {
    result.is_always == (result.number is some(known) and @book.always.row(known) is not none)
  }

  claim if succeeds {
    result.at == at and (phone_number.show(result.number), result.business) == wire.first_word(text)
  }

  // It's refused only for how the number is written, and so never for one that's on the list.
  claim fails == phone_number.parse_caller(wire.first_word(text).0) fails
  claim if fails { fails :number }
  claim every known: Number {
    if wire.first_word(text).0 == known { succeeds and result.number == known }
  }

  (word, business) = wire.first_word(text)
  number = phone_number.parse_caller(word)
  Arrival { at, number, business, is_always: number is some(known) and @book.always.has(known) }
}

// Decides a call and logs it. If it's an ordinary one that should ring, that spends an
// interruption.
pub inline fn State.screen(edit self, arrival: Arrival, presence: Presence) -> Screened
    fails Refusal {
  spec is_out = (old @plans).is_out(arrival.at.date, arrival.at.minute)

  // It's refused only if the log has no room for its number.
  claim fails
    == (old @log).is_full_for(arrival.at.date, arrival.number, (old @book).knows(arrival.number))
  claim if fails { fails :full }

  // What's logged is this call, with the score that it's due and the verdict that's returned.
  claim if succeeds {
    @log.calls.row(result.id) is some(call)
      and is_record_of(arrival, result.id, call)
      and (old self).is_due(arrival.at.date, call)
      and call.verdict is not :imported
      and (call.score, call.verdict) == (result.score, result.verdict)
  }

  // An ordinary call is logged with the bar for its minute and for what its day had left.
  claim if succeeds and not arrival.is_always {
    @log.calls.row(result.id) is some(call) and call.bar == (old self).bar(arrival.at)
  }

  // The bars that it's given for later are those of its minute.
  claim if succeeds and not arrival.is_always {
    result.bars == (old self).forecast(arrival.at.date).bars(arrival.at.minute)
  }

  // It's told to ring exactly when its logged score reaches its logged bar, in her hours, while
  // she's free and not out, and its number hasn't interrupted her that day with a call that she
  // still remembers.
  claim if succeeds and not arrival.is_always and @log.calls.row(result.id) is some(call) {
    clears_bar = call.bar is some(bar) and call.score >= bar
    may_ring = presence is :free and not is_out and (old @hours).covers(arrival.at)
    (result.verdict is :rang)
      == (clears_bar and may_ring and not (old self).has_interrupted(arrival))
  }

  // It's logged as one that hindsight leaves out exactly when it's after hours, she's out or
  // away, or an always-connect call has the line.
  claim if succeeds and not arrival.is_always {
    (result.verdict is :closed | :away | :imported | :engaged | :out)
      == (not (old @hours).covers(arrival.at) or is_out or presence is :away | :engaged)
  }

  claim if succeeds {
    is_ordinary_in_hours = not arrival.is_always and (old @hours).covers(arrival.at)
    (result.verdict is :out) == (is_ordinary_in_hours and is_out)
      and (result.verdict is :engaged)
        == (is_ordinary_in_hours and not is_out and presence is :engaged)
  }

  // Its day spends one interruption if it's an ordinary call that's told to ring, and else none.
  claim if succeeds {
    cost = Int(result.verdict is :rang and not arrival.is_always)
    @budget_on(arrival.at.date).spent == (old self).budget_on(arrival.at.date).spent + cost
  }

  // An ordinary call isn't told to ring unless its day had an interruption left.
  claim if succeeds and result.verdict is :rang and not arrival.is_always {
    (old self).budget_on(arrival.at.date).left() > 0
  }

  Arrival { at, number, business, is_always } = arrival
  today = @log.calls_on(at.date)
  score = call_log.limit_screened(@first_score(arrival), number, today)
  bars: List<Score> = if is_always { [] } else { @forecast(at.date).bars(at.minute) }
  bar = if is_always { none } else { forecast.bar_among(bars, @budget_on(at.date).left()) }
  slate = @log.slate_of(number)
  verdict = screening.decide(Facts {
    is_always,
    presence,
    is_in_hours: @hours.covers(at),
    is_out: @plans.time_out(at.date).covers(at.minute),
    has_interrupted: screening.has_interrupted((number, slate), today),
    score,
    bar,
  })

  call = Call { minute: at.minute, number, slate, business, is_always, score, bar, verdict }
  Screened { id: @log.add(at.date, @allowance, call, @book.knows(number)), score, verdict, bars }
}

// Decides a logged call again, now that those ahead of it are settled. All else is as the call
// found it, whatever she has planned or forgotten since. `if_worthy` is its verdict if it deserves
// to ring.
pub inline fn State.rescreen(edit self, screened: Screened, if_worthy: Verdict) -> Screened {
  spec left = (old self).budget_on(screened.id.0).left()

  // It's logged with the verdict that's returned, and with its own bar for what's now left.
  claim result == Screened { ..screened, verdict: result.verdict }
  claim (old @log).calls.row(screened.id) is some(was)
    and @log.calls.row(screened.id) is some(call)
    and call == Call { ..was, bar: call.bar, verdict: result.verdict }
    and if left == 0 { call.bar is none } else { call.bar == screened.bars.get(left - 1) }

  // It's told to ring exactly when it can, it reaches that bar and its caller hasn't rung that day.
  claim if @log.calls.row(screened.id) is some(call) {
    clears_bar = call.bar is some(bar) and call.score >= bar
    has_rung = any id: CallId {
      id.0 == screened.id.0
        and (old @log).calls.row(id) is some(other)
        and (other.number, other.slate) == (call.number, call.slate)
        and other.verdict is :rang
        and not other.is_always
    }

    (result.verdict is :rang) == (if_worthy is :rang and clears_bar and not has_rung)
  }

  // Any other verdict is for its score, the allowance or a repeat.
  claim result.verdict == if_worthy or result.verdict is :repeat | :spent | :low

  call = @preview_rescreen(screened, if_worthy)
  @log.revise_verdict(screened.id, call.bar, call.verdict)
  Screened { ..screened, verdict: call.verdict }
}

// Returns what `rescreen` would log, and changes nothing.
pub fn State.preview_rescreen(self, screened: Screened, if_worthy: Verdict) -> Call {
  date = screened.id.0
  call = @log.calls.get(screened.id) else panic("the call was just logged")
  bar = forecast.bar_among(screened.bars, @budget_on(date).left())

  // The call keeps the slate that it came on, so a FORGET during its wait leaves a repeat a repeat.
  // Otherwise one caller could ring twice, and the points won could pass the best in hindsight.
  has_interrupted = screening.has_interrupted(call.caller(), @log.calls_on(date))
  Call {
    ..call,
    bar,
    verdict: screening.verdict_given_rings(call.score, bar, has_interrupted, if_worthy),
  }
}

// Logs a call that came before the relay was in use, so that the forecast can learn from it.
pub inline fn State.import_call(edit self, arrival: Arrival) fails Refusal {
  // It gets the score that it's due, and isn't taken to have rung.
  claim if succeeds {
    any id: CallId {
      (old @log).calls.row(id) is none
        and @log.calls.row(id) is some(call)
        and is_record_of(arrival, id, call)
        and (old self).is_due(arrival.at.date, call)
        and call.verdict is :imported
        and every other: CallId {
          // Its number's imports for later that day are held to it, and no other call changes.
          other == id
            or other.0 != id.0
            or @log.calls.row(other)
              == (old @log).lowered(other, call.minute, call.number, call.score)
        }
    }
  }

  Arrival { at, number, business, is_always } = arrival
  call = Call {
    minute: at.minute,
    number,
    slate: @log.slate_of(number),
    business,
    is_always,
    score: @first_score(arrival),
    bar: none,
    verdict: :imported,
  }

  @log.add_import(at.date, @allowance, call, @book.knows(number))
}

// Returns what the call would score if it were its number's first. repeat_limit.stet may lower
// that. A withheld number scores nothing, since its repeat calls couldn't be told from first ones.
fn State.first_score(self, arrival: Arrival) -> Score {
  @book.score(arrival.number else return 0, arrival.business)
}

pub fn State.withdraw_ring(edit self, id: CallId, verdict: Verdict) {
  require verdict is not :rang

  @log.withdraw_ring(id, verdict)
}

pub fn State.forget(edit self, number: Number) fails Refusal {
  claim before CallLog.forget(_, forgotten) { forgotten == number }
  claim if succeeds { CallLog.forget returned _ }

  @log.forget(number)
}

// ## Terms for the claims

spec fn is_record_of(arrival: Arrival, id: CallId, call: Call) -> Bool {
  (id.0, call.minute) == (arrival.at.date, arrival.at.minute)
    and (call.number, call.business) == (arrival.number, arrival.business)
    and call.is_always == arrival.is_always
}

// A new call is due the least of what a first call would score and what those that limit it did.
spec fn State.is_due(self, date: Date, new: Call) -> Bool {
  number = new.number else return new.score == 0
  first_score = @book.score(number, new.business)
  is_an_earlier_score = any id: CallId {
    @log.limits(id, date, new) and @log.calls.row(id)?.score == new.score
  }

  new.score <= first_score
    and @log.is_within_limits(date, new)
    and (new.score == first_score or is_an_earlier_score)
}

// Only a call on the number's current slate counts, and those are the ones that she remembers
// (`call_log.remembers_the_current_slate`).
spec fn State.has_interrupted(self, arrival: Arrival) -> Bool {
  any id: CallId {
    id.0 == arrival.at.date
      and @log.calls.row(id) is some(call)
      and (call.number, call.slate) == (arrival.number, @log.slate_of(arrival.number))
      and call.verdict is :rang
      and not call.is_always
  }
}
