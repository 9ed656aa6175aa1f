// Each day's calls and its budget. They change together, so that a budget has spent exactly one
// interruption for each ordinary call that rang.
part repeat_limit

import time { Date }
import server/store
import ./budget { Allowance, Budget }
import ./forecast { Forecast, Prospect }
import ./hours { Hours, Minute }
import ./phone_number { Number }
import ./points { Score }
import ./refusal { Refusal }
import ./screening { Call, Verdict }

const days_in_forecast = 20
const max_days = 366
const max_calls_in_a_day = 3_000
const places_kept_for_known_numbers = 1_000  // so that a flood of strangers can't shut them out
const max_calls_from_a_number = 50           // in a day, so that one redialer can't fill the log

// The date, and how many calls came before this one on that date.
pub type CallId = (Date, Int)

pub type CallLog {
  pub readonly budgets: store.Table<Date, Budget> = store.Table(max_rows: max_days),
  pub readonly calls: store.Table<CallId, Call> =
    store.Table(max_rows: max_days * max_calls_in_a_day),
  // How many times she has forgotten each number. Its calls on earlier slates are the forgotten
  // ones, so forgetting rewrites no call.
  pub readonly slates: store.Table<Number, Int> = store.Table(),
}

pub CallLog is store.Tables

pub fn CallLog.new() -> CallLog { CallLog {} }

pub fn CallLog.calls_on(self, date: Date) -> List<Call> {
  // It has all of that day's calls, and no others.
  claim every id: CallId {
    if id.0 == date and @calls.row(id) is some(call) { result.has(call) }
  }

  claim every call in result {
    any id: CallId { id.0 == date and @calls.row(id) == call }
  }

  @calls.all().under(date).values()
}

pub fn CallLog.adds_up_on(self, date: Date) -> Bool {
  @calls_on(date).count(call => call.spent_an_interruption()) == (@budgets.get(date)?.spent else 0)
}

// ## Forgetting a caller

// Returns the slate that the number's next call goes on.
pub fn CallLog.slate_of(self, caller: Number?) -> Int { @slates.get(caller else return 0) else 0 }

pub fn CallLog.is_forgotten(self, call: Call) -> Bool { call.slate < @slate_of(call.number) }

// The calls that she remembers are exactly those on their number's current slate.
pub proof fn remembers_the_current_slate(log: CallLog, id: CallId) {
  require log.has_no_future_slates()

  claim if log.calls.row(id) is some(call) {
    (call.slate == log.slate_of(call.number)) == not log.is_forgotten(call)
  }
}

pub fn CallLog.remembered_on(self, date: Date) -> List<Call> {
  claim result == @calls_on(date).filter(call => not @is_forgotten(call))

  var calls = @calls_on(date)
  calls.retain(call => not @is_forgotten(call))
  calls
}

pub fn CallLog.forget(edit self, number: Number) fails Refusal {
  // It's refused exactly when the number has no logged call, and then changes nothing.
  claim fails == every id: CallId { (old @calls).row(id)?.number != number }
  claim if fails { fails :missing and identical(self, old self) }

  // It forgets all of that number's calls, and no others.
  claim if succeeds and (old self).has_no_future_slates() {
    every id: CallId {
      if @calls.row(id) is some(call) {
        @is_forgotten(call) == (call.number == number or (old self).is_forgotten(call))
      }
    }
  }

  if not @has_call_from(number) { fail :missing }
  @slates.put(number, @slate_of(number) + 1)
}

fn CallLog.has_call_from(self, number: Number) -> Bool {
  @calls.all().any(row => row.read(call => call.number == number))
}

// ## Learning from past days

// Uses the latest working days on which anyone called, even if she has forgotten them since.
pub fn CallLog.forecast(self, today: Date, schedule: Hours) -> Forecast {
  dates = @dates_before(today).filter(date => schedule.covers_date(date))
  latest = dates.last_items(days_in_forecast)
  Forecast(latest.map(date => prospects_among(@remembered_on(date), schedule)))
}

fn CallLog.dates_before(self, today: Date) -> List<Date> {
  claim every date: Date {
    result.has(date) == (date < today and @budgets.row(date) is not none)
  }

  claim every later in 0..result.size {
    every earlier in 0..later { result[earlier] < result[later] }
  }

  @budgets.all().keys().filter(date => date < today)
}

// Nothing about today moves the forecast, whether it's the allowance, what's spent or who called.
// Nor does a forgotten call.
pub proof fn forecast_ignores_today(a: CallLog, b: CallLog, today: Date, schedule: Hours) {
  require a.has_same_past(b, today)

  claim a.forecast(today, schedule) == b.forecast(today, schedule)

  same_members_sorted(a.dates_before(today), b.dates_before(today), (x, y) => x < y)
}

// Only a number's first call in her hours counts, or a redialer would look like a crowd and raise
// the bar for everyone. That goes by their times, and within a minute by the order logged.
fn prospects_among(take calls: List<Call>, schedule: Hours) -> List<Prospect> {
  calls.sort_by_int(call => call.minute)
  var prospects = List<Prospect>(), seen = Set<Number>()
  for call in calls {
    number = call.number else continue
    if not call.is_always and schedule.covers_minute(call.minute) and seen.add(number) {
      prospects.push(Prospect { minute: call.minute, score: call.score })
    }
  }

  prospects
}

// ## Writing

// `allowance` is the day's, if this is its first call. `is_known` says that its number is in her
// book.
pub fn CallLog.add(
  edit self,
  date: Date,
  allowance: Allowance,
  take call: Call,
  is_known: Bool,
) -> CallId fails Refusal {
  claim fails == (old self).is_full_for(date, (old call).number, is_known)
  claim if fails { fails :full }

  // The call is logged as it was given, in a new place under its date.
  claim if succeeds {
    result.0 == date and (old @calls).row(result) is none and @calls.row(result) == old call
  }

  // Every other call stays as it was, unless its whole day makes way for this one.
  claim if succeeds {
    every id: CallId {
      if @has_erased(old self, id.0) {
        id.0 < date and @calls.row(id) is none
      } else {
        id == result or @calls.row(id) == (old @calls).row(id)
      }
    }
  }

  // The day pays for the call if it's an ordinary one that rings, and no other day is touched.
  claim if succeeds {
    was = (old @budgets).row(date) else Budget(allowance)
    @budgets.row(date) is some(budget)
      and budget.chosen() == was.chosen()
      and budget.spent == was.spent + Int((old call).spent_an_interruption())
      and (budget.spent == was.spent or budget.spent <= budget.chosen())
  }

  claim if succeeds {
    every day: Date {
      day == date
        or @budgets.row(day) == (old @budgets).row(day)
        or (@has_erased(old self, day) and day < date)
    }
  }

  claim if succeeds and (old self).pays_for_rings() { @pays_for_rings() }

  earlier = @calls_on(date)
  repeats = earlier.count(other => other.number == call.number)
  places = max_calls_in_a_day - if is_known { 0 } else { places_kept_for_known_numbers }
  if earlier.size >= places or repeats >= max_calls_from_a_number { fail :full }
  if not @budgets.has(date) { @make_room_for(date) }

  var budget = @budgets.get(date) else Budget(allowance)
  if call.spent_an_interruption() { budget.spend() }
  @budgets.put(date, budget)
  @calls.insert((date, earlier.size), call)

  // This day's rings move by this call, an erased day has none, and the rest keep theirs.
  proof rings_differ_at(old self, self, date, earlier.size)
  prove every day: Date {
    if @has_erased(old self, day) { @rings_on(day) == 0 }
  }

  prove every day: Date {
    if day != date and not @has_erased(old self, day) { @rings_on(day) == (old self).rings_on(day) }
  } by {
    rings_differ_at(old self, self, day, 0)
  }

  (date, earlier.size)
}

// Days are erased by their number and not by their age, so that a wrong clock can't erase them
// all.
fn CallLog.make_room_for(edit self, date: Date) fails Refusal {
  proved require @budgets.row(date) is none
  claim fails == (old self).is_too_old(date)
  claim if fails { fails :full }
  claim every day: Date {
    @budgets.row(day) == (old @budgets).row(day) or (@has_erased(old self, day) and day < date)
  }

  claim every id: CallId {
    @calls.row(id) == if @has_erased(old self, id.0) { none } else { (old @calls).row(id) }
  }

  if @budgets.size() < max_days { return }
  oldest = @budgets.all().keys()[0]
  prove every other: Date { @budgets.row(other) is none or oldest <= other }
  if date < oldest { fail :full }
  prove oldest < date
  @budgets.remove(oldest)
  _ = @calls.remove_range(:under(oldest))
  prove every id: CallId { id.0 == oldest or @calls.row(id) == (old @calls).row(id) }
  prove every id: CallId { id.0 != oldest or @calls.row(id) is none }
}

// Gives a new bar and verdict to an ordinary call that was turned away for now.
pub fn CallLog.revise_verdict(edit self, id: CallId, bar: Score?, verdict: Verdict) {
  // Only that call changes, and its day pays for it if it's now to ring.
  claim (old @calls).row(id) is some(was)
    and not was.is_always
    and was.verdict is :repeat | :spent | :low | :busy
    and @calls.row(id) == Call { ..was, bar, verdict }
  claim @calls.differs_only_at(old @calls, id) and @budgets.differs_only_at(old @budgets, id.0)
  claim (old @budgets).row(id.0) is some(was)
    and @budgets.row(id.0) is some(budget)
    and budget.chosen() == was.chosen()
    and budget.spent == was.spent + Int(verdict is :rang)
    and (budget.spent == was.spent or budget.spent <= budget.chosen())
  claim if (old self).pays_for_rings() { @pays_for_rings() }

  call = @calls.get(id) else panic("the call was just logged")
  if call.is_always or not call.verdict.may_yet_ring() {
    panic("only a call that waited for its turn is revised")
  }

  var budget = @budgets.get(id.0) else panic("a logged day has a budget")
  if verdict is :rang { budget.spend() }
  @replace_call(id, Call { ..call, bar, verdict }, budget)
}

// Corrects a call that was logged as ringing, but then didn't.
pub fn CallLog.withdraw_ring(edit self, id: CallId, verdict: Verdict) {
  require verdict is not :rang

  // Only that call changes, and its day gets back just what the call had cost.
  claim (old @calls).row(id) is some(was) and @calls.row(id) == Call { ..was, verdict }
  claim @calls.differs_only_at(old @calls, id)
  claim every day: Date {
    if day == id.0
        and (old @calls).row(id) is some(call)
        and call.spent_an_interruption()
        and (old @budgets).row(day) is some(was) {
      @budgets.row(day) is some(budget)
        and budget.chosen() == was.chosen()
        and budget.spent == was.spent - 1
    } else {
      @budgets.row(day) == (old @budgets).row(day)
    }
  }

  claim if (old self).pays_for_rings() { @pays_for_rings() }

  call = @calls.get(id) else panic("the call was just logged")
  var budget = @budgets.get(id.0) else panic("a logged day has a budget")
  if call.spent_an_interruption() { budget.refund() }
  @replace_call(id, Call { ..call, verdict }, budget)
}

// A verdict and its day's budget change together. Spending and refunding are left to the two
// functions above, so that main.stet can claim who may refund.
fn CallLog.replace_call(edit self, id: CallId, call: Call, budget: Budget) {
  claim @calls.row(id) == call and @calls.differs_only_at(old @calls, id)
  claim @budgets.row(id.0) == budget and @budgets.differs_only_at(old @budgets, id.0)

  // The rings are still paid for, if the budget has moved by as much as the call's cost.
  claim if (old self).pays_for_rings()
      and (old @calls).row(id) is some(was)
      and (old @budgets).row(id.0) is some(had)
      and budget.spent - had.spent
        == Int(call.spent_an_interruption()) - Int(was.spent_an_interruption()) {
    @pays_for_rings()
  }

  @budgets.put(id.0, budget)
  @calls.put(id, call)
  prove if (old self).pays_for_rings() and (old @calls).row(id) is some(was) {
    @rings_on(id.0) - (old self).rings_on(id.0)
      == Int(call.spent_an_interruption()) - Int(was.spent_an_interruption())
  } by {
    rings_differ_at(old self, self, id.0, id.1)
  }

  prove every day: Date {
    if day != id.0 { @rings_on(day) == (old self).rings_on(day) }
  }
}

// Earlier days keep the allowance that they had.
pub fn CallLog.set_allowance(edit self, today: Date, allowance: Allowance) {
  claim identical(@calls, old @calls)
  claim every day: Date {
    if day >= today and (old @budgets).row(day) is some(was) {
      @budgets.row(day) is some(budget)
        and budget.chosen() == allowance
        and budget.spent == was.spent
    } else {
      @budgets.row(day) == (old @budgets).row(day)
    }
  }

  dates = @budgets.all().keys().filter(date => date >= today)
  for done, date in dates {
    invariant every day: Date {
      if dates[..done].has(day) and (old @budgets).row(day) is some(was) {
        @budgets.row(day) is some(budget)
          and budget.chosen() == allowance
          and budget.spent == was.spent
      } else {
        @budgets.row(day) == (old @budgets).row(day)
      }
    }

    _ = @budgets.update(date, budget => budget.set_allowance(allowance))
  }
}

// ## Terms for the claims

// These are the limits in README.md.
pub spec fn CallLog.is_full_for(self, date: Date, number: Number?, is_known: Bool) -> Bool {
  calls = @calls_on(date)
  places = if is_known { 3_000 } else { 2_000 }
  calls.size >= places or calls.count(call => call.number == number) >= 50 or @is_too_old(date)
}

spec fn CallLog.is_too_old(self, date: Date) -> Bool {
  @budgets.count_in(:all) >= 366
    and every other: Date { @budgets.row(other) is none or date < other }
}

// A day is erased only when it's the oldest in a full log.
pub spec fn CallLog.has_erased(self, was: CallLog, date: Date) -> Bool {
  was.budgets.row(date) is not none
    and @budgets.row(date) is none
    and was.budgets.count_in(:all) >= 366
    and every other: Date { was.budgets.row(other) is none or date <= other }
}

// They have the same days before today, and the same calls on them, apart from forgotten ones.
pub spec fn CallLog.has_same_past(self, other: CallLog, today: Date) -> Bool {
  every date: Date {
    if date < today {
      (@budgets.row(date) is none) == (other.budgets.row(date) is none)
        and @remembered_on(date) == other.remembered_on(date)
    }
  }
}

// No call is on a slate that its number has yet to start, where it would escape the next FORGET.
pub spec fn CallLog.has_no_future_slates(self) -> Bool {
  every id: CallId {
    if @calls.row(id) is some(call) { call.slate <= @slate_of(call.number) }
  }
}

// Each day has spent one interruption for every ordinary call that's logged as ringing.
pub spec fn CallLog.pays_for_rings(self) -> Bool {
  all_are_counted = every id: CallId { @calls.row(id) is none or 0 <= id.1 < max_calls_in_a_day }
  all_are_counted and every date: Date { @rings_on(date) == (@budgets.row(date)?.spent else 0) }
}

spec fn CallLog.rings_on(self, date: Date) -> Int {
  opaque
  range_list(0, max_calls_in_a_day).count(place => @has_ring(date, place))
}

spec fn CallLog.has_ring(self, date: Date, place: Int) -> Bool {
  0 <= place < max_calls_in_a_day
    and @calls.row((date, place)) is some(call)
    and call.verdict is :rang
    and not call.is_always
}

// If two logs agree on all of a day's calls but one, their counts differ by just that call.
proof fn rings_differ_at(was: CallLog, now: CallLog, date: Date, at: Int) {
  require 0 <= at < max_calls_in_a_day
  require every place in 0..max_calls_in_a_day {
    place == at or now.has_ring(date, place) == was.has_ring(date, place)
  }

  claim now.rings_on(date) - was.rings_on(date)
    == Int(now.has_ring(date, at)) - Int(was.has_ring(date, at))

  count_differs_at(
    range_list(0, max_calls_in_a_day),
    at,
    place => now.has_ring(date, place),
    place => was.has_ring(date, place),
  )
}
