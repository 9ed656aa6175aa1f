import random
import ./book { Account, Deal }
import ./hindsight
import ./reports

const monday = Date { year: 2027, month: 1, day: 4 }

fn day(offset: Int) -> Date { monday.plus_days(offset) else panic("it's near 2027") }

// +10, +40 and +90 are worth that much, and 5 more if they say "deal".
fn sample(allowance: Allowance) -> State {
  var state = State {}
  state.set_allowance(monday, allowance)
  for worth in [10, 40, 90] {
    state.book.put_account("a{worth}", Account { worth, numbers: [phone_number.parse("+{worth}")] })
    state.book.put_deal("a{worth}", "deal", Deal { worth: 5, keywords: [] })
  }

  state
}

fn arrival(date: Date, hour: Int, number: Number?, business: Str = "") -> Arrival {
  Arrival { at: When { date, minute: hour * 60 }, number, business, is_always: false }
}

fn State.call(edit self, date: Date, hour: Int, number: Number?, business: Str = "") -> Verdict {
  @screen(arrival(date, hour, number, business), :free).verdict
}

fn State.plan_out(edit self, today: Date, arguments: Str) {
  (id, plan) = plans.parse(arguments, false, today)
  @plans.put(id, plan, today)
}

test "the last interruption is saved for a better caller, until that caller's time has passed" {
  var state = sample(1)
  expect state.call(monday, 10, "+40") == :rang
  expect state.call(monday, 14, "+90") == :spent

  expect state.call(day(1), 10, "+40") == :low
  expect state.call(day(1), 14, "+90") == :rang

  expect state.call(day(2), 10, "+40") == :low
  expect state.call(day(2), 15, "+10") == :rang
}

test "a better story doesn't help until the next day" {
  var state = sample(5)
  expect state.call(monday, 10, "+777", "hello") == :low
  expect state.call(monday, 11, "+777", "a90 deal") == :low
  expect state.call(monday, 11, none, "a90 deal") == :low
  expect state.call(day(1), 11, "+777", "a90 deal") == :rang
}

test "a repeat call is held down by a call that she couldn't take, or an always-connect one" {
  var state = sample(5)
  first = arrival(monday, 10, "+90", "hello")
  match each("imported", "away", "engaged", "closed", "out", "always") {
    "imported" => state.import_call(first)
    "away" => _ = state.screen(first, :away)
    "engaged" => _ = state.screen(first, :engaged)
    "closed" => _ = state.screen(arrival(monday, 8, "+90", "hello"), :free)
    "out" => {
      state.plan_out(monday, "today 10:00 10:01")
      expect state.screen(first, :free).verdict == :out
    }
    else => _ = state.screen(Arrival { ..first, is_always: true }, :free)
  }

  if each(false, true) { state.forget("+90") }
  state.book.put_account("a90", Account { worth: 900, numbers: ["+90"] })
  expect state.screen(arrival(monday, 11, "+90", "deal"), :free).score == 90
  expect state.screen(arrival(day(1), 11, "+90", "deal"), :free).score == 905
}

test "one caller can't use up the allowance" {
  var state = sample(5)
  expect state.call(monday, 10, "+90") == :rang
  expect state.call(monday, 11, "+90") == :repeat
  expect state.budget_on(monday).left() == 4
}

test "each FORGET lets a number ring once more, out of what's left of the allowance" {
  var state = sample(3)
  expect state.call(monday, 10, "+40") == :rang
  for left in [1, 0] {
    if left == 0 { state.forget("+90") }
    expect state.call(monday, 10, "+90") == :rang
    expect state.call(monday, 10, "+90") == :repeat and state.call(monday, 10, "+40") == :repeat
    expect state.budget_on(monday).left() == left
  }

  state.forget("+90")
  expect state.call(monday, 10, "+90") == :spent
}

test "a call that's forgotten while it's being saved stays forgotten when it's refunded" {
  var state = sample(1)
  screened = state.screen(arrival(monday, 10, "+90"), :free)
  state.forget("+90")
  state.withdraw_ring(screened.id, :gone)
  expect state.budget_on(monday).left() == 1 and state.forecast(day(1)).bar(540, 1) == 1
}

test "redials, weekends, evenings, today and the always-connect list don't move the bar" {
  var state = sample(2)
  for _ in 0..9 { _ = state.call(day(4), 14, "+40") }
  _ = state.screen(Arrival { ..arrival(day(4), 14, "+90"), is_always: true }, :free)
  expect state.call(day(4), 18, "+90") == :closed
  expect state.call(day(5), 14, "+90") == :closed
  _ = state.call(day(7), 14, "+90")

  forecast = state.forecast(day(7))
  expect forecast.bar(540, 1) == 40 and forecast.bar(540, 2) == 1
}

test "a call that came during an always-connect one counts toward the forecast" {
  var state = sample(1)
  expect state.screen(arrival(monday, 14, "+90"), :engaged).verdict == :engaged
  expect state.forecast(day(1)).bar(540, 1) == 90
}

test "a call that came while she was out counts toward later days' forecasts" {
  var state = sample(1)
  state.plan_out(monday, each("today 13:00 17:00", "mon 13:00 17:00"))
  expect state.call(monday, 14, "+90") == :out
  expect state.forecast(day(1)).bar(540, 1) == 90
}

test "only the last twenty working days are in the forecast" {
  var state = sample(1)
  _ = state.call(monday, 14, "+90")
  for offset in 1..=28 { _ = state.call(day(offset), 14, "+777") }

  expect state.forecast(day(28)).bar(540, 1) == 5
  expect state.forecast(day(29)).bar(540, 1) == 1
}

test "a redialer runs out of room before anyone else does, even if they're forgotten" {
  var state = sample(1)
  for _ in 0..50 { _ = state.call(monday, 10, "+777") }

  if each(false, true) { state.forget("+777") }
  expect state.call(monday, 10, "+777") fails :full
  expect state.call(monday, 10, "+90") == :rang
}

test "forty redialers don't keep her best customer from ringing" {
  var state = sample(1)
  for i in 0..2_000 {
    _ = state.call(monday, 9, phone_number.parse("+777{i % 40}"))
  }

  expect state.call(monday, 10, "+90") == :rang
}

// What becomes of a day of calls from her own numbers, with a repeat among them.
fn State.screen_her_own_callers(edit self) -> List<(Score, Verdict)> {
  @book.put_always("+900", "")
  ["+10", "+10 deal", "+900", "+90 deal", "+40"].map(text => {
    screened = @screen(@parse_arrival(When { date: monday, minute: 600 }, text), :free)
    (screened.score, screened.verdict)
  })
}

test "no flood of strangers who don't get through changes what happens to her own callers" {
  set_time_limit(120s)
  (strangers, story, is_imported) = (each(100, 4_000), each("", "a90 deal"), each(false, true))
  var quiet = sample(2), flooded = sample(2)
  for i in 0..4_000 {
    number = if i % 7 == 0 { none } else { phone_number.parse("+777{i % strangers}") }
    junk = arrival(monday, 9, number, story)
    (if is_imported {
      flooded.import_call(junk)
    } else {
      _ = flooded.screen(junk, :busy)
    }) catch :full {}
  }

  expect flooded.screen_her_own_callers() == quiet.screen_her_own_callers()
}

test "the oldest day makes way for the 367th" {
  var state = sample(1)
  for offset in 0..367 { _ = state.call(day(offset), 10, "+90") }

  expect state.log.calls_on(monday).is_empty() and state.log.calls.size() == 366
  expect state.call(monday, 10, "+90") fails :full
}

test "a number can be forgotten for as long as the log has any call of its" {
  var state = sample(1)
  _ = state.screen(Arrival { ..arrival(monday, 3, "+900"), is_always: true }, :away)
  for offset in 1..366 { _ = state.call(day(offset), 10, "+90") }

  state.forget("+900")
  _ = state.call(day(366), 10, "+90")
  expect state.forget("+900") fails :missing
}

test "a ring that's withdrawn is refunded, unless she has lowered the allowance meanwhile" {
  var state = sample(1)
  screened = state.screen(arrival(monday, 10, "+90"), :free)
  allowance: Allowance = each(0, 1)
  state.set_allowance(monday, allowance)
  state.withdraw_ring(screened.id, :busy)
  expect state.budget_on(monday).left() == allowance
  expect state.log.calls_on(monday)[0].verdict == :busy
}

// ## Generated days

type Small = Int where 0 <= it <= 3

const numbers: List<Number> = ["+10", "+777", "+40", "+90"]

type Step =
  | call(caller: Small, hour: Small, says_deal: Bool, presence: Presence)
  | always_call(presence: Presence)
  | allow(Small)
  | forget(caller: Small)
  | next_day

// A number's 51st call of the day has to be refused, and no other may be.
fn State.screen_within_quota(edit self, next: Arrival, presence: Presence) -> Screened? {
  if @log.calls_on(next.at.date).count(call => call.number == next.number) < 50 {
    return @screen(next, presence)
  }

  expect @screen(next, presence) fails :full
  none
}

test "whatever happens, the allowance holds, no score rises and hindsight isn't beaten" (
  steps: List<Step>,
) {
  var state = sample(2), date = monday, allowance = 2, rings = 0, scores = Map<Int, Int>()
  for step in steps {
    match step {
      :call(caller, hour, says_deal, presence) => {
        story = if says_deal { "a90 deal" } else { "" }
        screened = state.screen_within_quota(
          arrival(date, 9 + 2 * hour, numbers[caller], story),
          presence,
        ) else continue
        if screened.verdict is :rang {
          rings += 1
          expect rings <= allowance and presence is :free
        }

        score = state.log.calls.get(screened.id)?.score else panic("it was logged")
        expect score <= (scores.get(caller) else score)
        scores[caller] = score
      }
      :always_call(presence) => {
        screened = state.screen_within_quota(
          Arrival { ..arrival(date, 3, "+900"), is_always: true },
          presence,
        ) else continue
        expect (screened.verdict is :rang) == (presence is :free)
      }
      :allow(count) => {
        state.set_allowance(date, count)
        allowance = count
      }
      :forget(caller) => {
        shown = reports.summary_lines(state, date)
        has_called = state.log.calls.all().values().any(call => call.number == numbers[caller])
        if has_called {
          state.forget(numbers[caller])
        } else {
          expect state.forget(numbers[caller]) fails :missing
        }

        expect reports.summary_lines(state, date) == shown
      }
      :next_day => {
        date = date.plus_days(1) else panic("it's near 2027")
        rings = 0
        scores.clear()
      }
    }

    expect state.budget_on(date).left() == max(allowance - rings, 0)
    review = hindsight.review(state.log.calls_on(date), state.budget_on(date).allowance)
    expect review.points_won <= review.points_possible
  }
}

// ## Generated pasts

type Hour = Int where 8 <= it <= 15  // The first is before she opens.

const stories: List<Text> = ["", "deal", "a40", "a90 deal"]

// A call on one of the four days from Monday. `caller` and `story` pick from the lists above.
data PastCall { day: Small, hour: Hour, caller: Small, story: Small }

type PhoneLog = List<PastCall> where it.size <= 40

type Event = imported(PastCall) | screened(PastCall, Presence) | forget(caller: Small)
type Events = List<Event> where it.size <= 40

fn PastCall.arrival(self) -> Arrival {
  arrival(day(@day), @hour, numbers[@caller], stories[@story])
}

// This keeps its day in the count, and adds nothing to the forecast.
fn PastCall.withheld(self) -> Arrival { Arrival { ..@arrival(), number: none } }

// Folds the calls onto two days, two numbers and four hours, so that they often share all three.
fn PastCall.crowded(self) -> PastCall {
  PastCall { day: @day % 2, hour: @hour - @hour % 2, caller: @caller % 2, story: @story }
}

fn PastCall.shares_number_and_date(self, other: PastCall) -> Bool {
  (@caller, @day) == (other.caller, other.day)
}

// Logs the call as the event does.
fn State.log_as(edit self, event: Event, call: Arrival) {
  if event is :screened(_, presence) { _ = @screen(call, presence) } else { @import_call(call) }
}

test "BARS and STATUS show the bar that a call gets, however many calls have rung" (
  history: PhoneLog,
  hour: Small,
) {
  var state = sample(3)
  for past in history { state.import_call(past.arrival()) }

  at = When { date: day(4), minute: (9 + hour) * 60 }
  table = reports.bar_lines(state, at.date)
  shown = table[1 + hour].words().list()
  expect shown.size == 4 and shown[0] == hours.show_minute(at.minute)

  state.book.put_account("big", Account { worth: 1_000, numbers: ["+1", "+2", "+3"] })
  for left in reverse 1..=3 {
    expect reports.status_lines(state, at, :free).has("bar {shown[left]}")
    screened = state.screen(arrival(at.date, 9 + hour, phone_number.parse("+{left}")), :free)
    expect screened.verdict == :rang
    expect state.log.calls.get(screened.id)?.bar == shown[left].to_int()
    expect reports.bar_lines(state, at.date) == table
  }

  expect reports.status_lines(state, at, :free).has("bar none")
}

// Each is from one of the hours 09:00 to 12:00, for one to four hours.
type Meetings = List<(Small, Small)> where it.size <= 3

test "the bar is that of a past without the first calls that she's out for, and never higher" (
  history: PhoneLog,
  meetings: Meetings,
  hour: Small,
) {
  var state = sample(3), pruned = sample(3), seen = Set<(Small, Small)>()
  ends = Map.of_pairs(meetings.map(((start, length)) => (9 + start, 10 + start + length)))
  for past in history {
    state.import_call(past.arrival())

    // A call before her hours isn't in the forecast, but it stays to limit its number's score.
    is_early = past.hour < 9
    is_first = not is_early
      and not history.any(
        other => other.shares_number_and_date(past) and 9 <= other.hour < past.hour
      )
      and seen.add((past.day, past.caller))
    is_kept = is_early or (is_first and not ends.any((from, to) => from <= past.hour < to))
    pruned.import_call(if is_kept { past.arrival() } else { past.withheld() })
  }

  (today, minute) = (day(4), (8 + hour) * 60)
  for from, to in ends {
    was = state.forecast(today).bars(minute)
    state.plan_out(today, "today {from}:00 {to}:00")
    for i, bar in state.forecast(today).bars(minute) { expect bar <= was[i] }
  }

  expect state.forecast(today).days == pruned.forecast(today).days
  expect state.forecast(today).bars(minute) == pruned.forecast(today).bars(minute)
}

test "the bar is that of a past in which the forgotten calls never came" (events: Events) {
  var state = sample(3), pruned = sample(3), has_called = Set<Small>()
  for i, event in events {
    match event {
      :imported(drawn) | :screened(drawn, _) => {
        // All tell one story, since a forgotten call can still limit a later one's score.
        past = PastCall { ..drawn, story: 3 }
        state.log_as(event, past.arrival())
        has_called.add(past.caller)

        is_forgotten = events[i..].has(:forget(past.caller))
        pruned.log_as(event, if is_forgotten { past.withheld() } else { past.arrival() })
      }
      :forget(caller) if has_called.has(caller) => state.forget(numbers[caller])
      :forget(caller) => expect state.forget(numbers[caller]) fails :missing
    }
  }

  expect state.forecast(day(4)).days == pruned.forecast(day(4)).days
  expect reports.bar_lines(state, day(4)) == reports.bar_lines(pruned, day(4))
}

test "a phone log gives the same scores and bars in any order as it does oldest first" (
  drawn: PhoneLog,
) {
  log = drawn.map(past => past.crowded())
  var state = sample(3), in_order = sample(3)
  for past in log { state.import_call(past.arrival()) }
  for past in log.sorted_by(past => past.hour) { in_order.import_call(past.arrival()) }

  for date in [monday, day(1)] {
    expect state.log.calls_on(date).sorted_by(call => call.minute) == in_order.log.calls_on(date)
  }

  expect reports.bar_lines(state, day(2)) == reports.bar_lines(in_order, day(2))
}

data Scored { past: PastCall, is_imported: Bool, is_forgotten: Bool = false, score: Int }

// A plain model of the limit on a repeat's score. `new` comes with what a first call would score.
fn add_scored(edit log: List<Scored>, take new: Scored) {
  for logged in log {
    if not logged.past.shares_number_and_date(new.past) { continue }
    is_forgotten_import = logged.is_imported and logged.is_forgotten
    if new.is_imported and (is_forgotten_import or logged.past.hour > new.past.hour) { continue }
    new.score = min(new.score, logged.score)
  }

  for edit logged in log {
    is_later = logged.past.shares_number_and_date(new.past) and logged.past.hour > new.past.hour
    if is_later and new.is_imported and logged.is_imported and not logged.is_forgotten {
      logged.score = min(logged.score, new.score)
    }
  }

  log.push(new)
}

test "whatever is imported, screened and forgotten, each call has the score of a plain model" (
  events: Events,
) {
  var state = sample(3), model = List<Scored>()
  for event in events {
    match event {
      :imported(drawn) | :screened(drawn, _) => {
        past = drawn.crowded()
        state.log_as(event, past.arrival())
        scores = if numbers[past.caller] == "+10" { [10, 15, 20, 47] } else { [0, 0, 20, 47] }
        is_imported = event is :imported(_)
        add_scored(edit model, Scored { past, is_imported, score: scores[past.story] })
      }
      :forget(drawn) => {
        caller = drawn % 2  // as `crowded` does
        state.forget(numbers[caller]) catch :missing {}
        for edit logged in model {
          if logged.past.caller == caller { logged.is_forgotten = true }
        }
      }
    }
  }

  for date in [monday, day(1)] {
    due = model.filter(logged => logged.past.arrival().at.date == date).map(logged => logged.score)
    expect state.log.calls_on(date).map(call => Int(call.score)) == due
  }
}

// ## What the bar is worth

test "over three months, it comes close to hindsight and far ahead of first come, first served" {
  var state = State {}, rng = random.new(1), won = 0, possible = 0, first_come = 0
  customers = List.filled_by(200, i => phone_number.parse("+{i}"))
  for i, number in customers {
    state.book.put_account("a{i}", Account { worth: 1 + i * i, numbers: [number] })
  }

  for date in monday.through(day(90)).filter(date => state.hours.covers_date(date)) {
    for minute in 540..1020 {
      if rng.below(20) != 0 { continue }
      at = When { date, minute }
      _ = state.screen(
        Arrival { at, number: customers[rng.below(200)], business: "", is_always: false },
        :free,
      )
    }

    calls = state.log.calls_on(date)
    review = hindsight.review(calls, 5)
    won += review.points_won
    possible += review.points_possible
    first_come += calls.first_items(5).sum(call => call.score)
  }

  expect 100 * won >= 90 * possible and won <= possible
  expect 100 * first_come <= 55 * possible
}
