// Her plans to be out, every week or on a date, and to be in after all.
import time { Date }
import server/store
import ./hours { Minute }
import ./refusal { Refusal }
import ./wire

const max_plans = 1_000

// A plan covers the minutes from its start, which is in its key, up to but not including `to`.
pub data Plan { to: Minute, label: Text }

pub type WeekdayNumber = Int where 1 <= it <= 7  // from Monday, as `Date.weekday` counts

// Keys sort in the order that PLANS lists them.
pub type WeeklyKey = (WeekdayNumber, Minute)
pub type DatedKey = (Date, Minute, Bool)  // The Bool is true for IN, and false for OUT.
pub type PlanId = weekly(WeeklyKey) | dated(DatedKey)

pub type Plans {
  pub readonly weekly: store.Table<WeeklyKey, Plan> = store.Table(max_rows: max_plans),
  // This may still have plans whose day is over.
  pub readonly dated: store.Table<DatedKey, Plan> = store.Table(max_rows: max_plans),
}

pub Plans is store.Tables

pub fn Plans.new() -> Plans { Plans {} }

// ## When she's out

// The minutes of one day for which she's out.
pub type TimeOut { by_minute: [Bool; 24 * 60 + 1] = [false; 24 * 60 + 1] }

// An IN lifts her weekly plans, and a dated OUT overrides both.
pub fn Plans.time_out(self, date: Date) -> TimeOut {
  claim every minute: Minute { result.covers(minute) == @is_out(date, minute) }

  var day = TimeOut {}
  day.mark(@weekly_spans(date), is_out: true)
  day.mark(@dated_spans(date, is_in: true), is_out: false)
  day.mark(@dated_spans(date, is_in: false), is_out: true)
  day
}

data Span { from: Minute, to: Minute }

fn Plans.weekly_spans(self, date: Date) -> List<Span> {
  claim every minute: Minute { any_covers(result, minute) == @has_weekly(date, minute) }

  rows = @weekly.all().under(date.weekday()).to_list()
  rows.map(((key, plan)) => Span { from: key.1, to: plan.to })
}

fn Plans.dated_spans(self, date: Date, is_in: Bool) -> List<Span> {
  claim every minute: Minute {
    any_covers(result, minute) == @has_dated(date, minute, is_in)
  }

  rows = @dated.all().under(date).to_list().filter(((key, _)) => key.2 == is_in)
  prove every (key, plan) in rows { key.0 == date and key.2 == is_in and @dated.row(key) == plan }
  prove every key: DatedKey {
    if key.0 == date and key.2 == is_in and @dated.row(key) is some(plan) { rows.has((key, plan)) }
  }

  rows.map(((key, plan)) => Span { from: key.1, to: plan.to })
}

fn TimeOut.mark(edit self, spans: [Span], is_out: Bool) {
  claim every minute: Minute {
    @covers(minute) == if any_covers(spans, minute) { is_out } else { (old self).covers(minute) }
  }

  for span in spans {
    for minute in span.from..span.to { @by_minute[minute] = is_out }
  }
}

pub fn TimeOut.covers(self, minute: Minute) -> Bool { @by_minute[minute] }

// Returns the first minute from `now` on for which she isn't out, or 24:00.
pub fn TimeOut.back_at(self, now: Minute) -> Minute {
  claim result >= now and (result == 24 * 60 or not @covers(result))
  claim every minute in now..result { @covers(minute) }

  for minute in now..24 * 60 {
    if not @covers(minute) { return minute }
  }

  24 * 60
}

// ## Reading her commands

// Reads what follows OUT or IN, such as "today 13:00 17:00 site visit".
pub fn parse(arguments: Str, is_in: Bool, today: Date) -> (PlanId, Plan) fails Refusal {
  (day, after_day) = wire.first_word(arguments)
  (start, after_start) = wire.first_word(after_day)
  (end, label) = wire.first_word(after_start)
  if end.is_empty() { fail :args }

  id = parse_id(day, start, is_in, today)
  to = hours.parse_minute(end)
  if to <= id.start() { fail :hours }
  (id, Plan { to, label })
}

pub fn parse_id(day: Str, start: Str, is_in: Bool, today: Date) -> PlanId fails Refusal {
  word = day.lower_ascii()
  if not is_in and hours.Weekday.from_name(word) is some(weekday) {
    return :weekly((Int(weekday) + 1, hours.parse_minute(start)))
  }

  date = if word == "today" { today } else { hours.parse_date(day) }
  :dated((date, hours.parse_minute(start), is_in))
}

fn PlanId.start(self) -> Minute {
  match self {
    :weekly(key) => key.1
    :dated(key) => key.1
  }
}

fn PlanId.is_over(self, today: Date) -> Bool { self is :dated(key) and key.0 < today }

// ## Editing

pub fn Plans.put(edit self, id: PlanId, take plan: Plan, today: Date) fails Refusal {
  if id.is_over(today) { fail :past }
  if not @has(id) { @make_room(today) }

  match id {
    :weekly(key) => @weekly.put(key, plan)
    :dated(key) => @dated.put(key, plan)
  }
}

// Old plans are erased only when their places are needed, so that a wrong clock doesn't lose them.
fn Plans.make_room(edit self, today: Date) fails Refusal {
  if @is_full() { _ = @dated.remove_range(:before(today)) }
  if @is_full() { fail :full }
}

pub fn Plans.drop(edit self, id: PlanId, today: Date) fails Refusal {
  if id.is_over(today) or not @has(id) { fail :missing }

  match id {
    :weekly(key) => @weekly.remove(key)
    :dated(key) => @dated.remove(key)
  }
}

fn Plans.has(self, id: PlanId) -> Bool {
  match id {
    :weekly(key) => @weekly.has(key)
    :dated(key) => @dated.has(key)
  }
}

fn Plans.is_full(self) -> Bool { @weekly.size() + @dated.size() >= max_plans }

// ## Terms for the claims

// She's out at any minute that a dated OUT covers, or that a weekly OUT covers and no IN does.
pub spec fn Plans.is_out(self, date: Date, minute: Minute) -> Bool {
  @has_dated(date, minute, is_in: false)
    or (@has_weekly(date, minute) and not @has_dated(date, minute, is_in: true))
}

spec fn Plans.has_weekly(self, date: Date, minute: Minute) -> Bool {
  any key: WeeklyKey {
    key.0 == date.weekday() and @weekly.row(key) is some(plan) and key.1 <= minute < plan.to
  }
}

spec fn Plans.has_dated(self, date: Date, minute: Minute, is_in: Bool) -> Bool {
  any key: DatedKey {
    key.0 == date and key.2 == is_in and @dated.row(key) is some(plan) and key.1 <= minute < plan.to
  }
}

spec fn any_covers(spans: [Span], minute: Minute) -> Bool {
  any span in spans { span.from <= minute < span.to }
}
