// Her plans to be out, every week or on a date, and to be in after all.
import time { Date }
import server/store
import ./hours { Minute }
import ./refusal { Refusal }
import ./wire

const max_plans = 1_000

// A plan covers the minutes from its start, which is in its key, up to but not including `to`.
pub data Plan { to: Minute, label: Text }

pub type WeekdayNumber = Int where 1 <= it <= 7  // from Monday, as `Date.weekday` counts

// Keys sort in the order that PLANS lists them.
pub type WeeklyKey = (WeekdayNumber, Minute)
pub type DatedKey = (Date, Minute, Bool)  // The Bool is true for IN, and false for OUT.
pub type PlanId = weekly(WeeklyKey) | dated(DatedKey)

pub type Plans {
  pub readonly weekly: store.Table<WeeklyKey, Plan> = store.Table(max_rows: max_plans),
  // This may still have plans whose day is over.
  pub readonly dated: store.Table<DatedKey, Plan> = store.Table(max_rows: max_plans),
}

pub Plans is store.Tables

pub fn Plans.new() -> Plans { Plans {} }

// ## When she's out

// The minutes of one day for which she's out.
pub type TimeOut { by_minute: [Bool; 24 * 60 + 1] = [false; 24 * 60 + 1] }

// An IN lifts her weekly plans, and a dated OUT overrides both.
pub fn Plans.time_out(self, date: Date) -> TimeOut {
  dated = @dated.all().under(date).to_list()
  var day = TimeOut {}
  for (key, plan) in @weekly.all().under(date.weekday()).to_list() {
    day.mark(key.1, plan.to, true)
  }

  for (key, plan) in dated {
    if key.2 { day.mark(key.1, plan.to, false) }
  }

  for (key, plan) in dated {
    if not key.2 { day.mark(key.1, plan.to, true) }
  }

  day
}

fn TimeOut.mark(edit self, from: Minute, to: Minute, is_out: Bool) {
  for minute in from..to { @by_minute[minute] = is_out }
}

pub fn TimeOut.covers(self, minute: Minute) -> Bool { @by_minute[minute] }

// Returns the first minute from `now` on for which she isn't out, or 24:00.
pub fn TimeOut.back_at(self, now: Minute) -> Minute {
  for minute in now..24 * 60 {
    if not @covers(minute) { return minute }
  }

  24 * 60
}

// ## Reading her commands

// Reads what follows OUT or IN, such as "today 13:00 17:00 site visit".
pub fn parse(arguments: Str, is_in: Bool, today: Date) -> (PlanId, Plan) fails Refusal {
  (day, after_day) = wire.first_word(arguments)
  (start, after_start) = wire.first_word(after_day)
  (end, label) = wire.first_word(after_start)
  if end.is_empty() { fail :args }

  id = parse_id(day, start, is_in, today)
  to = hours.parse_minute(end)
  if to <= id.start() { fail :hours }
  (id, Plan { to, label })
}

pub fn parse_id(day: Str, start: Str, is_in: Bool, today: Date) -> PlanId fails Refusal {
  word = day.lower_ascii()
  if not is_in and hours.Weekday.from_name(word) is some(weekday) {
    return :weekly((Int(weekday) + 1, hours.parse_minute(start)))
  }

  date = if word == "today" { today } else { hours.parse_date(day) }
  :dated((date, hours.parse_minute(start), is_in))
}

fn PlanId.start(self) -> Minute {
  match self {
    :weekly(key) => key.1
    :dated(key) => key.1
  }
}

fn PlanId.is_over(self, today: Date) -> Bool { self is :dated(key) and key.0 < today }

// ## Editing

pub fn Plans.put(edit self, id: PlanId, take plan: Plan, today: Date) fails Refusal {
  if id.is_over(today) { fail :past }
  if not @has(id) { @make_room(today) }

  match id {
    :weekly(key) => @weekly.put(key, plan)
    :dated(key) => @dated.put(key, plan)
  }
}

// Old plans are erased only when their places are needed, so that a wrong clock doesn't lose them.
fn Plans.make_room(edit self, today: Date) fails Refusal {
  if @is_full() { _ = @dated.remove_range(:before(today)) }
  if @is_full() { fail :full }
}

pub fn Plans.drop(edit self, id: PlanId, today: Date) fails Refusal {
  if id.is_over(today) or not @has(id) { fail :missing }

  match id {
    :weekly(key) => @weekly.remove(key)
    :dated(key) => @dated.remove(key)
  }
}

fn Plans.has(self, id: PlanId) -> Bool {
  match id {
    :weekly(key) => @weekly.has(key)
    :dated(key) => @dated.has(key)
  }
}

fn Plans.is_full(self) -> Bool { @weekly.size() + @dated.size() >= max_plans }
