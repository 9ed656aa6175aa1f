// Times of day on the representative's own clock, and the hours in which she takes calls.
import time { Date }
import zone { Zone }
import ./refusal { Refusal }

// Minutes since midnight. The last one is 24:00, the end of the day.
pub type Minute = Int where 0 <= it <= 24 * 60

pub data When { date: Date, minute: Minute }

pub fn now(home: Zone) -> When {
  local = home.to_local(Clock.now())
  When { date: local.date, minute: local.time.hour * 60 + local.time.minute }
}

pub type Weekday = mon | tue | wed | thu | fri | sat | sun

pub data Hours {
  opens: Minute = 9 * 60,
  closes: Minute = 17 * 60,
  weekdays: List<Weekday> = [:mon, :tue, :wed, :thu, :fri],
} where opens < closes

pub fn Hours.covers_date(self, date: Date) -> Bool {
  @weekdays.has(Weekday.all[date.weekday() - 1])
}

pub fn Hours.covers_minute(self, minute: Minute) -> Bool { @opens <= minute < @closes }

pub fn Hours.covers(self, at: When) -> Bool { @covers_date(at.date) and @covers_minute(at.minute) }

// Returns true if `earlier` is on a working day that was still to close, and by `later` it has.
pub fn Hours.closed_between(self, earlier: When, later: When) -> Bool {
  @covers_date(earlier.date)
    and earlier.minute < @closes
    and (later.date, later.minute) >= (earlier.date, @closes)
}

// Reads words such as "08:30 16:00 mon wed". The weekdays can be left out.
pub fn parse(words: [Str]) -> Hours fails Refusal {
  [first, second, ..] = words else fail :args
  (opens, closes) = (parse_minute(first), parse_minute(second))
  if opens >= closes { fail :hours }
  if words.size == 2 { return Hours { opens, closes } }
  weekdays = words[2..].map(word => Weekday.from_name(word.lower_ascii()) else fail Refusal.hours)
  Hours { opens, closes, weekdays: Weekday.all.filter(day => weekdays.has(day)) }
}

pub fn parse_date(word: Str) -> Date fails Refusal { Date.parse(word) else fail :date }

pub fn parse_minute(word: Str) -> Minute fails Refusal {
  [hour_digits, minute_digits] = word.split(':').list() else fail :time
  if hour_digits.size > 2 or minute_digits.size != 2 { fail :time }
  hour = hour_digits.parse_digits(10) else fail :time
  minute = minute_digits.parse_digits(10) else fail :time
  if minute >= 60 { fail :time }
  Minute.of(hour * 60 + minute) else fail :time
}

pub fn show_minute(minute: Minute) -> Text {
  "{(minute / 60).zero_pad(2)}:{(minute % 60).zero_pad(2)}"
}
