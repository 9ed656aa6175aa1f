// Works out the bar: how good a call has to be, given the time and the interruptions that are left.
//
// Each call from the past n days is taken to have a 1 in n chance of coming again today, at the
// same minute and with the same score. The bar is what one more interruption would add to the
// expected total of the rest of the day, if they were all spent as well as possible. A call that's
// worth that much is better taken than waited out.
part proofs/forecast

import ./budget { Allowance, max_allowance }
import ./hours { Minute }
import ./plans { TimeOut }
import ./points { max_score, Score }

// Expected values are whole millionths of a point, so that rounding can't upset their order.
const millionths = 1_000_000

type Expected = Int where 0 <= it <= max_score * millionths

pub data Prospect { minute: Minute, score: Score }

pub type Forecast { pub readonly days: Size, latest_first: List<Prospect> }
  where days >= 1 or latest_first.is_empty()
  claim @latest_first.sorted((a, b) => a.minute > b.minute)

pub fn Forecast.new(past_days: [List<Prospect>]) -> Forecast {
  var latest_first = List<Prospect>()
  for prospects in past_days { latest_first.extend(prospects) }

  latest_first.sort_by_int(prospect => -prospect.minute)
  Forecast { days: past_days.size, latest_first }
}

// Drops the calls that would find her out. The count of days stays the same.
pub fn Forecast.without(take self, time_out: TimeOut) -> Forecast {
  Forecast {
    ..self,
    latest_first: @latest_first.filter(prospect => not time_out.covers(prospect.minute)),
  }
}

// Returns the least score that's worth an interruption, or none if there's none left. A call that's
// worth nothing never is.
pub fn Forecast.bar(self, now: Minute, left: Allowance) -> Score? {
  claim (result is none) == (left == 0)
  claim if result is some(bar) { bar >= 1 }

  if left == 0 { return none }
  @bars(now)[left - 1]
}

// Picks from what `Forecast.bars` returned.
pub fn bar_among(bars: [Score], left: Allowance) -> Score? {
  if left == 0 { none } else { bars[left - 1] }
}

// Returns the bars for one interruption left, for two, and so on.
pub fn Forecast.bars(self, now: Minute) -> List<Score> {
  @interruption_values(now).map(value => max(value.ceil_div(millionths), 1))
}

// At the same time of day, having more interruptions left never raises the bar.
pub proof fn more_left_never_raises_the_bar(
  forecast: Forecast,
  now: Minute,
  fewer: Allowance,
  more: Allowance,
) {
  require fewer <= more

  claim if forecast.bar(now, fewer) is some(high) {
    forecast.bar(now, more) is some(low) and low <= high
  }
}

// At the same time of day and with as many left, being out for more of the day never raises the
// bar.
pub proof fn more_time_out_never_raises_the_bar(
  forecast: Forecast,
  less: TimeOut,
  more: TimeOut,
  now: Minute,
  left: Allowance,
) {
  require every minute: Minute {
    if less.covers(minute) { more.covers(minute) }
  }

  claim if forecast.without(less).bar(now, left) is some(high) {
    forecast.without(more).bar(now, left) is some(low) and low <= high
  }

  if left > 0 {
    fewer_calls_gain_no_more(forecast.latest_first, less, more, now, forecast.days, left - 1)
  }
}

// Item k is what having k + 1 interruptions after `now` is expected to gain over having k.
fn Forecast.interruption_values(self, now: Minute) -> List<Expected> {
  claim result.size == max_allowance and never_rises(result)
  claim every k in 0..max_allowance { result[k] == gain(@latest_first, now, @days, k) }

  var values = List<Expected>.filled(max_allowance, 0)
  for done, prospect in @latest_first {
    // The values are the gains from the calls that have been allowed for so far.
    invariant every k in 0..max_allowance {
      values[k] == gain(@latest_first[..done], now, @days, k)
    }

    if prospect.minute <= now {
      proof past_calls_gain_nothing(@latest_first, done, now, @days)
      break
    }

    allow_for(edit values, prospect.score * millionths, @days)
  }

  values
}

// Steps back in time over one call that has a 1 in `days` chance of coming. If it comes, it takes
// its place in the order of the values, and each one below it moves down a place. (This is the
// recurrence of Derman, Lieberman and Ross for sequential assignment.)
fn allow_for(edit values: List<Expected>, call: Expected, days: Size) {
  require days >= 1
  proved require never_rises(values)
  claim values.size == old values.size and never_rises(values)
  claim every k in 0..values.size {
    values[k] == stepped(old values[k], if k == 0 { call } else { old values[k - 1] }, call, days)
  }

  for k in reverse 0..values.size {
    // A value only grows, and never past the one before it, so the order holds at every step.
    invariant values.size == old values.size and never_rises(values)

    if call <= values[k] { break }
    if_it_comes = if k == 0 { call } else { min(call, values[k - 1]) }
    values[k] += (if_it_comes - values[k]) / days
  }
}

spec fn never_rises(values: [Expected]) -> Bool {
  every later in 0..values.size {
    every earlier in 0..later { values[later] <= values[earlier] }
  }
}
