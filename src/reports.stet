// The lines that the representative is shown.
import time { Date }
import unicode
import ./book { Book }
import ./hindsight
import ./hours { Minute, show_minute, Weekday, When }
import ./inbox { Inbox, Message }
import ./phone_number
import ./plans { Plan, Plans }
import ./points { Score }
import ./screening { Call, Presence }
import ./state { State }

// Each line is the command that would make that entry.
pub fn book_lines(book: Book) -> List<Text> {
  accounts = book.accounts.all()
    .to_list()
    .map(((name, account)) => { "ACCOUNT {name} {account.worth} {account.numbers.join(" ")}" })
  deals = book.deals.all().to_list().map(((key, deal)) => {
    "DEAL {key.0} {key.1} {deal.worth} {deal.keywords.join(" ")}"
  })

  always = book.always.all().to_list().map(((number, person)) => "ALWAYS {number} {person.name}")
  accounts + deals + always
}

// Each line is the command that would make that plan.
pub fn plan_lines(plans: Plans, today: Date) -> List<Text> {
  weekly = plans.weekly.all().map(row => {
    (weekday, from) = row.key()
    plan_line("OUT", Weekday.all[weekday - 1].name, from, row.value())
  })

  dated = plans.dated.all().from(today).map(row => {
    (date, from, is_in) = row.key()
    plan_line(if is_in { "IN" } else { "OUT" }, "{date}", from, row.value())
  })

  weekly + dated
}

fn plan_line(verb: Str, day: Str, from: Minute, plan: Plan) -> Text {
  "{verb} {day} {show_minute(from)} {show_minute(plan.to)} {plan.label}"
}

pub fn message_lines(inbox: Inbox) -> List<Text> {
  claim result.size == inbox.messages.size()

  inbox.messages.all().map(row => {
    Message { at, number, business, words } = row.value()
    "{row.key()} {at.date} {show_minute(at.minute)} {phone_number.show(number)} ({business}) {words}"
  })
}

pub fn status_lines(saved: State, now: When, presence: Presence) -> List<Text> {
  // It shows what's left, and in her hours unless she's out, the bar that a call would now be held
  // to.
  spec takes_calls = saved.hours.covers(now) and not saved.plans.is_out(now.date, now.minute)
  claim result.has("left {saved.budget_on(now.date).left()}")
  claim result.has("bar {show_bar(if takes_calls { saved.bar(now) } else { none })}")

  schedule = saved.hours
  weekdays = schedule.weekdays.map(day => day.name).join(" ")
  left = saved.budget_on(now.date).left()
  forecast = saved.forecast(now.date)
  time_out = saved.plans.time_out(now.date)
  is_out = time_out.covers(now.minute)
  bar = if schedule.covers(now) and not is_out { forecast.bar(now.minute, left) } else { none }
  var lines: List<Text> = [
    "now {now.date} {show_minute(now.minute)}",
    "phone {presence.status}",
    "hours {show_minute(schedule.opens)} {show_minute(schedule.closes)} {weekdays}",
    "allowance {saved.allowance}",
    "left {left}",
    "bar {show_bar(bar)}",
    "history {forecast.days.with_noun("day", "days")}",
  ]
  if is_out {
    lines.push("out until {show_minute(time_out.back_at(now.minute))}")
  }

  lines
}

// A table of today's bars, with a row for each hour and a column for each number of interruptions
// left.
pub fn bar_lines(saved: State, today: Date) -> List<Text> {
  var rows: List<List<Text>> = [["left"]]
  for left in 1..=saved.allowance { rows[0].push("{left}") }

  time_out = saved.plans.time_out(today)
  for row in hourly_bars(saved, today) {
    var cells: List<Text> = [show_minute(row.minute)]
    for bar in row.bars {
      cells.push(if time_out.covers(row.minute) { "out" } else { "{bar}" })
    }

    rows.push(cells)
  }

  aligned = unicode.format_table(rows, List.filled(saved.allowance + 1, unicode.Align.right))
  aligned.lines().map(line => "{line}")
}

data BarRow { minute: Minute, bars: List<Score> }

fn hourly_bars(saved: State, today: Date) -> List<BarRow> {
  // Each is the bar that a call would be held to at that minute, with that many left.
  claim every row in result {
    row.bars.size == saved.allowance
      and every i, bar in row.bars { saved.forecast(today).bar(row.minute, i + 1) == bar }
  }

  // No row rises from left to right.
  claim every row in result {
    every i in 1..row.bars.size { row.bars[i] <= row.bars[i - 1] }
  }

  forecast = saved.forecast(today)
  var rows = List<BarRow>()
  for minute in saved.hours.opens..saved.hours.closes by 60 {
    rows.push(BarRow { minute, bars: copy forecast.bars(minute).first_items(saved.allowance) })
  }

  rows
}

pub fn summary_lines(saved: State, date: Date) -> List<Text> {
  // The points are those of a review of all of that day's calls, with that day's allowance.
  spec day = hindsight.review(saved.log.calls_on(date), saved.budget_on(date).allowance)
  claim result.size == 4 + day.choices.size
    and result[2] == points_line(day.points_won, day.points_possible)

  calls = saved.log.calls_on(date)
  always = calls.count(call => call.is_always)
  budget = saved.budget_on(date)
  review = hindsight.review(calls, budget.allowance)
  totals: List<Text> = [
    "{date}: {calls.size.with_noun("call", "calls")}, {always} from the always-connect list",
    "interruptions: {budget.spent} of {budget.allowance}",
    points_line(review.points_won, review.points_possible),
    "messages waiting: {saved.inbox.messages.size()}",
  ]
  totals + review.choices.map(((judgment, call)) => "{judgment.name.pad_end(6)} {call_line(call)}")
}

fn points_line(won: Int, possible: Int) -> Text {
  share = if possible == 0 { "" } else { " ({100 * won / possible}%)" }
  "points: {won} of the {possible} that were possible in hindsight{share}"
}

pub fn call_line(call: Call) -> Text {
  worth = if call.is_always { "always" } else { "score={call.score} bar={show_bar(call.bar)}" }
  caller = phone_number.show(call.number)
  "{show_minute(call.minute)} {caller} {call.verdict.name} {worth} ({call.business})"
}

fn show_bar(bar: Score?) -> Text {
  if bar is some(least) { "{least}" } else { "none" }
}
