import ./reports

const friday = Date { year: 2027, month: 1, day: 8 }
const saturday = Date { year: 2027, month: 1, day: 9 }

fn Plans.make(edit self, command: Str, today: Date = friday) {
  (verb, arguments) = wire.first_word(command)
  (id, plan) = parse(arguments, verb == "IN", today)
  @put(id, plan, today)
}

fn Plans.listed(self, today: Date = friday) -> List<Text> {
  reports.plan_lines(self, today).map(line => "{line.trim_end()}")
}

test "weekly plans are listed from Monday, and then dated ones, by start and with OUT before IN" {
  commands: List<Text> = [
    "OUT mon 09:00 24:00",
    "OUT mon 10:00 11:00 inside the other",
    "OUT fri 00:00 00:01",
    "OUT sun 08:00 09:00",
    "IN 2027-01-08 09:00 12:00",
    "OUT 2027-01-08 10:00 12:00 Zoë's  day",
    "IN 2027-01-08 10:00 11:00",
    "OUT 2027-12-01 09:00 10:00",
    "OUT 9999-01-01 08:00 09:00",
  ]
  var plans = Plans()
  for command in reverse commands { plans.make(command) }

  expect plans.listed() == commands
}

test "a plan replaces only the one with the same command, day and start" {
  var plans = Plans()
  for start in ["OUT FRI 9:00", "OUT Today 9:00", "IN today 9:00"] {
    plans.make("{start} 17:00 old")
  }

  plans.make("OUT 2027-01-08 09:00 10:00")
  expect plans.listed()
    == ["OUT fri 09:00 17:00 old", "OUT 2027-01-08 09:00 10:00", "IN 2027-01-08 09:00 17:00 old"]
}

test "a plan whose day is over is gone, but a clock that ran ahead doesn't lose it" {
  var plans = Plans()
  plans.make("OUT today 13:00 14:00")
  plans.make("OUT mon 09:00 10:00", saturday)
  expect plans.listed(saturday) == ["OUT mon 09:00 10:00"]
  expect plans.drop(:dated((friday, 13 * 60, false)), saturday) fails :missing
  expect plans.make("OUT 2027-01-08 13:00 15:00", saturday) fails :past
  expect plans.listed() == ["OUT mon 09:00 10:00", "OUT 2027-01-08 13:00 14:00"]
}

test "every kind of plan shares the 1,000 places, and only those that are over make way" {
  var plans = Plans()
  for kind in ["OUT fri", "OUT today", "IN today", "OUT 2027-01-09"] {
    for minute in 0..250 { plans.make("{kind} {hours.show_minute(minute)} 24:00") }
  }

  kind = each("OUT fri", "OUT 2027-01-09", "IN 2027-01-09")
  expect plans.make("{kind} 23:00 24:00") fails :full
  for replaced in ["OUT fri", "OUT today", "IN today"] { plans.make("{replaced} 00:00 12:00") }
  expect plans.listed().size == 1_000

  for minute in 250..750 {
    plans.make("{kind} {hours.show_minute(minute)} 24:00", saturday)
  }

  expect plans.make("{kind} 23:00 24:00", saturday) fails :full
  expect plans.listed(saturday).size == 1_000
}

// These times are close together, so that plans often overlap, touch or replace one another.
const times: List<Minute> = [0, 1, 600, 601, 602, 1_439, 1_440]

type TimeIndex = Int where 0 <= it <= 6

table Kind      | command: Str {
  weekly_out    | "OUT fri"
  dated_out     | "OUT today"
  dated_in      | "IN today"
  other_weekday | "OUT sat"
  later_out     | "OUT 2027-01-15"
  later_in      | "IN 2027-01-15"
}

test "she's out when a dated OUT says so, or a weekly one does and no IN, in whatever order" (
  drawn: List<(Kind, TimeIndex, TimeIndex)>,
) {
  var plans = Plans(), made = Map<(Kind, Minute), Minute>()
  for (kind, a, b) in drawn {
    (from, to) = (times[min(a, b)], times[max(a, b)])
    command = "{kind.command} {hours.show_minute(from)} {hours.show_minute(to)}"
    if from == to {
      expect plans.make(command) fails :hours
    } else {
      plans.make(command)
      made[(kind, from)] = to
    }
  }

  day = plans.time_out(friday)
  var back: Minute = 1_440
  for minute in reverse 0..=1_440 {
    kinds = made.filter_map((key, to) => if key.1 <= minute < to { key.0 } else { none })
    is_out = kinds.has(:dated_out) or (kinds.has(:weekly_out) and not kinds.has(:dated_in))
    expect day.covers(minute) == is_out
    if not is_out { back = minute }
    if times.has(minute) { expect day.back_at(minute) == back }
  }
}
