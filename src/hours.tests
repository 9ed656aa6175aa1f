import tzdata

const friday = Date { year: 2027, month: 1, day: 8 }
const saturday = Date { year: 2027, month: 1, day: 9 }

test "a time reads back as it was shown" (minute: Minute) {
  expect parse_minute(show_minute(minute)) == minute
}

test "a time that no clock shows is refused" {
  expect parse_minute(
    each("", "9", ":30", "9:5", "09:60", "24:01", "-1:00", "09:00:00")
  ) fails :time
}

test "hours have to close after they open, on real weekdays" {
  expect parse(["8:30", "24:00", "Sun", "mon", "sun"])
    == Hours { opens: 510, closes: 1440, weekdays: [:mon, :sun] }
  expect parse(["09:00", each("09:00", "08:00")]) fails :hours
  expect parse(["09:00", "17:00", "someday"]) fails :hours
}

test "hours include their first minute, but not their closing time or the weekend" {
  minute: Minute = each(539, 540, 1019, 1020)
  expect Hours {}.covers(When { date: friday, minute }) == (minute is 540 | 1019)
  expect not Hours {}.covers(When { date: saturday, minute })
}

test "her clock follows her time zone" {
  utc = now(Zone.new_utc())
  delhi = now(tzdata.load("Asia/Kolkata") else panic("it's a real zone"))
  expect time.days_between(utc.date, delhi.date) * 1440 + delhi.minute - utc.minute == 330
}

test "a day that runs until midnight closes as the next begins, and a day off never closes" {
  late = Hours { closes: 1440 }
  expect late.closed_between(
    When { date: friday, minute: 1439 },
    When { date: saturday, minute: 0 },
  )
  expect not Hours {}.closed_between(
    When { date: saturday, minute: 1019 },
    When { date: saturday, minute: 1020 },
  )
}
