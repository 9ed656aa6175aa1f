import time { Date }
import ./phone_number

fn message_from(number: Number?, day: Int = 4) -> Message {
  at = When { date: Date { year: 2027, month: 1, day }, minute: 600 }
  Message { at, number, business: "", words: "hello" }
}

test "a full inbox refuses a new message, and keeps the old ones" {
  set_time_limit(120s)
  var inbox = Inbox()
  for i in 0..max_messages { inbox.add(message_from(phone_number.parse("+{i}"))) }

  message = message_from(none)
  expect inbox.add(message) fails :full
  inbox.delete(1)
  inbox.add(message)
  expect inbox.delete(1) fails :missing
}

test "a redialer runs out of room for the day before anyone else does" {
  redialer = phone_number.parse_caller(each("+1", "withheld"))
  var inbox = Inbox()
  for _ in 0..50 { inbox.add(message_from(redialer)) }

  expect inbox.add(message_from(redialer)) fails :full
  inbox.add(message_from("+2"))
  inbox.add(message_from(redialer, day: 5))
  inbox.delete(1)
  inbox.add(message_from(redialer))
}
