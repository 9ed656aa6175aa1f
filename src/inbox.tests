import time { Date }
import ./book { Account }
import ./phone_number

fn message_from(number: Number?, day: Int = 4) -> Message {
  at = When { date: Date { year: 2027, month: 1, day }, minute: 600 }
  Message { at, number, business: "", words: "hello" }
}

test "a full inbox refuses a stranger's message, and keeps the old ones" {
  set_time_limit(120s)
  var inbox = Inbox()
  for i in 0..10_000 { inbox.add(message_from(phone_number.parse("+{i}")), Book()) }

  message = message_from(none)
  expect inbox.add(message, Book()) fails :full
  inbox.delete(1)
  inbox.add(message, Book())
  expect inbox.delete(1) fails :missing
}

test "a redialer runs out of room for the day before anyone else does" {
  redialer = phone_number.parse_caller(each("+1", "withheld"))
  var inbox = Inbox()
  for _ in 0..50 { inbox.add(message_from(redialer), Book()) }

  expect inbox.add(message_from(redialer), Book()) fails :full
  inbox.add(message_from("+2"), Book())
  inbox.add(message_from(redialer, day: 5), Book())
  inbox.delete(1)
  inbox.add(message_from(redialer), Book())
}

test "the last 1,000 places go to her accounts and her always-connect list, 50 to a number" {
  var inbox = Inbox(), book = Book()
  book.put_account("acme", Account { worth: 0, numbers: ["+100"] })
  book.put_always("+900", "")
  (waiting, caller) =
    (each(9_999, 10_000, 10_999, 11_000), each("+100", "+900", "+555", "withheld"))
  number = phone_number.parse_caller(caller)
  repeats = each(49, 50)
  for id in 1..=waiting {
    inbox.messages.put(id, message_from(if id <= repeats { number } else { "+7" }))
  }

  inbox.last_id = waiting
  places = if caller is "+100" | "+900" { 11_000 } else { 10_000 }
  if repeats < 50 and waiting < places {
    inbox.add(message_from(number), book)
    expect inbox.messages.size() == waiting + 1
  } else {
    expect inbox.add(message_from(number), book) fails :full
  }
}
