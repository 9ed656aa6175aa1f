import time { Date }

test "a full inbox refuses a new message, and keeps the old ones" {
  at = When { date: Date { year: 2027, month: 1, day: 4 }, minute: 600 }
  message = Message { at, number: none, business: "", words: "hello" }
  var inbox = Inbox()
  for _ in 0..max_messages { inbox.add(message) }

  expect inbox.add(message) fails :full
  inbox.delete(1)
  inbox.add(message)
  expect inbox.delete(1) fails :missing
}
