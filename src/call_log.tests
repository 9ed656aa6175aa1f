const date = Date { year: 2027, month: 1, day: 4 }

// The store's rule relies on this to refuse such a change.
test "a ring that wasn't paid for doesn't add up" {
  call = Call {
    minute: 600,
    number: "+1",
    business: "",
    is_always: false,
    score: 9,
    bar: 1,
    verdict: :rang,
  }

  var log = CallLog()
  _ = log.add(date, 1, call, is_known: false)
  expect log.adds_up_on(date)

  log.calls.insert((date, 1), call)
  expect not log.adds_up_on(date)
}
