fn scored(number: Number, score: Score) -> Call {
  Call { minute: 600, number, business: "", is_always: false, score, bar: 99, verdict: :low }
}

test "a repeat call is held to its own number's lowest score" {
  day = [scored("+1", 30), scored("+2", 5), scored("+1", 20)]
  expect limit_screened(80, "+1", day) == 20
  expect limit_screened(10, "+1", day) == 10
  expect limit_screened(80, "+3", day) == 80
}
