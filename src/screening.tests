const worthy = Facts {
  is_always: false,
  presence: :free,
  is_in_hours: true,
  is_out: false,
  has_interrupted: false,
  score: 40,
  bar: 40,
}

test "a call that ties with the bar rings, and each other one is given its reason" {
  expect decide(worthy) == :rang
  expect decide(Facts { ..worthy, score: 39 }) == :low
  expect decide(Facts { ..worthy, bar: none }) == :spent
  expect decide(Facts { ..worthy, has_interrupted: true }) == :repeat
  expect decide(Facts { ..worthy, is_in_hours: false }) == :closed
  expect decide(Facts { ..worthy, presence: :busy }) == :busy
}

// The summary doesn't blame the relay for calls that came while she was away.
test "being away is the reason, whatever the score" {
  expect decide(Facts { ..worthy, presence: :away, score: each(0, 40) }) == :away
}

test "in her hours, being out is the reason, whatever is left and whatever her phone is doing" {
  facts = Facts {
    ..worthy,
    is_out: true,
    presence: each(Presence.all),
    has_interrupted: each(false, true),
    bar: each(some(40), some(41), none),
  }

  expect decide(facts) == :out
  expect decide(Facts { ..facts, is_in_hours: false }) == :closed
}

test "the always-connect list ignores the hours, her plans, the allowance and the score" {
  facts = Facts {
    is_always: true,
    presence: :free,
    is_in_hours: false,
    is_out: each(false, true),
    has_interrupted: true,
    score: 0,
    bar: none,
  }

  expect decide(facts) == :rang
}
