// Why dropping calls from a forecast can't raise any bar, even with its rounding.
part of forecast

// What having k + 1 interruptions after `now` is expected to gain over having k.
spec fn gain(latest_first: [Prospect], now: Minute, days: Int, k: Int) -> Int {
  earliest = latest_first.last() else return 0
  later = latest_first[..latest_first.size - 1]
  if earliest.minute <= now { return gain(later, now, days, k) }

  call = earliest.score * millionths
  above = if k == 0 { call } else { gain(later, now, days, k - 1) }
  stepped(gain(later, now, days, k), above, call, days)
}

// What a value becomes once one more call is allowed for. `above` is the value before it.
spec fn stepped(value: Int, above: Int, call: Int, days: Int) -> Int {
  claim result >= value

  if days < 1 { value } else { value + max(min(call, above) - value, 0) / days }
}

proof fn steps_keep_their_order(low: (Int, Int), high: (Int, Int), call: Int, days: Int) {
  require low.0 <= high.0 and low.1 <= high.1

  claim stepped(low.0, low.1, call, days) <= stepped(high.0, high.1, call, days)
}

proof fn past_calls_gain_nothing(prospects: [Prospect], to_come: Int, now: Minute, days: Int) {
  require 0 <= to_come <= prospects.size
  require every i in to_come..prospects.size { prospects[i].minute <= now }

  claim every k in 0..max_allowance {
    gain(prospects, now, days, k) == gain(prospects[..to_come], now, days, k)
  }

  decreases prospects.size

  if to_come < prospects.size {
    past_calls_gain_nothing(prospects[..prospects.size - 1], to_come, now, days)
  }
}

spec fn kept(prospects: [Prospect], time_out: TimeOut) -> [Prospect] {
  prospects.filter(prospect => not time_out.covers(prospect.minute))
}

// A call that only one side keeps adds to that side, and one that both keep leaves them in order.
proof fn fewer_calls_gain_no_more(
  prospects: [Prospect],
  less: TimeOut,
  more: TimeOut,
  now: Minute,
  days: Int,
  k: Int,
) {
  require every minute: Minute {
    if less.covers(minute) { more.covers(minute) }
  }

  claim gain(kept(prospects, more), now, days, k) <= gain(kept(prospects, less), now, days, k)

  decreases prospects.size

  earliest = prospects.last() else return
  later = prospects[..prospects.size - 1]
  fewer_calls_gain_no_more(later, less, more, now, days, k)
  fewer_calls_gain_no_more(later, less, more, now, days, k - 1)

  (few, many, call) = (kept(later, more), kept(later, less), earliest.score * millionths)
  steps_keep_their_order(
    (gain(few, now, days, k), if k == 0 { call } else { gain(few, now, days, k - 1) }),
    (gain(many, now, days, k), if k == 0 { call } else { gain(many, now, days, k - 1) }),
    call,
    days,
  )
}
