import random
import ./phone_number { Number }
import ./points { Score }
import ./screening { Verdict }

type Caller = Int where 0 <= it <= 4

const numbers: List<Number> = ["+0", "+1", "+2", "+3", "+4"]

fn call_from(caller: Caller, score: Score, verdict: Verdict, is_always: Bool = false) -> Call {
  Call { minute: 600, number: numbers[caller], business: "", is_always, score, bar: none, verdict }
}

expect review([], 5) == Review {}

test "each choice is judged against the best" {
  day = review(
    [
      call_from(0, 20, :rang),
      call_from(1, 5, :low),
      call_from(2, 70, :rang),
      call_from(3, 90, :spent),
    ],
    2,
  )
  expect day.points_won == 90 and day.points_possible == 160
  expect day.choices.map(((judgment, call)) => (judgment, call.score))
    == [(:regret, 20), (:right, 70), (:missed, 90)]
}

test "a tie is no cause for regret, and a worthless call isn't missed" {
  expect review([call_from(0, 20, :low), call_from(1, 20, :rang)], 1).choices
    == [(:right, call_from(1, 20, :rang))]
  expect review([call_from(0, 0, :low)], 1) == Review {}
}

test "a number can be among the best once on each slate" {
  (first, second) = (call_from(0, 90, :rang), Call { ..call_from(0, 80, :low), slate: 1 })
  day = review([first, call_from(0, 90, :repeat), second, Call { ..second, score: 70 }], 5)
  expect day.choices == [(:right, first), (:missed, second)]
}

test "the best total is that of the best of all possible choices" (
  drawn: List<(Caller, Score, Verdict, Bool, Bool)>,
  allowance: Caller,
) {
  calls = drawn.first_items(9).map(((caller, score, verdict, is_always, is_after_forget)) => {
    Call { ..call_from(caller, score, verdict, is_always), slate: Int(is_after_forget) }
  })

  var best_total = 0
  for subset in 0..(1 << calls.size) {
    var chosen = List<Call>()
    for i, call in calls {
      if ((subset >> i) & 1) == 1 { chosen.push(call) }
    }

    is_allowed = chosen.size <= allowance
      and chosen.all(
        call => not call.is_always
          and call.verdict is not :closed | :away | :imported | :engaged | :out
      )
      and chosen.all(call => {
        chosen.count(other => other.number == call.number and other.slate == call.slate) == 1
      })

    if is_allowed { best_total = max(best_total, chosen.sum(call => call.score)) }
  }

  expect review(calls, allowance).points_possible == best_total
}

test "on a full day, the best are the highest scorers, one call each" {
  var rng = random.new(1), calls = List<Call>(), highest = List.filled(300, 0)
  for _ in 0..2_000 {
    (caller, score) = (rng.below(300), rng.below(500))  // Many of the best scores tie.
    verdict = rng.choice([Verdict.low, :spent, :busy, :repeat, :away, :engaged, :out])
      else panic("it has some")
    calls.push(Call { ..call_from(0, score, verdict), number: phone_number.parse("+{caller}") })
    if verdict is not :away | :engaged | :out { highest[caller] = max(highest[caller], score) }
  }

  allowance: Allowance = each(0, 1, 5, 100)
  expected = highest.sorted().last_items(allowance)
  day = review(calls, allowance)
  expect day.points_possible == expected.sum()
  expect day.choices.map(((_, call)) => Int(call.score)).sorted() == expected
}
