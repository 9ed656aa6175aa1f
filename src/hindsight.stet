// Compares a day's choices with the best that could have been made, knowing every call in advance.
part proofs/hindsight

import ./budget { Allowance }
import ./screening { Call }

pub type Judgment =
  | right   // It rang, and was among the best.
  | regret  // It rang, but the interruption had a better use.
  | missed  // It was among the best, and didn't ring.

pub data Review {
  points_won: Int = 0,
  points_possible: Int = 0,
  choices: List<(Judgment, Call)> = [],  // in the order that they came
}

pub fn review(calls: [Call], allowance: Allowance) -> Review {
  // The calls that are marked right or missed could all have been taken, and are worth the total.
  claim is_affordable(marked_best(result), calls, allowance)
  claim result.points_possible == total(marked_best(result))

  // No other choice of calls would have won more.
  claim is_unbeaten(result.points_possible, calls, allowance)

  // The calls that are marked right or regret are the ordinary ones that rang.
  claim marked_rung(result) == calls.filter(call => call.verdict is :rang and not call.is_always)
  claim result.points_won == total(marked_rung(result))

  best = best_calls(calls, allowance)
  var day = Review {}
  for index, call in calls {
    invariant marked_best(day) == calls_at(range_list(0, index).filter(at => best.has(at)), calls)
    invariant day.points_possible == total(marked_best(day))
    invariant marked_rung(day)
      == calls[..index].filter(earlier => earlier.verdict is :rang and not earlier.is_always)
    invariant day.points_won == total(marked_rung(day))

    has_rung = call.spent_an_interruption()
    is_best = best.has(index)
    if has_rung { day.points_won += call.score }
    if is_best { day.points_possible += call.score }
    if judge(has_rung, is_best) is some(judgment) { day.choices.push((judgment, call)) }
  }

  proof same_members_sorted(
    range_list(0, calls.size).filter(at => best.has(at)),
    best,
    (a, b) => a < b,
  )
  day
}

table judge(has_rung: Bool, is_best: Bool) -> Judgment? {
  true  | true  => :right
  true  | false => :regret
  false | true  => :missed
  false | false => none
}

// Returns the positions of the best calls, in order. Hindsight keeps the relay's own rules: one
// interruption for each caller, and none while she's out, away or on an always-connect call. A call
// that rang wins a tie, since there's nothing to regret.
fn best_calls(calls: [Call], allowance: Allowance) -> List<Int> {
  claim every at in result { 0 <= at < calls.size }
  claim result.strictly_sorted((a, b) => a < b)
  claim is_affordable(calls_at(result, calls), calls, allowance)
  claim is_unbeaten(total(calls_at(result, calls)), calls, allowance)

  ranked = List
    .filled_by(calls.size, index => index)
    .sorted_by(index => (-calls[index].score, calls[index].verdict is not :rang))
  var best = List<Int>()

  // The ranking puts the highest scores first.
  prove every j in 0..ranked.size {
    every i in 0..j { calls[ranked[i]].score >= calls[ranked[j]].score }
  }

  // If the allowance runs out, this is the score of the best call that wasn't looked at.
  spec var cutoff = 0
  for done, index in ranked {
    // The cutoff is set only on the way out, so until then there is room for what was chosen.
    invariant cutoff == 0 and best.size <= allowance
    invariant every at in best { 0 <= at < calls.size and could_be_bought(calls[at]) }
    invariant best.all_distinct(at => calls[at].caller())
    invariant every at in best {
      every later in done..ranked.size { calls[at].score >= calls[ranked[later]].score }
    }

    // A call is passed over only if one from its caller that's as good has been chosen.
    invariant every earlier in 0..done {
      passed = calls[ranked[earlier]]
      if could_be_bought(passed) and passed.score > 0 {
        any at in best {
          calls[at].caller() == passed.caller() and calls[at].score >= passed.score
        }
      }
    }

    if best.size == allowance {
      spec cutoff = calls[index].score
      break
    }

    call = calls[index]
    if call.is_always or not call.verdict.counts_in_hindsight or call.score == 0 { continue }
    if best.all(chosen => calls[chosen].caller() != call.caller()) { best.push(index) }
  }

  prove every at in 0..calls.size {
    if could_be_bought(calls[at]) and calls[at].score > cutoff {
      any other in best {
        calls[other].caller() == calls[at].caller() and calls[other].score >= calls[at].score
      }
    }
  }

  best.sort()
  prove every at in best {
    0 <= at < calls.size and could_be_bought(calls[at]) and calls[at].score >= cutoff
  }

  prove best.all_distinct(at => calls[at].caller())

  // No call that was passed over beats both the cutoff and the one chosen from its caller.
  prove every at in 0..calls.size {
    if could_be_bought(calls[at]) { is_outscored(calls[at], calls_at(best, calls), cutoff) }
  }

  proof cannot_be_beaten(calls_at(best, calls), calls, allowance, cutoff)
  best
}

// ## Terms for the claims

// An allowance buys that many of the day's calls, no two from one number on one slate.
spec fn is_affordable(chosen: [Call], calls: [Call], allowance: Int) -> Bool {
  chosen.size <= allowance
    and chosen.all_distinct(call => (call.number, call.slate))
    and every call in chosen { calls.has(call) and could_be_bought(call) }
}

spec fn could_be_bought(call: Call) -> Bool {
  not call.is_always and call.verdict is not :closed | :away | :imported | :engaged | :out
}

spec fn is_unbeaten(points: Int, calls: [Call], allowance: Int) -> Bool {
  every chosen: List<Call> {
    if is_affordable(chosen, calls, allowance) { total(chosen) <= points }
  }
}

spec fn total(calls: [Call]) -> Int { calls.sum(call => call.score) }

spec fn marked_best(day: Review) -> [Call] {
  day.choices.filter(choice => choice.0 is :right | :missed).map(choice => choice.1)
}

spec fn marked_rung(day: Review) -> [Call] {
  day.choices.filter(choice => choice.0 is :right | :regret).map(choice => choice.1)
}

spec fn calls_at(positions: [Int], calls: [Call]) -> [Call] {
  require every at in positions { 0 <= at < calls.size }

  positions.map(at => calls[at])
}
