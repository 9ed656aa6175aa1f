// Compares a day's choices with the best that could have been made, knowing every call in advance.
import ./budget { Allowance }
import ./screening { Call }

pub type Judgment =
  | right   // It rang, and was among the best.
  | regret  // It rang, but the interruption had a better use.
  | missed  // It was among the best, and didn't ring.

pub data Review {
  points_won: Int = 0,
  points_possible: Int = 0,
  choices: List<(Judgment, Call)> = [],  // in the order that they came
}

pub fn review(calls: [Call], allowance: Allowance) -> Review {
  best = best_calls(calls, allowance)
  var day = Review {}
  for index, call in calls {
    has_rung = call.spent_an_interruption()
    is_best = best.has(index)
    if has_rung { day.points_won += call.score }
    if is_best { day.points_possible += call.score }
    if judge(has_rung, is_best) is some(judgment) { day.choices.push((judgment, call)) }
  }

  day
}

table judge(has_rung: Bool, is_best: Bool) -> Judgment? {
  true  | true  => :right
  true  | false => :regret
  false | true  => :missed
  false | false => none
}

// Returns the positions of the best calls. Hindsight keeps the relay's own rules: one interruption
// for each number, and none while she's away. A call that rang wins a tie, since there's nothing to
// regret.
fn best_calls(calls: [Call], allowance: Allowance) -> List<Int> {
  ranked = List
    .filled_by(calls.size, index => index)
    .sorted_by(index => (-calls[index].score, calls[index].verdict is not :rang))
  var best = List<Int>()
  for index in ranked {
    if best.size == allowance { break }
    call = calls[index]
    if call.is_always or not call.verdict.could_have_rung or call.score == 0 { continue }
    if best.all(chosen => calls[chosen].number != call.number) { best.push(index) }
  }

  best
}
