fn at_hours(calls: [(Int, Score)]) -> List<Prospect> {
  calls.map(((hour, score)) => Prospect { minute: hour * 60, score })
}

test "with no history, any call that's worth something clears the bar" {
  expect Forecast([]).bar(540, 1) == 1 and Forecast([[], []]).bar(540, 100) == 1
  expect Forecast([]).bar(540, 0) is none
}

test "after one day, the bars are that day's best scores that are still to come" {
  forecast = Forecast([at_hours([(15, 40), (10, 90), (12, 70), (16, 10)])])
  expect [1, 2, 3, 4, 5].filter_map(left => forecast.bar(540, left)) == [90, 70, 40, 10, 1]
  expect [1, 2, 3].filter_map(left => forecast.bar(720, left)) == [40, 10, 1]
}

test "a caller who came on one day in four is worth a quarter as much to wait for" {
  expect Forecast([at_hours([(16, 100)]), [], [], []]).bar(540, 1) == 25
}

test "the largest scores don't overflow" {
  day = at_hours([(16, max_score)])
  expect Forecast([day, day]).bar(540, 1) == 1_500_000_000
}

test "the bar never rises as the day goes on" (
  days: List<List<Prospect>>,
  a: Minute,
  b: Minute,
  left: Few,
) {
  forecast = Forecast(days)
  expect forecast.bar(min(a, b), left) is some(early)
    and forecast.bar(max(a, b), left) is some(late)
    and late <= early
}

type Few = Int where 1 <= it <= 4

// The best expected total, found by trying both answers to each call that might come.
fn best_play(scores: [Score], chance: F64, left: Int) -> F64 {
  if left == 0 or scores.is_empty() { return 0.0 }
  if_passed = best_play(scores[1..], chance, left)
  if_taken = F64(scores[0]) + best_play(scores[1..], chance, left - 1)
  chance * max(if_taken, if_passed) + (1.0 - chance) * if_passed
}

test "the bar is what the best possible play loses by having one fewer" (
  all_scores: List<Score>,
  days: Few,
  left: Few,
) {
  scores = all_scores.first_items(12)
  var past = List.filled(days, List<Prospect>())
  for i, score in scores { past[i % days].push(Prospect { minute: 600 + i, score }) }

  chance = 1.0 / F64(days)
  loss = max(best_play(scores, chance, left) - best_play(scores, chance, left - 1), 1.0)

  // The bar is rounded up to a whole point, and the floats are good to a thousandth.
  expect Forecast(past).bar(540, left) is some(bar) and loss - 0.001 <= F64(bar) < loss + 1.001
}
