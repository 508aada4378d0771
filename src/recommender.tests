import ./patterns { Pattern }
import ./plans { Plan }

const five_percent = RateLimits { misses: 500 }

// A plan that only misses under one pattern.
fn score_of(
  misses: Int,
  work: Int = 0,
  false_alarms: Int = 0,
  pattern: Pattern = :padded,
) -> Score {
  var score = Score {
    plan: Plan { name: "a", interval: 1, accept_up_to: 0 },
    invoices_checked: work,
  }

  score.misses[Int(pattern)] = misses
  score.false_alarms[Int(pattern)] = false_alarms
  score
}

// At 5% of 10,000 trials, the standard error is 21.8 misses.
test "any one pattern decides a plan's standing" {
  pattern = each(Pattern.all)
  expect standing(score_of(456, pattern: pattern), 10_000, five_percent) == :meets
  expect standing(score_of(each(457, 500), pattern: pattern), 10_000, five_percent) == :unsure
  expect standing(score_of(501, pattern: pattern), 10_000, five_percent) == :exceeds
}

test "a few trials with no misses aren't enough" {
  expect recommend([score_of(0)], 75, five_percent) is none
  expect recommend([score_of(0)], 76, five_percent) == 0
}

test "the least work wins, but only within the limit" {
  scores = [score_of(0, 90), score_of(600, 10), score_of(300, 50), score_of(490, 20)]
  expect recommend(scores, 10_000, five_percent) == 2
  expect recommend([], 10_000, five_percent) is none
}

test "a tie goes to fewer false alarms, and then to the first" {
  expect recommend([score_of(0, 5, 9), score_of(0, 5, 3), score_of(0, 5, 3)], 10_000, five_percent)
    == 1
}

test "the most trials don't overflow" {
  expect standing(score_of(0), 1_000_000_000_000, RateLimits { misses: each(1, 5000, 9999) })
    == :meets
}

test "a limit on false alarms passes over a cheaper plan, and never excuses misses" {
  limits = RateLimits { misses: 500, false_alarms: 2000 }
  scores = [score_of(0, 10, 2001), score_of(0, 30, 2000), score_of(501, 20, 0)]
  expect scores.map(score => standing(score, 10_000, limits)) == [:alarming, :meets, :exceeds]
  expect recommend(scores, 10_000, limits) == 1
  expect recommend(scores, 10_000, five_percent) == 0
}
