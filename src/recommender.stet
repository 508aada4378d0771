// Decides which plan to recommend.
import ./rehearsal { Score, Trials }

// Rates are in hundredths of a percent.
pub type Rate = Int where 0 <= it <= 10_000
pub type MissLimit = Int where 0 < it < 10_000

// The highest acceptable rates, under any one pattern.
pub data RateLimits { misses: MissLimit, false_alarms: Rate = 10_000 }

pub table Standing | label: Str {
  meets            | "meets the limit"
  unsure           | "too close to call"
  exceeds          | "misses too often"
  alarming         | "too many false alarms"
}

// The trials only estimate a miss rate, and a few lucky ones mustn't pass a bad plan. So the misses
// have to be two standard errors below what a plan that's exactly at the limit would average.
spec fn is_clearly_within(misses: Int, trials: Int, limit: Int) -> Bool {
  margin = limit * trials - 10_000 * misses
  margin >= 0 and margin * margin >= 4 * trials * limit * (10_000 - limit)
}

spec fn passes(score: Score, trials: Int, limits: RateLimits) -> Bool {
  (every misses in score.misses { is_clearly_within(misses, trials, limits.misses) })
    and every alarms in score.false_alarms { alarms * 10_000 <= limits.false_alarms * trials }
}

pub fn standing(score: Score, trials: Trials, limits: RateLimits) -> Standing {
  claim (result == :meets) == passes(score, trials, limits)
  claim (result == :exceeds)
    == any misses in score.misses { misses * 10_000 > limits.misses * trials }

  limit = limits.misses
  var so_far = Standing.meets
  for misses in score.misses {
    margin = i128(limit * trials) - i128(misses) * 10_000
    if margin < 0 { return :exceeds }
    if margin * margin < i128(4 * trials * limit) * (10_000 - limit) { so_far = :unsure }
  }

  is_alarming =
    score.false_alarms.any(alarms => i128(alarms) * 10_000 > limits.false_alarms * trials)
  if is_alarming { :alarming } else { so_far }
}

// Returns the position of the plan that checks the fewest invoices, of those that meet the limits.
// A tie goes to the one with the fewest false alarms at worst, and then to the first.
pub fn recommend(scores: [Score], trials: Trials, limits: RateLimits) -> Int? {
  // A recommended plan missed no more often than the limit, under any pattern.
  claim if result is some(best) {
    0 <= best < scores.size
      and every misses in scores[best].misses { misses * 10_000 <= limits.misses * trials }
  }

  claim if result is some(best) { passes(scores[best], trials, limits) }
  claim every score in scores {
    if passes(score, trials, limits) {
      result is some(best) and scores[best].invoices_checked <= score.invoices_checked
    }
  }

  var best: Int? = none
  for at, score in scores {
    if standing(score, trials, limits) != :meets { continue }
    if best is some(leader) and cost(scores[leader]) <= cost(score) { continue }
    best = at
  }

  best
}

fn cost(score: Score) -> (Int, Int) {
  (score.invoices_checked, rehearsal.worst(score.false_alarms))
}
