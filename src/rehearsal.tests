import ./findings
import ./inputs { Small }
import ./judgment
import ./money
import ./plain
import ./sample

fn plain_accepts(book: Ledger, plan: Plan, selected: [Int], errors: [Int]) -> Bool {
  projected = selected.sum(invoice => {
    amount = book.amounts[invoice]
    (errors[invoice] * max(plan.interval, amount)).ceil_div(amount)
  })

  projected <= plan.accept_up_to
}

// Runs one trial at a time, with no lanes and nothing shared between plans.
fn plain_run(book: Ledger, candidates: [Plan], setup: Setup) -> Results {
  var results = Results { scores: candidates.map(plan => Score { plan }) }
  order = plain.planting_order(book)
  for at, pattern in Pattern.all {
    tolerable_sites = plain.sites(pattern, book, order, setup.tolerable)
    harmless_sites = plain.sites(pattern, book, order, setup.harmless)
    for trial in 0..setup.trials {
      seed = trial_seed(setup.seed, trial)
      tolerable = plain.plant(order, tolerable_sites, setup.tolerable, seed)
      harmless = plain.plant(order, harmless_sites, setup.harmless, seed)
      results.wrong_invoices[at] += tolerable.count(error => error > 0)

      for edit score in results.scores {
        interval = score.plan.interval
        selected = sample.draw(book.amounts, interval, trial_start(setup.seed, trial, interval))
        if plain_accepts(book, score.plan, selected, tolerable) { score.misses[at] += 1 }
        if not plain_accepts(book, score.plan, selected, harmless) { score.false_alarms[at] += 1 }
        if at == 0 { score.invoices_checked += selected.size }
        score.largest_sample = max(score.largest_sample, selected.size)
      }
    }
  }

  results
}

fn plan_of(interval: Amount, accept_up_to: Cents) -> Plan {
  Plan { name: "every {interval}", interval, accept_up_to }
}

test "a rehearsal matches running each trial by itself" (
  first: Small,
  others: List<Small>,
  rules: [(Small, Small); 2],
  sizes: (u16, u16),
  trials: Small,
  seed: u64,
) {
  book = inputs.ledger_of(inputs.amounts_of([first] + others))
  candidates = rules.map(((interval, limit)) => plan_of(interval, limit - 1))
  tolerable = 1 + Int(sizes.0) % book.total
  setup = Setup { tolerable, harmless: Int(sizes.1) % tolerable, trials, seed }
  expect run(book, candidates, setup) == plain_run(book, candidates, setup)
}

test "a rehearsal matches plain trials on a long ledger, where most invoices are passed over" {
  book = inputs.ledger_of(inputs.skewed_amounts(600, 1_000_000, 3))
  tolerable = book.total / 10
  candidates = [plan_of(tolerable, 0), plan_of(tolerable / 2, tolerable / 2), plan_of(700_000, 0)]
  setup = Setup { tolerable, harmless: tolerable / 5, trials: 35, seed: 4 }
  expect run(book, candidates, setup) == plain_run(book, candidates, setup)
}

// Some of these limits are out of the errors' reach early on, some late, and some never.
test "a rehearsal matches plain trials whenever one at the harmless amount can be cut short" {
  set_time_limit(120s)
  book = inputs.ledger_of(inputs.skewed_amounts(400, 100_000, 9))
  harmless = book.total / 20
  limit = harmless * each(90, 104, 115, 160, 300) / 100
  candidates = [plan_of(book.total / 150, limit), plan_of(book.total / 40, 2 * limit)]
  setup = Setup { tolerable: 2 * harmless, harmless, trials: each(2, 20), seed: 10 }
  expect run(book, candidates, setup) == plain_run(book, candidates, setup)
}

test "a rehearsal matches plain trials over several batches" {
  book = inputs.ledger_of(inputs.skewed_amounts(30, 1000, 11))
  candidates = [plan_of(book.total / 5, 0), plan_of(book.total / 9, book.total / 9)]
  setup = Setup { tolerable: book.total / 4, harmless: book.total / 20, trials: 300, seed: 12 }
  expect run(book, candidates, setup) == plain_run(book, candidates, setup)
}

test "a rehearsal matches plain trials when there are more than are sorted at once" {
  set_time_limit(120s)
  book = inputs.ledger_of([30, 7, 19])
  setup = Setup { tolerable: 20, harmless: 5, trials: wave_size + 200, seed: 13 }
  expect run(book, [plan_of(25, 10)], setup) == plain_run(book, [plan_of(25, 10)], setup)
}

test "a plan that checks every invoice is never wrong" {
  book = inputs.ledger_of(inputs.skewed_amounts(20, 5000, 5))
  setup = Setup { tolerable: 900, harmless: 899, trials: 20, seed: 6 }
  plan = plan_of(1, 899)
  expect run(book, [plan], setup).scores
    == [Score { plan, invoices_checked: 20 * 20, largest_sample: 20 }]
}

// Audits a sample as the auditor would, and finds each invoice that isn't overstated to be worth
// `extra` more than its amount.
fn findings_accept(
  book: Ledger,
  plan: Plan,
  start: Cents,
  errors: [Int],
  extra: Int,
  trivial: Int,
) -> Bool {
  selected = sample.draw(book.amounts, plan.interval, start)
  var text = "line,amount,audited\n"
  for invoice in reverse selected {
    amount = book.amounts[invoice]
    audited = if errors[invoice] > 0 { amount - errors[invoice] } else { amount + extra }
    text.add("{invoice + 2},{money.plain(amount)},{money.plain(audited)}\n")
  }

  invoices = findings.match_sample(findings.parse(text), book, selected)
  judgment.judge(plan, invoices, trivial).is_accepted()
}

test "judging each trial's findings gives the rehearsal's misses, whatever is understated" (
  first: Small,
  others: List<Small>,
  rule: (Small, Small),
  size: u16,
  extra: u8,
  trivial: Small,
  seed: u64,
) {
  book = inputs.ledger_of(inputs.amounts_of([first] + others))
  plan = plan_of(rule.0, rule.1 - 1)
  setup = Setup { tolerable: 1 + Int(size) % min(book.total, 50), harmless: 0, trials: 3, seed }
  (order, misses) = (plain.planting_order(book), run(book, [plan], setup).scores[0].misses)
  for at, pattern in Pattern.all {
    sites = plain.sites(pattern, book, order, setup.tolerable)
    var accepted = 0
    for trial in 0..setup.trials {
      errors = plain.plant(order, sites, setup.tolerable, trial_seed(seed, trial))
      start = trial_start(seed, trial, plan.interval)
      accepted += Int(findings_accept(book, plan, start, errors, extra, trivial - 1))
    }

    expect accepted == misses[at]
  }
}

fn is_near(count: Int, trials: Int, chance: F64) -> Bool {
  standard_error = (chance * (1.0 - chance) / F64(trials)).sqrt()
  (F64(count) / F64(trials) - chance).abs() <= 4.0 * standard_error
}

// With equal invoices, the chances can be worked out on paper. The plan checks 10 of the 50.
test "the rates are those that probability gives" {
  set_time_limit(120s)
  book = inputs.ledger_of(List.filled(50, Amount(100)))
  setup = Setup { tolerable: 500, harmless: 100, trials: 4000, seed: 7 }
  results = run(book, [plan_of(500, 0)], setup)
  score = results.scores[0]
  expect score.invoices_checked == 10 * 4000

  // All 5 false invoices are among the 40 that aren't checked.
  scattered = Int(Pattern.scattered)
  expect results.wrong_invoices[scattered] == 5 * 4000
  all_missed = F64(40 * 39 * 38 * 37 * 36) / F64(50 * 49 * 48 * 47 * 46)
  expect is_near(score.misses[scattered], 4000, all_missed)
  expect is_near(score.false_alarms[scattered], 4000, 10.0 / 50.0)

  // Of the last 10 invoices, 5 are false, and the 2 that are checked are both correct.
  expect is_near(score.misses[Int(Pattern.cut_off)], 4000, (5.0 * 4.0) / (10.0 * 9.0))
}

// The last invoice is always checked, and holds a sixth of the ledger. The other invoices can hide
// the errors if it's correct, which it should be five times in six.
test "a large invoice at the end doesn't make a plan look safer than it is" {
  book = inputs.ledger_of(List.filled(20, Amount(100)) + [400])
  setup = Setup { tolerable: 400, harmless: 0, trials: 1600, seed: 8 }
  misses = run(book, [plan_of(400, 0)], setup).scores[0].misses[Int(Pattern.scattered)]
  all_missed = F64(15 * 14 * 13 * 12) / F64(20 * 19 * 18 * 17)
  expect is_near(misses, 1600, all_missed * 5.0 / 6.0)
}

// The proofs and `plain_run` both take a trial's random numbers as they come.
test "no two trials share their random numbers, with each other or with the real draw" (seed: u64) {
  seeds = List.filled_by(50, trial => trial_seed(seed, trial))
  starts =
    List.filled_by(50, trial => trial_start(seed, trial, 1 << 59)) + [real_start(seed, 1 << 59)]
  numbers =
    starts.map(start => u64(start)) + seeds.flat_map(one => [one.older >> 5, one.newer >> 5])
  expect Set.of(numbers).size == numbers.size
}

test "the real start depends on every bit of the seed" (seed: u64) {
  for bit in 0..64 {
    expect real_start(seed ^ (u64(1) << bit), 1 << 59) != real_start(seed, 1 << 59)
  }
}

test "a walk is as likely to start at one cent of its interval as at any other" {
  var real = [0; 5], rehearsed = [0; 5]
  for n in 0..5000 {
    real[real_start(u64(n), 5)] += 1
    rehearsed[trial_start(1, n, 5)] += 1
  }

  for cent in 0..5 {
    expect is_near(real[cent], 5000, 0.2) and is_near(rehearsed[cent], 5000, 0.2)
  }
}
