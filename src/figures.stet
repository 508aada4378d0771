// What a rehearsal's figures mean, a trial at a time. None of this is run.
part of rehearsal

// A ledger, and one pattern's sites in it for each of the two misstatements.
spec data Scene {
  amounts: List<Amount>,
  order: Order,
  tolerable: Sites,
  harmless: Sites,
  setup: Setup,
}

spec fn Scene.ledger(self, trial: Int, is_harmless: Bool) -> Misstated {
  errors = Errors {
    sites: if is_harmless { @harmless } else { @tolerable },
    misstatement: if is_harmless { @setup.harmless } else { @setup.tolerable },
    seed: seed_of(@setup.seed, trial),
  }

  Misstated { amounts: @amounts, order: @order, errors }
}

spec fn Scene.is_exact(self) -> Bool {
  every trial in 0..@setup.trials {
    @ledger(trial, false).is_exact() and @ledger(trial, true).is_exact()
  }
}

spec fn Scene.is_accepted(self, plan: Plan, trial: Int, is_harmless: Bool) -> Bool {
  @ledger(trial, is_harmless).is_accepted(plan, start_of(@setup.seed, trial, plan.interval))
}

spec fn Scene.wrong_invoices(self, trial: Int) -> Int {
  @ledger(trial, false).errors.planting().wrong_before(@tolerable.size)
}

// Whether each of these trials is counted once in each of a pattern's figures.
spec fn Results.count_answers(self, pattern: Int, scene: Scene, trials: [Int]) -> Bool {
  0 <= pattern < Pattern.all.size
    and @wrong_invoices[pattern] == trials.sum(trial => scene.wrong_invoices(trial))
    and every score in @scores {
      score.misses[pattern] == trials.count(trial => scene.is_accepted(score.plan, trial, false))
        and score.false_alarms[pattern]
          == trials.count(trial => not scene.is_accepted(score.plan, trial, true))
    }
}

spec fn sample_size(amounts: [Amount], plan: Plan, seed: u64, trial: Int) -> Int {
  sample.selection(amounts, plan.interval, start_of(seed, trial, plan.interval), amounts.size).size
}

// Whether each is counted once in this plan's workload.
spec fn Score.counts_work(self, amounts: [Amount], seed: u64, trials: [Int]) -> Bool {
  sizes = trials.map(trial => sample_size(amounts, @plan, seed, trial))
  @invoices_checked == sizes.sum() and is_largest(@largest_sample, sizes)
}

spec fn is_largest(largest: Int, sizes: [Int]) -> Bool {
  largest >= 0 and (largest == 0 or sizes.has(largest)) and every size in sizes { size <= largest }
}

spec fn start_of(seed: u64, trial: Int, interval: Amount) -> Int {
  if 0 <= trial < 1 << 60 { known_start(seed, trial, interval) else 0 } else { 0 }
}

spec fn seed_of(seed: u64, trial: Int) -> Seed {
  blank = Seed { older: 0, newer: 0 }
  if 0 <= trial < 1 << 60 { known_seed(seed, trial) else blank } else { blank }
}

// A proof can call these for any trial, since to it they're none if the call doesn't return.
fn known_start(seed: u64, trial: Int, interval: Amount) -> Cents? {
  trial_start(seed, trial, interval)
}

fn known_seed(seed: u64, trial: Int) -> Seed? { trial_seed(seed, trial) }
