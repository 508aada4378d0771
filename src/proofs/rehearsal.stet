// Why the lanes, the batches and the waves count each trial once.
part of rehearsal

spec fn are_numbers(trials: [Int]) -> Bool {
  every trial in trials { 0 <= trial < 1 << 60 }
}

spec fn Stage.is_ready(self) -> Bool {
  @order.is_of(@route.amounts)
    and @tolerable.size == Pattern.all.size
    and @harmless.size == Pattern.all.size
    and every pattern in 0..Pattern.all.size {
      @order.has_room_for(@tolerable[pattern]) and @order.has_room_for(@harmless[pattern])
    }
}

spec fn Stage.scene(self, pattern: Int) -> Scene {
  Scene {
    amounts: @route.amounts,
    order: @order,
    tolerable: @tolerable.get(pattern) else @order.amounts,
    harmless: @harmless.get(pattern) else @order.amounts,
    setup: @setup,
  }
}

// Whether each of these trials is counted once in every figure.
spec fn Results.count(self, stage: Stage, trials: [Int]) -> Bool {
  @scores.size == stage.candidates.size
    and (every at, score in @scores {
      score.plan == stage.candidates[at]
        and score.counts_work(stage.route.amounts, stage.setup.seed, trials)
    })
    and every pattern in 0..Pattern.all.size {
      @count_answers(pattern, stage.scene(pattern), trials)
    }
}

spec fn are_sums(sums: ByPattern, a: ByPattern, b: ByPattern) -> Bool {
  every pattern in 0..Pattern.all.size { sums[pattern] == a[pattern] + b[pattern] }
}

spec fn Score.is_sum(self, a: Score, b: Score) -> Bool {
  @plan == a.plan
    and are_sums(@misses, a.misses, b.misses)
    and are_sums(@false_alarms, a.false_alarms, b.false_alarms)
    and @invoices_checked == a.invoices_checked + b.invoices_checked
    and @largest_sample == max(a.largest_sample, b.largest_sample)
}

spec fn Results.is_sum(self, a: Results, b: Results) -> Bool {
  are_sums(@wrong_invoices, a.wrong_invoices, b.wrong_invoices)
    and a.scores.size == @scores.size
    and b.scores.size == @scores.size
    and every at, score in @scores { score.is_sum(a.scores[at], b.scores[at]) }
}

proof fn counts_join(
  a: Results,
  b: Results,
  both: Results,
  stage: Stage,
  first: [Int],
  later: [Int],
) {
  require a.count(stage, first), b.count(stage, later), both.is_sum(a, b)
  claim both.count(stage, first + later)

  prove every at, score in both.scores {
    score.counts_work(stage.route.amounts, stage.setup.seed, first + later)
  } by {
    prove a.scores[at].plan == score.plan and b.scores[at].plan == score.plan
    map_join(
      first,
      later,
      trial => sample_size(stage.route.amounts, score.plan, stage.setup.seed, trial),
    )
  }

  prove every pattern in 0..Pattern.all.size {
    both.count_answers(pattern, stage.scene(pattern), first + later)
  } by {
    answers_join(a, b, both, pattern, stage.scene(pattern), first, later)
  }
}

proof fn answers_join(
  a: Results,
  b: Results,
  both: Results,
  pattern: Int,
  scene: Scene,
  first: [Int],
  later: [Int],
) {
  require a.count_answers(pattern, scene, first), b.count_answers(pattern, scene, later)
  require both.is_sum(a, b), every at, score in a.scores { score.plan == b.scores[at].plan }
  claim both.count_answers(pattern, scene, first + later)
}

proof fn any_order_counts(results: Results, stage: Stage, trials: [Int], sorted: [Int]) {
  require results.count(stage, trials), is_permutation(trials, sorted)
  claim results.count(stage, sorted)

  prove every score in results.scores {
    score.counts_work(stage.route.amounts, stage.setup.seed, sorted)
  } by {
    permutation_map(
      trials,
      sorted,
      trial => sample_size(stage.route.amounts, score.plan, stage.setup.seed, trial),
    )
  }

  prove every pattern in 0..Pattern.all.size {
    results.count_answers(pattern, stage.scene(pattern), sorted)
  }
}

// Whether each trial's lane has that trial's sample under every plan.
spec fn Stage.are_sampled(self, samples: Samples, trials: [Int]) -> Bool {
  samples.candidates == @candidates
    and identical(samples.order, @order)
    and trials.size <= lanes.width
    and every plan, candidate in @candidates {
      every lane, trial in trials {
        samples.match_draw(@route.amounts, plan, lane)
          and samples.walks[plan].interval == candidate.interval
          and samples.walks[plan].start(lane) == start_of(@setup.seed, trial, candidate.interval)
      }
    }
}

// Whether this act has the pattern and the misstatement that belong at this position.
spec fn Stage.casts(self, act: Act, at: Int, samples: Samples, seeds: Seeds, used: Int) -> Bool {
  is_harmless = at >= Pattern.all.size
  errors =
    @scene(if is_harmless { at - Pattern.all.size } else { at }).ledger(0, is_harmless).errors
  act.is_harmless == is_harmless
    and identical(act.checker.samples, samples)
    and identical(act.checker.planted, Planted {
      sites: errors.sites,
      misstatement: errors.misstatement,
      seeds,
      used,
    })
}

spec fn Act.is_same(self, other: Act) -> Bool {
  @is_harmless == other.is_harmless
    and identical(@checker.samples, other.checker.samples)
    and identical(@checker.planted, other.checker.planted)
}

spec fn Act.has_ended(self, seeds: Seeds) -> Bool {
  @checker.planted.seeds == seeds
    and @checker.follows(@errors)
    and @checker.is_final()
    and (@is_harmless or @errors.done == @errors.sites.size)
}

spec fn Act.accepts(self, plan: Int, lane: Int) -> Bool {
  lane < @checker.planted.used and checker.accepts(@checker.samples, @checker.planted, plan, lane)
}

spec fn Act.accepting(self, plan: Int) -> Int {
  range_list(0, lanes.width).count(lane => @accepts(plan, lane))
}

spec fn Score.adds_answers(self, plan: Int, pattern: Int, acts: [Act], used: Int) -> Bool {
  0 <= pattern < Pattern.all.size
    and Pattern.all.size + pattern < acts.size
    and @misses[pattern] == acts[pattern].accepting(plan)
    and @false_alarms[pattern] == used - acts[Pattern.all.size + pattern].accepting(plan)
}

spec fn Score.adds_lanes(self, plan: Int, samples: Samples, acts: [Act], used: Int) -> Bool {
  samples.candidates.get(plan) == @plan
    and 0 <= used <= lanes.width
    and @invoices_checked == samples.sizes[plan][..used].sum()
    and is_largest(@largest_sample, samples.sizes[plan][..used])
    and every pattern in 0..Pattern.all.size { @adds_answers(plan, pattern, acts, used) }
}

spec fn are_seeds(seeds: Seeds, seed: u64, trials: [Int]) -> Bool {
  trials.size <= lanes.width and every lane, trial in trials { seeds[lane] == seed_of(seed, trial) }
}

proof fn lanes_count_errors(
  stage: Stage,
  trials: [Int],
  samples: Samples,
  seeds: Seeds,
  act: Act,
  pattern: Int,
  counts: Row,
) {
  require 0 <= pattern < Pattern.all.size, are_seeds(seeds, stage.setup.seed, trials)
  require stage.casts(act, pattern, samples, seeds, trials.size), act.has_ended(seeds)
  require every lane, count in counts {
    count == act.errors.planting(seeds, lane).wrong_before(act.errors.sites.size)
  }

  claim counts[..trials.size].sum()
    == trials.sum(trial => stage.scene(pattern).wrong_invoices(trial))

  prove every lane, trial in trials { counts[lane] == stage.scene(pattern).wrong_invoices(trial) }
  prove counts[..trials.size] == trials.map(trial => stage.scene(pattern).wrong_invoices(trial))
}

proof fn lanes_are_trials(
  act: Act,
  plan: Int,
  scene: Scene,
  candidate: Plan,
  trials: [Int],
  end: Int,
) {
  require end >= 0, act.checker.planted.used == trials.size
  require every lane, trial in trials {
    act.accepts(plan, lane) == scene.is_accepted(candidate, trial, act.is_harmless)
  }

  claim range_list(0, end).count(lane => act.accepts(plan, lane))
    == trials[..min(end, trials.size)].count(
      trial => scene.is_accepted(candidate, trial, act.is_harmless)
    )

  if end > 0 {
    lanes_are_trials(act, plan, scene, candidate, trials, end - 1)
  }
}

proof fn lanes_count_answers(
  stage: Stage,
  trials: [Int],
  samples: Samples,
  seeds: Seeds,
  act: Act,
  pattern: Int,
  is_harmless: Bool,
  plan: Int,
) {
  require stage.is_ready(),
    stage.are_sampled(samples, trials),
    are_seeds(seeds, stage.setup.seed, trials)
  require 0 <= pattern < Pattern.all.size, 0 <= plan < stage.candidates.size
  require stage.casts(
    act,
    if is_harmless { Pattern.all.size + pattern } else { pattern },
    samples,
    seeds,
    trials.size,
  )

  spec scene = stage.scene(pattern)
  spec candidate = stage.candidates[plan]
  claim act.accepting(plan)
    == trials.count(trial => scene.is_accepted(candidate, trial, is_harmless))
  claim trials.size - act.accepting(plan)
    == trials.count(trial => not scene.is_accepted(candidate, trial, is_harmless))

  planted = act.checker.planted
  prove every lane, trial in trials {
    checker.accepts(samples, planted, plan, lane)
      == scene.is_accepted(candidate, trial, is_harmless)
  } by {
    checker.accepts_plainly(samples, planted, stage.route.amounts, plan, lane)
  }

  lanes_are_trials(act, plan, scene, candidate, trials, lanes.width)
}

proof fn batch_is_counted(
  stage: Stage,
  trials: [Int],
  samples: Samples,
  seeds: Seeds,
  acts: [Act],
  results: Results,
) {
  require stage.is_ready(),
    stage.are_sampled(samples, trials),
    are_seeds(seeds, stage.setup.seed, trials)
  require acts.size == 2 * Pattern.all.size,
    every at, act in acts { stage.casts(act, at, samples, seeds, trials.size) }
  require results.scores.size == stage.candidates.size
  require every plan, score in results.scores { score.adds_lanes(plan, samples, acts, trials.size) }
  require every pattern in 0..Pattern.all.size {
    results.wrong_invoices[pattern]
      == trials.sum(trial => stage.scene(pattern).wrong_invoices(trial))
  }

  claim results.count(stage, trials)

  (amounts, seed) = (stage.route.amounts, stage.setup.seed)
  prove every plan, score in results.scores { score.counts_work(amounts, seed, trials) } by {
    prove every lane, trial in trials {
      samples.sizes[plan][lane] == sample_size(amounts, score.plan, seed, trial)
    }

    prove samples.sizes[plan][..trials.size]
      == trials.map(trial => sample_size(amounts, score.plan, seed, trial))
  }

  prove every pattern in 0..Pattern.all.size {
    every plan, score in results.scores {
      score.misses[pattern]
          == trials.count(trial => stage.scene(pattern).is_accepted(score.plan, trial, false))
        and score.false_alarms[pattern]
          == trials.count(trial => not stage.scene(pattern).is_accepted(score.plan, trial, true))
    }
  } by {
    prove score.adds_answers(plan, pattern, acts, trials.size)
      and score.plan == stage.candidates[plan]
    lanes_count_answers(stage, trials, samples, seeds, acts[pattern], pattern, false, plan)
    lanes_count_answers(
      stage,
      trials,
      samples,
      seeds,
      acts[Pattern.all.size + pattern],
      pattern,
      true,
      plan,
    )
  }
}

proof fn scene_is_exact(scene: Scene) {
  require scene.ledger(0, false).is_possible(), scene.ledger(0, true).is_possible()
  claim every trial in 0..scene.setup.trials {
    scene.ledger(trial, false).is_exact() and scene.ledger(trial, true).is_exact()
  } by {
    misstated.always_exact(scene.ledger(trial, false))
    misstated.always_exact(scene.ledger(trial, true))
  }
}
