// Tries every plan on many ledgers with planted errors, and counts how often each is wrong.
part figures, proofs/rehearsal

import parallel
import random
import ./checker { Checker, Planted }
import ./draws { Draws, Seed, block_size }
import ./lanes { Row }
import ./ledger { Ledger }
import ./misstated { Errors, Misstated }
import ./money { Amount, Cents }
import ./ordering { Order }
import ./patterns { Pattern }
import ./plans { Plan }
import ./planter { Planter, Seeds }
import ./sample
import ./samples { Samples }
import ./sites { Sites }
import ./walk { Milestones, Route, Walk }

pub type Trials = Int where 1 <= it <= 1_000_000_000_000

// A plan should reject a ledger that's overstated by `tolerable`, and accept one at `harmless`.
pub data Setup { tolerable: Amount, harmless: Cents, trials: Trials, seed: u64 }

// A count for each pattern, in the order of `Pattern.all`.
pub type ByPattern = [Int; Pattern.all.size]

pub fn worst(counts: ByPattern) -> Int { counts.max() else panic("there are patterns") }

// How one plan did, over all the trials.
pub data Score {
  plan: Plan,
  misses: ByPattern = [0; Pattern.all.size],
  false_alarms: ByPattern = [0; Pattern.all.size],
  invoices_checked: Int = 0,
  largest_sample: Int = 0,
}

// `wrong_invoices` adds up those in the ledgers that were overstated by the tolerable amount.
pub data Results { scores: List<Score>, wrong_invoices: ByPattern = [0; Pattern.all.size] }

// What all the batches of trials read.
data Stage {
  route: Route,
  order: Order,
  // Each pattern's sites, for each of the two misstatements.
  tolerable: List<Sites>,
  harmless: List<Sites>,
  candidates: [Plan],
  setup: Setup,
}

// A batch's ledgers for one pattern and misstatement.
data Act { errors: Planter, checker: Checker, is_harmless: Bool }

// How many trials are sorted into batches at a time.
const wave_size = 256 * lanes.width

// The real sample and each trial have their own random numbers. So a plan's results don't depend on
// which other plans are tried, or on how the trials are shared among lanes and cores.
pub fn real_start(seed: u64, interval: Amount) -> Cents { start_from(seed, 0, interval) }

fn trial_start(seed: u64, trial: Int, interval: Amount) -> Cents {
  start_from(seed, 2 * trial + 1, interval)
}

fn trial_seed(seed: u64, trial: Int) -> Seed {
  var rng = random.stream(seed, 2 * trial + 2)
  Seed { older: rng.next(), newer: rng.next() }
}

fn start_from(seed: u64, stream: Int, interval: Amount) -> Cents {
  var rng = random.stream(seed, stream)
  rng.below(interval)
}

pub fn run(book: Ledger, candidates: [Plan], setup: Setup) -> Results {
  require setup.harmless < setup.tolerable <= book.total
  spec all_trials = range_list(0, setup.trials)
  claim result.scores.map(score => score.plan) == candidates

  // Every figure is what running each trial once, by itself and to its end, would give. And
  // each trial's ledger is misstated by just the amount that's asked for.
  claim every score in result.scores { score.counts_work(book.amounts, setup.seed, all_trials) }
  spec turns = ordering.planting_order(book)
  claim every at, pattern in Pattern.all {
    scene = Scene {
      amounts: book.amounts,
      order: turns,
      tolerable: patterns.sites(pattern, book, turns, setup.tolerable),
      harmless: patterns.sites(pattern, book, turns, setup.harmless),
      setup,
    }

    result.count_answers(at, scene, all_trials) and scene.is_exact()
  }

  (order, milestones) =
    parallel.both_complete(() => ordering.planting_order(book), () => Milestones(book.amounts))

  var tolerable = parallel.filled_by(2 * Pattern.all.size, at => {
    misstatement = if at < Pattern.all.size { setup.tolerable } else { setup.harmless }
    patterns.sites(Pattern.all[at % Pattern.all.size], book, order, misstatement)
  })

  harmless = tolerable.split_off(Pattern.all.size)
  route = Route(book.amounts, milestones)
  stage = Stage { route, order, tolerable, harmless, candidates, setup }
  results = stage.play_all()
  prove every at, pattern in Pattern.all {
    identical(stage.tolerable[at], patterns.sites(pattern, book, turns, setup.tolerable))
      and identical(stage.harmless[at], patterns.sites(pattern, book, turns, setup.harmless))
      and results.count_answers(at, stage.scene(at), all_trials)
      and stage.scene(at).is_exact()
  } by {
    scene_is_exact(stage.scene(at))
  }

  results
}

fn Stage.play_all(self) -> Results {
  proved require @is_ready()
  claim result.count(self, range_list(0, @setup.trials))

  var results = Results(@candidates), first = 0
  while first < @setup.trials {
    end = min(first + wave_size, @setup.trials)
    trials = in_order_of_start(@setup.seed, first, end - first)
    wave = @play_wave(trials)
    proof any_order_counts(wave, self, trials, range_list(first, end))
    spec before = results
    results.merge(wave)
    proof counts_join(before, wave, results, self, range_list(0, first), range_list(first, end))
    first = end
  }

  results
}

// Shares the batches among the cores.
fn Stage.play_wave(self, trials: [Int]) -> Results {
  proved require @is_ready(), are_numbers(trials)
  claim result.count(self, trials)

  parts =
    parallel.filled_by(trials.size.ceil_div(lanes.width), at => @play_batch(batch_of(trials, at)))
  var results = Results(@candidates)
  for at, part in parts {
    invariant results.count(self, trials[..min(at * lanes.width, trials.size)])

    spec (before, done) = (results, trials[..at * lanes.width])
    results.merge(part)
    proof counts_join(before, part, results, self, done, batch_of(trials, at))
  }

  results
}

inline fn batch_of(trials: [Int], at: Int) -> [Int] {
  trials[at * lanes.width..min((at + 1) * lanes.width, trials.size)]
}

// A trial starts at about the same fraction of any interval. Trials that start close together
// select many of the same invoices, so a batch of them has far fewer to check.
fn in_order_of_start(seed: u64, first: Int, count: Size) -> List<Int> {
  claim is_permutation(result, range_list(first, first + count))

  fractions = List.filled_by(count, at => trial_start(seed, first + at, 1 << 20))
  var trials = List.filled_by(count, at => first + at)
  trials.sort_by_int(trial => fractions[trial - first])
  trials
}

// Runs one trial in each lane. Any spare lanes repeat the last trial, and aren't counted.
fn Stage.play_batch(self, trials: [Int]) -> Results {
  proved require @is_ready(), are_numbers(trials), 0 < trials.size <= lanes.width
  claim result.count(self, trials)

  // What a plan selects doesn't depend on the errors, so its walk serves for every pattern.
  (seeds, used) = (seeds_for(@setup.seed, trials), trials.size)
  walks = @candidates.map(plan => walk_for(plan.interval, @setup.seed, trials))
  samples = Samples(@route, @order, @candidates, walks)
  prove @are_sampled(samples, trials)

  var acts = List<Act>()
  for at in 0..2 * Pattern.all.size {
    invariant acts.size == at
    invariant every done, act in acts {
      act.is_at(seeds, 0) and @casts(act, done, samples, seeds, used)
    }

    is_harmless = at >= Pattern.all.size
    sites = if is_harmless { @harmless[at - Pattern.all.size] } else { @tolerable[at] }
    misstatement = if is_harmless { @setup.harmless } else { @setup.tolerable }
    acts.push(Act(sites, misstatement, samples, used, is_harmless, proof_only(seeds)))
  }

  play(edit acts, seeds, @order)

  // The exact total is proved, but of the source, and not of the vector and floating-point code
  // that it's compiled to for each machine. A wrong total would bias every rate with nothing to
  // show for it, and this check runs only once for each batch.
  if not acts.all(act => act.errors.is_on_course()) { panic("every trial's total is exact") }

  var results = Results {
    scores: List.filled_by(@candidates.size, plan => score_of(plan, samples, acts, used)),
  }

  for pattern in 0..Pattern.all.size {
    invariant every done in 0..pattern {
      results.wrong_invoices[done] == trials.sum(trial => @scene(done).wrong_invoices(trial))
    }

    counts = acts[pattern].errors.wrong_invoices()
    proof lanes_count_errors(self, trials, samples, seeds, acts[pattern], pattern, counts)
    results.wrong_invoices[pattern] = counts[..used].sum()
  }

  proof batch_is_counted(self, trials, samples, seeds, acts, results)
  results
}

fn seeds_for(seed: u64, trials: [Int]) -> Seeds {
  proved require are_numbers(trials), trials.size <= lanes.width
  claim every lane, trial in trials { result[lane] == seed_of(seed, trial) }

  var seeds = [Seed { older: 0, newer: 0 }; lanes.width]
  for lane in 0..lanes.width {
    seeds[lane] = trial_seed(seed, trials[min(lane, trials.size - 1)])
  }

  seeds
}

fn walk_for(interval: Amount, seed: u64, trials: [Int]) -> Walk {
  proved require are_numbers(trials), trials.size <= lanes.width
  claim result.interval == interval
  claim every lane, trial in trials { result.start(lane) == start_of(seed, trial, interval) }

  var starts = [0; lanes.width]
  for lane in 0..lanes.width {
    invariant every done in 0..min(lane, trials.size) {
      starts[done] == start_of(seed, trials[done], interval)
    }

    starts[lane] = trial_start(seed, trials[min(lane, trials.size - 1)], interval)
  }

  Walk(interval, starts)
}

// The first acts have each pattern at the tolerable amount, and the rest at the harmless one.
fn score_of(plan: Int, samples: Samples, acts: [Act], used: Int) -> Score {
  proved require 0 <= used <= lanes.width, every act in acts { act.checker.is_final() }
  claim result.adds_lanes(plan, samples, acts, used)

  sizes = samples.sizes[plan][..used]
  var score = Score {
    plan: samples.candidates[plan],
    invoices_checked: sizes.sum(),
    largest_sample: max(sizes.max() else 0, 0),
  }

  for pattern in 0..Pattern.all.size {
    invariant every done in 0..pattern { score.adds_answers(plan, done, acts, used) }

    score.misses[pattern] = acts[pattern].checker.accepted(plan)
    score.false_alarms[pattern] = used - acts[Pattern.all.size + pattern].checker.accepted(plan)
  }

  score
}

// Plants and checks every pattern in step.
fn play(edit acts: [Act], seeds: Seeds, order: Order) {
  proved require every act in acts { act.is_at(seeds, 0) }
  claim every at, act in acts { act.has_ended(seeds) and act.is_same((old acts)[at]) }

  var draws = Draws(seeds)
  while not acts.all(act => act.is_over()) {
    draws.advance()
    order.amounts.prefetch_after(draws.first)
    spec first = draws.first
    for at, edit act in acts {
      invariant every each in 0..acts.size {
        acts[each].is_at(seeds, if each < at { first + block_size } else { first })
      }

      act.play_block(edit draws)
    }
  }
}

// Whether it has been planted and checked up to this site, or is over.
spec fn Act.is_at(self, seeds: Seeds, site: Int) -> Bool {
  @checker.planted.seeds == seeds
    and @checker.follows(@errors)
    and @checker.is_at(@errors.done)
    and (@is_over() or @errors.done == site)
}

fn Act.new(
  sites: Sites,
  misstatement: Cents,
  samples: Samples,
  used: Int,
  is_harmless: Bool,
  seeds: ProofOnly<Seeds>,
) -> Act {
  proved require samples.order.has_room_for(sites)
  claim result.is_at(seeds, 0) and result.is_harmless == is_harmless
  claim identical(result.checker.samples, samples)
  claim identical(result.checker.planted, Planted { sites, misstatement, seeds, used })

  errors = Planter(sites, misstatement)
  checker = Checker(samples, errors, used, seeds)
  Act { errors, checker, is_harmless }
}

inline fn Act.play_block(edit self, edit draws: Draws) {
  proved require draws.first >= 0, @is_at(draws.seeds, draws.first)
  claim draws.first == old draws.first and draws.seeds == old draws.seeds
  claim @is_at(draws.seeds, draws.first + block_size) and @is_same(old self)

  if @is_over() { return }

  @checker.check_block(edit @errors, edit draws)
  if @is_harmless { @checker.look_ahead(@errors) }
}

// The tolerable amount is planted to the end, since the report counts its errors.
fn Act.is_over(self) -> Bool { @errors.is_done() or (@is_harmless and @checker.is_done()) }

fn Results.new(candidates: [Plan]) -> Results {
  claim every stage: Stage {
    if stage.candidates == candidates { result.count(stage, []) }
  }

  Results { scores: candidates.map(plan => Score { plan }) }
}

fn Results.merge(edit self, other: Results) {
  require other.scores.size == @scores.size
  claim @is_sum(old self, other)

  add_counts(edit @wrong_invoices, other.wrong_invoices)
  for at, theirs in other.scores {
    edit score = @scores[at]
    add_counts(edit score.misses, theirs.misses)
    add_counts(edit score.false_alarms, theirs.false_alarms)
    score.invoices_checked += theirs.invoices_checked
    score.largest_sample = max(score.largest_sample, theirs.largest_sample)
  }
}

fn add_counts(edit counts: ByPattern, more: ByPattern) {
  claim are_sums(counts, old counts, more)

  for pattern, count in more { counts[pattern] += count }
}
