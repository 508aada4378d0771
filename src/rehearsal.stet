// Tries every plan on many ledgers with planted errors, and counts how often each is wrong.
import parallel
import random
import ./audit { Audit }
import ./draws { Draws, Seed, block_size }
import ./lanes { Row }
import ./ledger { Ledger }
import ./money { Amount, Cents }
import ./patterns { Order, Pattern }
import ./plans { Plan }
import ./planter { Planter, Seeds }
import ./samples { Samples }
import ./sites { Sites }
import ./walk { Milestones, Route, Walk }

pub type Trials = Int where 1 <= it <= 1_000_000_000_000

// A plan should reject a ledger that's overstated by `tolerable`, and accept one at `harmless`.
pub data Setup { tolerable: Amount, harmless: Cents, trials: Trials, seed: u64 }

// A count for each pattern, in the order of `Pattern.all`.
pub type ByPattern = [Int; Pattern.all.size]

pub fn worst(counts: ByPattern) -> Int { counts.max() else panic("there are patterns") }

// How one plan did, over all the trials.
pub data Score {
  plan: Plan,
  misses: ByPattern = [0; Pattern.all.size],
  false_alarms: ByPattern = [0; Pattern.all.size],
  invoices_checked: Int = 0,
  largest_sample: Int = 0,
}

// `wrong_invoices` adds up those in the ledgers that were overstated by the tolerable amount.
pub data Results { scores: List<Score>, wrong_invoices: ByPattern = [0; Pattern.all.size] }

// What all the batches of trials read.
data Stage {
  route: Route,
  order: Order,
  // Each pattern's sites, for each of the two misstatements.
  tolerable: List<Sites>,
  harmless: List<Sites>,
  candidates: [Plan],
  setup: Setup,
}

// A batch's ledgers for one pattern and misstatement.
data Act { errors: Planter, audit: Audit, is_sound: Bool }

// How many trials are sorted into batches at a time.
const wave_size = 256 * lanes.width

// The real sample and each trial have their own random numbers. So a plan's results don't depend on
// which other plans are tried, or on how the trials are shared among lanes and cores.
pub fn real_start(seed: u64, interval: Amount) -> Cents { start_from(seed, 0, interval) }

fn trial_start(seed: u64, trial: Int, interval: Amount) -> Cents {
  start_from(seed, 2 * trial + 1, interval)
}

fn trial_seed(seed: u64, trial: Int) -> Seed {
  var rng = random.stream(seed, 2 * trial + 2)
  Seed { older: rng.next(), newer: rng.next() }
}

fn start_from(seed: u64, stream: Int, interval: Amount) -> Cents {
  var rng = random.stream(seed, stream)
  rng.below(interval)
}

pub fn run(book: Ledger, candidates: [Plan], setup: Setup) -> Results {
  require setup.harmless < setup.tolerable <= book.total

  (order, milestones) =
    parallel.both_complete(() => patterns.planting_order(book), () => Milestones(book.amounts))

  var tolerable = parallel.filled_by(2 * Pattern.all.size, at => {
    misstatement = if at < Pattern.all.size { setup.tolerable } else { setup.harmless }
    patterns.sites(Pattern.all[at % Pattern.all.size], book, order, misstatement)
  })

  harmless = tolerable.split_off(Pattern.all.size)
  route = Route(book.amounts, milestones)
  stage = Stage { route, order, tolerable, harmless, candidates, setup }
  nothing = Results { scores: candidates.map(plan => Score { plan }) }
  var results = nothing
  for first in 0..setup.trials by wave_size {
    trials = in_order_of_start(setup.seed, first, min(wave_size, setup.trials - first))
    batches = trials.chunks(lanes.width).list()
    results.merge(
      parallel.fold(
        batches.size,
        batches.size,
        nothing,
        (edit part, batch) => part.add_batch(stage, batches[batch]),
        (edit part, take later) => part.merge(later),
      )
    )
  }

  results
}

// A trial starts at about the same fraction of any interval. Trials that start close together
// select many of the same invoices, so a batch of them has far fewer to check.
fn in_order_of_start(seed: u64, first: Int, count: Size) -> List<Int> {
  fractions = List.filled_by(count, at => trial_start(seed, first + at, 1 << 20))
  var trials = List.filled_by(count, at => first + at)
  trials.sort_by_int(trial => fractions[trial - first])
  trials
}

// Runs one trial in each lane. Any spare lanes repeat the last trial, and aren't counted.
fn Results.add_batch(edit self, stage: Stage, trials: [Int]) {
  proved require every sites in stage.tolerable + stage.harmless { stage.order.has_room_for(sites) }

  (setup, used) = (stage.setup, trials.size)
  var seeds = [Seed { older: 0, newer: 0 }; lanes.width]
  for lane, edit seed in seeds { seed = trial_seed(setup.seed, trials[min(lane, used - 1)]) }

  // What a plan selects doesn't depend on the errors, so its walk serves for every pattern.
  walks = stage.candidates.map(plan => {
    var starts = [0; lanes.width]
    for lane, edit start in starts {
      start = trial_start(setup.seed, trials[min(lane, used - 1)], plan.interval)
    }

    Walk(plan.interval, starts)
  })

  samples = Samples(stage.route, stage.order, stage.candidates, walks)
  for at, sizes in samples.sizes { @scores[at].add_samples(sizes[..used]) }

  var acts = List<Act>()
  for sites in stage.tolerable {
    acts.push(Act(sites, setup.tolerable, samples, used, false, proof_only(seeds)))
  }

  for sites in stage.harmless {
    acts.push(Act(sites, setup.harmless, samples, used, true, proof_only(seeds)))
  }

  play(edit acts, seeds, stage.order)

  (misstated, sound) = (acts[..Pattern.all.size], acts[Pattern.all.size..])
  for pattern in 0..Pattern.all.size {
    @wrong_invoices[pattern] += misstated[pattern].errors.wrong_invoices()[..used].sum()
    for at, edit score in @scores {
      score.misses[pattern] += misstated[pattern].audit.accepted(at)
      score.false_alarms[pattern] += used - sound[pattern].audit.accepted(at)
    }
  }
}

// Plants and audits every pattern in step.
fn play(edit acts: [Act], seeds: Seeds, order: Order) {
  proved require every act in acts { act.is_at(seeds, 0) }

  var draws = Draws(seeds)
  while not acts.all(act => act.is_over()) {
    invariant draws.seeds == seeds
      and every act in acts { act.is_at(seeds, draws.first + block_size) }

    draws.advance()
    order.amounts.prefetch_after(draws.first)
    spec first = draws.first
    for at, edit act in acts {
      invariant draws.seeds == seeds and draws.first == first
      invariant every each in 0..acts.size {
        acts[each].is_at(seeds, if each < at { first + block_size } else { first })
      }

      act.play_block(edit draws)
    }
  }
}

// Whether it has been planted and audited up to this site, or is over.
spec fn Act.is_at(self, seeds: Seeds, site: Int) -> Bool {
  @audit.planted.seeds == seeds
    and @audit.follows(@errors)
    and @audit.is_at(@errors.done)
    and (@is_over() or @errors.done == site)
}

fn Act.new(
  sites: Sites,
  misstatement: Cents,
  samples: Samples,
  used: Int,
  is_sound: Bool,
  seeds: ProofOnly<Seeds>,
) -> Act {
  proved require samples.order.has_room_for(sites)
  claim result.is_at(seeds, 0)

  errors = Planter(sites, misstatement)
  audit = Audit(samples, errors, used, seeds)
  Act { errors, audit, is_sound }
}

inline fn Act.play_block(edit self, edit draws: Draws) {
  proved require draws.first >= 0, @is_at(draws.seeds, draws.first)
  claim draws.first == old draws.first and draws.seeds == old draws.seeds
  claim @is_at(draws.seeds, draws.first + block_size)

  if @is_over() { return }

  @audit.check_block(edit @errors, edit draws)
  if @is_sound { @audit.look_ahead(@errors) }
}

// A misstated ledger is planted to the end, since the report counts its errors.
fn Act.is_over(self) -> Bool { @errors.is_done() or (@is_sound and @audit.is_done()) }

fn Score.add_samples(edit self, sizes: [Int]) {
  for size in sizes {
    @invoices_checked += size
    @largest_sample = max(@largest_sample, size)
  }
}

fn Results.merge(edit self, other: Results) {
  add_counts(edit @wrong_invoices, other.wrong_invoices)
  for at, theirs in other.scores {
    edit score = @scores[at]
    add_counts(edit score.misses, theirs.misses)
    add_counts(edit score.false_alarms, theirs.false_alarms)
    score.invoices_checked += theirs.invoices_checked
    score.largest_sample = max(score.largest_sample, theirs.largest_sample)
  }
}

fn add_counts(edit counts: ByPattern, more: ByPattern) {
  for pattern, count in more { counts[pattern] += count }
}
