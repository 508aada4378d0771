// Tries every plan on many ledgers with planted errors, and counts how often each is wrong.
import masks
import parallel
import random
import ./lanes { Row }
import ./ledger { Ledger }
import ./money { Amount, Cents }
import ./patterns { Order, Pattern, Site }
import ./plans { Plan }
import ./planter { Planter, Seed }
import ./walk

pub type Trials = Int where 1 <= it <= 1_000_000_000_000

// A plan should reject a ledger that's overstated by `tolerable`, and accept one at `harmless`.
pub data Setup { tolerable: Amount, harmless: Cents, trials: Trials, seed: u64 }

// A count for each pattern, in the order of `Pattern.all`.
pub type ByPattern = [Int; Pattern.all.size]

pub fn worst(counts: ByPattern) -> Int { counts.max() else panic("there are patterns") }

// How one plan did, over all the trials.
pub data Score {
  plan: Plan,
  misses: ByPattern = [0; Pattern.all.size],
  false_alarms: ByPattern = [0; Pattern.all.size],
  invoices_checked: Int = 0,
  largest_sample: Int = 0,
}

// `wrong_invoices` adds up those in the ledgers that were overstated by the tolerable amount.
pub data Results { scores: List<Score>, wrong_invoices: ByPattern = [0; Pattern.all.size] }

// A pattern's sites for each of the two misstatements.
data Layout { tolerable: List<Site>, harmless: List<Site> }

// An invoice that some lanes selected under one plan.
data Visit { turn: Size, amount: Amount, plan: Size, lanes: u16 }

// The real sample and each trial have their own random numbers. So a plan's results don't depend on
// which other plans are tried, or on how the trials are shared among lanes and cores.
pub fn real_start(seed: u64, interval: Amount) -> Cents { start_from(seed, 0, interval) }

fn trial_start(seed: u64, trial: Int, interval: Amount) -> Cents {
  start_from(seed, 2 * trial + 1, interval)
}

fn trial_seed(seed: u64, trial: Int) -> Seed {
  var rng = random.stream(seed, 2 * trial + 2)
  Seed { older: rng.next(), newer: rng.next() }
}

fn start_from(seed: u64, stream: Int, interval: Amount) -> Cents {
  var rng = random.stream(seed, stream)
  rng.below(interval)
}

pub fn run(book: Ledger, candidates: [Plan], setup: Setup) -> Results {
  require setup.harmless < setup.tolerable <= book.total

  order = patterns.planting_order(book)
  layouts = parallel.map(Pattern.all, pattern => Layout {
    tolerable: patterns.sites(pattern, book, order, setup.tolerable),
    harmless: patterns.sites(pattern, book, order, setup.harmless),
  })

  parallel.fold(
    setup.trials.ceil_div(lanes.width),
    64,
    Results { scores: candidates.map(plan => Score { plan }) },
    (edit results, batch) => results.add_batch(book, order, candidates, layouts, setup, batch),
    (edit results, take part) => results.merge(part),
  )
}

// Runs one trial in each lane. The last batch may have spare lanes, which aren't counted.
fn Results.add_batch(
  edit self,
  book: Ledger,
  order: Order,
  candidates: [Plan],
  layouts: [Layout],
  setup: Setup,
  batch: Int,
) {
  var trials = [0; lanes.width]
  for lane in 0..lanes.width { trials[lane] = batch * lanes.width + lane }
  used = trials.count(trial => trial < setup.trials)

  // What a plan selects doesn't depend on the errors, so its walk serves for every pattern.
  var visits = List<Visit>()
  for at, plan in candidates {
    var starts = [0; lanes.width]
    for lane, trial in trials { starts[lane] = trial_start(setup.seed, trial, plan.interval) }
    stops = walk.stops(book.amounts, plan.interval, starts)
    for stop in stops {
      (turn, amount) = (order.turn_of[stop.invoice], book.amounts[stop.invoice])
      visits.push(Visit { turn, amount, plan: at, lanes: stop.lanes })
    }

    @scores[at].add_samples(sample_sizes(stops)[..used])
  }

  visits.sort_by_int(visit => visit.turn)

  var seeds = [Seed { older: 0, newer: 0 }; lanes.width]
  for lane, trial in trials { seeds[lane] = trial_seed(setup.seed, trial) }
  for pattern, layout in layouts {
    var misstated = Planter.new(layout.tolerable, setup.tolerable, seeds)
    for at, projected in audit(candidates, visits, edit misstated) {
      @scores[at].misses[pattern] += projected[..used].count(sum => candidates[at].accepts(sum))
    }

    @wrong_invoices[pattern] += misstated.finish()[..used].sum()

    var sound = Planter.new(layout.harmless, setup.harmless, seeds)
    for at, projected in audit(candidates, visits, edit sound) {
      accepted = projected[..used].count(sum => candidates[at].accepts(sum))
      @scores[at].false_alarms[pattern] += used - accepted
    }
  }
}

fn sample_sizes(stops: [walk.Stop]) -> Row {
  var sizes = [0; lanes.width]
  for stop in stops {
    for lane in 0..lanes.width { sizes[lane] += (stop.lanes >> lane) & 1 }
  }

  sizes
}

// Checks the selected invoices, and returns each plan's projected misstatement in each lane.
fn audit(candidates: [Plan], visits: [Visit], edit errors: Planter) -> List<Row> {
  var projected = List.filled(candidates.size, [0; lanes.width])
  for visit in visits {
    row = errors.errors_at(visit.turn)
    var found = u64(visit.lanes & masks.bitmask_x16(lane => row[lane] > 0))
    while found != 0 {
      lane = masks.first_set_bit(found)
      projected[visit.plan][lane] += candidates[visit.plan].project(visit.amount, row[lane])
      found = masks.clear_first_set_bit(found)
    }
  }

  projected
}

fn Score.add_samples(edit self, sizes: [Int]) {
  for size in sizes {
    @invoices_checked += size
    @largest_sample = max(@largest_sample, size)
  }
}

fn Results.merge(edit self, other: Results) {
  add_counts(edit @wrong_invoices, other.wrong_invoices)
  for at, theirs in other.scores {
    edit score = @scores[at]
    add_counts(edit score.misses, theirs.misses)
    add_counts(edit score.false_alarms, theirs.false_alarms)
    score.invoices_checked += theirs.invoices_checked
    score.largest_sample = max(score.largest_sample, theirs.largest_sample)
  }
}

fn add_counts(edit counts: ByPattern, more: ByPattern) {
  for pattern, count in more { counts[pattern] += count }
}
