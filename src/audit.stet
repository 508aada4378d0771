// Checks the invoices that each lane selects under each plan, and says which lanes accept.
import sorted/numbers
import ./draws { Draws }
import ./lanes { Mask, Row }
import ./patterns { Order }
import ./plans { Plan }
import ./planter { Planter }
import ./walk { Route, Run, Tally, Walk }

// An invoice that some lanes selected under one plan.
data Visit { turn: Int, plan: Int, run: Run }

// Every lane's sample under every plan.
pub type Samples {
  order: read Order,
  candidates: [Plan],
  walks: List<Walk>,
  pub readonly sizes: List<Row>,
  // In the order of their turns. Each is packed into one number, which is quick to sort.
  visits: List<Int>,
  plan_bits: Int where 0 <= it < 47,
}

pub fn Samples.new(
  route: Route,
  order: Order,
  candidates: [Plan],
  starts: fn(Plan) -> Row,
) -> Samples {
  plan_bits = u64(candidates.size).bit_width()
  walks = candidates.map(plan => Walk(plan.interval, starts(plan)))
  var visits = List<Int>(), sizes = List<Row>()
  for plan, walk in walks {
    var tally = Tally.new()
    walk.each_stop(route, (invoice, run) => {
      tally.add(run, 1)
      turn_and_plan = (order.turn_of.get(invoice) << plan_bits) | plan
      visits.push((turn_and_plan << 16) | (Int(run.first) << 8) | run.count)
    })

    sizes.push(tally.totals(walk))
  }

  numbers.sort_ints(edit visits)
  Samples { order, candidates, walks, sizes, visits, plan_bits }
}

inline fn Samples.visit(self, at: Int) -> Visit {
  packed = @visits[at]
  Visit {
    turn: packed >> (16 + @plan_bits),
    plan: (packed >> 16) & ((1 << @plan_bits) - 1),
    run: Run { first: u8.wrap(packed >> 8), count: u8.wrap(packed) },
  }
}

// How the samples judge one set of planted errors.
pub type Audit {
  samples: read Samples,
  visited: Int = 0,
  // For each plan, the lanes that would accept so far, and what they've projected. More errors
  // can't change the mind of a lane that rejects.
  accepting: List<Mask>,
  projected: List<Row>,
}

// Only the first `used` lanes count.
pub fn Audit.new(samples: Samples, used: Int) -> Audit {
  Audit {
    samples,
    accepting: List.filled(samples.candidates.size, Mask.of(lane => lane < used)),
    projected: List.filled(samples.candidates.size, [0; lanes.width]),
  }
}

// Plants the block that has been drawn, and checks the invoices in it that were selected.
pub fn Audit.check_block(edit self, edit errors: Planter, edit draws: Draws) {
  samples = @samples
  last_turn = errors.last_turn(draws)
  while not @is_done() {
    visit = samples.visit(@visited)
    if visit.turn > last_turn { break }

    @visited += 1
    selected = samples.walks[visit.plan].lanes_in(visit.run).in_both(@accepting[visit.plan])
    if selected.is_empty() { continue }

    errors.each_error(
      edit draws,
      visit.turn,
      selected,
      (lane, error) => @add_error(visit, lane, error),
    )
  }

  errors.finish_block(edit draws)
}

// Whether the rest of the errors can make no difference to any lane's answer.
pub fn Audit.is_done(self) -> Bool { @visited == @samples.visits.size }

fn Audit.add_error(edit self, visit: Visit, lane: Int, error: Int) {
  plan = @samples.candidates[visit.plan]
  edit projected = @projected[visit.plan][lane]
  projected += plan.project(@samples.order.amount_at.get(visit.turn), error)
  if plan.accepts(projected) { return }

  @accepting[visit.plan].flip(lane)
  if @accepting.all(mask => mask.is_empty()) { @visited = @samples.visits.size }
}

// Returns how many lanes accept the ledger under this plan.
pub fn Audit.accepted(self, plan: Int) -> Int { @accepting[plan].count() }
