// Checks the invoices that each lane selects under each plan, and says which lanes accept.
import cpu/simd512
import ./draws { Draws, block_size }
import ./lanes { Mask, Row }
import ./misstated
import ./planter { Planter }
import ./samples { Samples, Visit }
import ./sites { Sites }
import ./walk { Tally }

// How the samples judge one set of planted errors.
pub type Audit {
  samples: read Samples,
  visited: Int = 0,
  // For each plan, the lanes that would accept so far, and what they've projected. More errors
  // can't change the mind of a lane that rejects.
  accepting: List<Mask>,
  projected: List<Row>,
  // `look_ahead` waits until this little room is still to be planted.
  look_again_at: Int = Int.max_value(),
}

// Whether the visits that are still to be checked all come after the sites before this one.
pub spec fn Audit.is_at(self, sites: Sites, site: Int) -> Bool {
  0 <= @visited <= @samples.visits().size
    and if @samples.visits().get(@visited) is some(visit) { sites.starts_by(site, visit.turn) }
}

// Only the first `used` lanes count.
pub fn Audit.new(samples: Samples, used: Int) -> Audit {
  claim every sites: Sites { result.is_at(sites, 0) }

  Audit {
    samples,
    accepting: List.filled(samples.candidates.size, Mask.of(lane => lane < used)),
    projected: List.filled(samples.candidates.size, [0; lanes.width]),
  }
}

// Plants the block that has been drawn, and checks the invoices in it that were selected.
pub simd fn Audit.check_block(edit self, edit errors: Planter, edit draws: Draws) {
  proved require errors.is_in(draws), errors.done == draws.first < errors.sites.size
  proved require @is_at(errors.sites, errors.done)
  claim draws.first == old draws.first and draws.seeds == old draws.seeds
  claim errors.follows(draws.seeds) and @is_at(errors.sites, errors.done)
  claim errors.done == min(draws.first + block_size, errors.sites.size)

  simd512.enable()
  errors.start_block(draws)
  (samples, last_turn) = (@samples, errors.last_turn(draws))
  var cursor = draws.first
  spec var asked = draws.first
  while not @is_done() {
    invariant draws.first == old draws.first and draws.seeds == old draws.seeds
    invariant errors.is_in(draws) and errors.can_tell(draws.seeds, draws.first, asked)
    invariant @is_at(errors.sites, asked) and @is_at(errors.sites, cursor)

    visit = samples.visit(@visited)
    if visit.turn > last_turn { break }

    @visited += 1
    site = errors.sites.find(visit.turn, edit cursor) else continue
    prove asked <= site < draws.first + block_size
    spec asked = site
    selected = samples.walks[visit.plan].lanes_in(visit.run).in_both(@accepting[visit.plan])
    suspects = errors.suspects(edit draws, site, selected)
    if not suspects.is_empty() { @project(visit, suspects, errors, draws, site) }
  }

  errors.finish_block(edit draws)
}

// Ends the audit if every lane that would accept so far still would, even if each invoice that it
// has yet to check were as wrong as it can be. Call it between blocks.
pub fn Audit.look_ahead(edit self, errors: Planter) {
  claim @visited == old @visited or @is_done()

  whole = errors.whole
  if whole > @look_again_at { return }

  // On average the worst case projects the room that's to come, so that's a quick first test.
  @look_again_at = whole - whole / 4 - 1
  likely = [whole + whole / 4; lanes.width]
  for plan in 0..@accepting.size {
    if not @could_add(plan, likely) { return }
  }

  samples = @samples
  var worst = List.filled(@accepting.size, Tally.new()), cursor = 0
  for at in @visited..samples.visit_count() {
    visit = samples.visit(at)
    site = errors.sites.find(visit.turn, edit cursor) else continue
    (amount, room) = (samples.order.amounts.room(visit.turn), errors.sites.room(site))
    worst[visit.plan].add(visit.run, samples.candidates[visit.plan].project(amount, room))
  }

  @look_again_at = whole / 2
  for plan, tally in worst {
    if not @could_add(plan, tally.totals(samples.walks[plan])) { return }
  }

  @visited = samples.visit_count()
}

// Whether each lane that accepts under this plan could project so much more, and still accept.
fn Audit.could_add(self, plan: Int, more: Row) -> Bool {
  for lane, projected in @projected[plan] {
    if @accepting[plan].has(lane)
        and not @samples.candidates[plan].accepts(projected + more[lane]) {
      return false
    }
  }

  true
}

// Whether the rest of the errors can make no difference to any lane's answer.
pub fn Audit.is_done(self) -> Bool { @visited == @samples.visit_count() }

// Adds what these lanes find in an invoice to their projections.
inline fn Audit.project(
  edit self,
  visit: Visit,
  suspects: Mask,
  errors: Planter,
  draws: Draws,
  site: Int,
) {
  proved require errors.is_in(draws),
    errors.can_tell(draws.seeds, draws.first, site),
    site < errors.done
  claim @visited == old @visited or @is_done()

  (plan, amount) = (@samples.candidates[visit.plan], @samples.order.amounts.room(visit.turn))

  // Nearly all the lanes that have an error here have the same one.
  var last_error = 0, share = 0, rest = suspects, accepting = @accepting[visit.plan]
  edit projected = @projected[visit.plan]
  while rest.pop() is some(lane) {
    error = errors.error(draws, site, lane)
    if error != last_error { (last_error, share) = (error, plan.project(amount, error)) }
    projected[lane] += share
    accepting.remove_if(lane, not plan.accepts(projected[lane]))
  }

  @accepting[visit.plan] = accepting
  if accepting.is_empty() and @accepting.all(mask => mask.is_empty()) {
    @visited = @samples.visit_count()
  }
}

// Returns how many lanes accept the ledger under this plan.
pub fn Audit.accepted(self, plan: Int) -> Int { @accepting[plan].count() }
