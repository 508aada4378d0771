// Checks the invoices that each lane selects under each plan, and says which lanes accept.
part proofs/checker

import cpu/simd512
import ./draws { Draws, block_size }
import ./lanes { Mask, Row }
import ./misstated { Errors, Misstated }
import ./money { Amount }
import ./planter { Planter, Seeds }
import ./planting
import ./samples { Samples, Visit, turns_in, turns_of }
import ./sites { Sites }
import ./walk { Tally }

// The errors that a batch's lanes are meant to get. Only the first `used` lanes count.
pub spec data Planted { sites: Sites, misstatement: Int, seeds: Seeds, used: Int }

pub spec fn Planted.errors(self, lane: Int) -> Errors {
  Errors { sites: @sites, misstatement: @misstatement, seed: @seeds.get(lane) else @seeds[0] }
}

// How the samples judge one set of planted errors.
pub type Checker {
  pub readonly samples: read Samples,
  visited: Int = 0,
  // For each plan, the lanes that would accept so far, and what they've projected. More errors
  // can't change the mind of a lane that rejects.
  accepting: List<Mask>,
  projected: List<Row>,
  // `look_ahead` waits until this little room is still to be planted.
  look_again_at: Int = Int.max_value(),
  pub readonly planted: ProofOnly<Planted>,
}

// Whether this planter is planting its errors, and every lane's answer is right so far.
pub spec fn Checker.follows(self, errors: Planter) -> Bool {
  errors.follows(@planted.seeds)
    and identical(errors.sites, @planted.sites)
    and errors.misstatement == @planted.misstatement
    and @is_right()
}

// Whether the visits that are still to be checked all come after the sites before this one.
pub spec fn Checker.is_at(self, site: Int) -> Bool {
  if @samples.visits().get(@visited) is some(visit) { @planted.sites.starts_by(site, visit.turn) }
}

// Whether a lane accepts, if all its errors are planted and its whole sample is checked.
pub spec fn accepts(samples: Samples, planted: Planted, plan: Int, lane: Int) -> Bool {
  samples.candidates.get(plan) is some(candidate)
    and projection(samples, planted, plan, lane, samples.visits().size) <= candidate.accept_up_to
}

// That's what the plan would say of the lane's ledger, from the real draw at the lane's start.
pub proof fn accepts_plainly(
  samples: Samples,
  planted: Planted,
  amounts: [Amount],
  plan: Int,
  lane: Int,
) {
  require samples.match_draw(amounts, plan, lane), samples.order.is_of(amounts)
  require samples.walks[plan].interval == samples.candidates[plan].interval

  spec ledger = Misstated { amounts, order: samples.order, errors: planted.errors(lane) }
  claim accepts(samples, planted, plan, lane)
    == ledger.is_accepted(samples.candidates[plan], samples.walks[plan].start(lane))

  projects_selection(samples, planted, amounts, plan, lane)
}

pub fn Checker.new(
  samples: Samples,
  errors: Planter,
  used: Int,
  seeds: ProofOnly<Seeds>,
) -> Checker {
  from samples
  proved require errors.follows(seeds), samples.order.has_room_for(errors.sites)
  claim result.follows(errors) and result.is_at(0) and identical(result.samples, samples)
  claim identical(result.planted, Planted {
    sites: errors.sites,
    misstatement: errors.misstatement,
    seeds,
    used,
  })

  Checker {
    samples,
    accepting: List.filled(samples.candidates.size, Mask.of(lane => lane < used)),
    projected: List.filled(samples.candidates.size, [0; lanes.width]),
    planted: proof_only(
      Planted { sites: errors.sites, misstatement: errors.misstatement, seeds, used }
    ),
  }
}

// Plants the block that has been drawn, and checks the invoices in it that were selected.
pub simd fn Checker.check_block(edit self, edit errors: Planter, edit draws: Draws) {
  proved require @follows(errors), @is_at(errors.done), draws.seeds == @planted.seeds
  proved require errors.done == draws.first < errors.sites.size
  claim draws.first == old draws.first and draws.seeds == old draws.seeds
  claim @follows(errors) and @is_at(errors.done)
  claim errors.done == min(draws.first + block_size, errors.sites.size)

  simd512.enable()
  errors.start_block(draws)
  (samples, last_turn) = (@samples, errors.last_turn(draws))
  var cursor = draws.first
  spec var asked = draws.first
  while not @is_done() {
    invariant draws.first == old draws.first and draws.seeds == old draws.seeds
    invariant errors.is_in(draws) and errors.can_tell(draws.seeds, draws.first, asked)
    invariant @is_right() and @is_at(asked) and @is_at(cursor)

    visit = samples.visit(@visited)
    if visit.turn > last_turn { break }

    site = errors.sites.find(visit.turn, edit cursor) else {
      proof no_site_no_error(@planted, visit.turn)
      @pass_over(proof_only(visit))
      continue
    }

    prove asked <= site < draws.first + block_size
    spec asked = site
    selected = samples.walks[visit.plan].lanes_in(visit.run).in_both(@accepting[visit.plan])
    suspects = errors.suspects(edit draws, site, selected)
    proof errors_at_site(@planted, errors, site)
    if suspects.is_empty() {
      @pass_over(proof_only(visit))
    } else {
      @project(visit, suspects, errors, draws, site)
    }
  }

  errors.finish_block(edit draws)
}

// Goes past a visit where no lane that still accepts finds an error.
inline fn Checker.pass_over(edit self, visit: ProofOnly<Visit>) {
  proved require @is_right(), @samples.visits().get(@visited) == visit
  proved require every lane in 0..lanes.width { not @finds_error(visit, lane) }
  claim @is_right() and @visited == old @visited + 1

  @visited += 1
}

// Adds what these lanes find in an invoice to their projections.
inline fn Checker.project(
  edit self,
  visit: Visit,
  suspects: Mask,
  errors: Planter,
  draws: Draws,
  site: Int,
) {
  proved require errors.is_in(draws),
    errors.can_tell(draws.seeds, draws.first, site),
    site < errors.done
  proved require @is_right(), @samples.visits().get(@visited) == visit
  proved require 0 <= visit.turn < @samples.order.amounts.size
  proved require every lane in 0..lanes.width {
    errors.planting(draws.seeds, lane).error(site) == @planted.errors(lane).at(visit.turn)
      and if suspects.has(lane) { @is_checking(visit, lane) } else { not @finds_error(visit, lane) }
  }

  claim @is_right() and (@visited == old @visited + 1 or @is_done())

  spec before = self
  (plan, amount) = (@samples.candidates[visit.plan], @samples.order.amounts.room(visit.turn))

  // Nearly all the lanes that have an error here have the same one.
  var last_error = 0, last_projection = 0, rest = suspects, accepting = @accepting[visit.plan]
  edit projected = @projected[visit.plan]
  loop {
    invariant last_projection == plan.projection_of(amount, last_error)
    invariant @projected == before.projected.with_item_at(visit.plan, projected)
    invariant every lane in 0..lanes.width {
      (suspects.has(lane) or not rest.has(lane))
        and if suspects.has(lane) and not rest.has(lane) {
          before.has_projected(visit, lane, projected[lane], accepting.has(lane))
        } else {
          before.is_unchanged(visit.plan, lane, projected[lane], accepting.has(lane))
        }
    }

    lane = rest.pop() else break
    error = errors.error(draws, site, lane)
    if error != last_error {
      (last_error, last_projection) = (error, plan.project(amount, error))
    }

    projected[lane] += last_projection
    accepting.remove_if(lane, not plan.accepts(projected[lane]))
  }

  @accepting[visit.plan] = accepting
  @visited += 1
  proof one_more_visit(before, self, visit)
  if accepting.is_empty() and @accepting.all(mask => mask.is_empty()) { @end_early() }
}

// Every early end goes through here, so none can be too soon.
inline fn Checker.end_early(edit self) {
  proved require @is_right()
  proved require every plan, mask in @accepting {
    every lane in 0..lanes.width {
      if mask.has(lane) { accepts(@samples, @planted, plan, lane) }
    }
  }

  claim @is_right() and @is_done()

  @visited = @samples.visit_count()
}

// Ends the checking if every lane that would accept so far still would, even if each invoice that
// it has yet to check were as wrong as it can be. Call it between blocks.
pub fn Checker.look_ahead(edit self, errors: Planter) {
  proved require @follows(errors)
  claim @follows(errors) and (@visited == old @visited or @is_done())

  whole = errors.whole
  if whole > @look_again_at or @is_done() { return }

  // On average the worst case projects the room that's to come, so that's a quick first test.
  @look_again_at = whole - whole / 4 - 1
  likely = [whole + whole / 4; lanes.width]
  for plan in 0..@accepting.size {
    if not @could_add(plan, likely) { return }
  }

  @look_again_at = whole / 2
  for plan, tally in @worst_to_come(errors.sites) {
    // Under the plans so far, a lane that accepts now would accept at the end.
    invariant every done in 0..plan {
      every lane in 0..lanes.width {
        if @accepting[done].has(lane) { accepts(@samples, @planted, done, lane) }
      }
    }

    if not @could_add(plan, tally.totals(@samples.walks[plan])) { return }
  }

  @end_early()
}

// For each plan, the most that each lane could yet project.
fn Checker.worst_to_come(self, sites: Sites) -> List<Tally> {
  proved require @is_right(), identical(sites, @planted.sites)
  claim are_bounds(result, @samples, @planted, @visited, @samples.visits().size)

  samples = @samples
  var worst = List.filled(@accepting.size, Tally.new()), cursor = 0
  for at in @visited..samples.visit_count() {
    invariant are_bounds(worst, samples, @planted, @visited, at)
    invariant if samples.visits().get(at) is some(next) { sites.starts_by(cursor, next.turn) }

    visit = samples.visit(at)
    spec before = worst
    site = sites.find(visit.turn, edit cursor) else {
      proof no_site_no_error(@planted, visit.turn)
      proof one_more_bound(before, worst, samples, @planted, @visited, at, 0)
      continue
    }

    (amount, room) = (samples.order.amounts.room(visit.turn), sites.room(site))
    worst[visit.plan].add(visit.run, samples.candidates[visit.plan].project(amount, room))
    proof errors_fit_site(@planted, site)
    proof one_more_bound(before, worst, samples, @planted, @visited, at, room)
  }

  worst
}

// Whether each lane that accepts under this plan could project so much more, and still accept.
fn Checker.could_add(self, plan: Int, more: Row) -> Bool {
  claim if result {
    every lane in 0..lanes.width {
      if @accepting.get(plan) is some(mask) and mask.has(lane) {
        @projected[plan][lane] + more[lane] <= @samples.candidates[plan].accept_up_to
      }
    }
  }

  for lane, projected in @projected[plan] {
    if @accepting[plan].has(lane)
        and not @samples.candidates[plan].accepts(projected + more[lane]) {
      return false
    }
  }

  true
}

// Whether the rest of the errors can make no difference to any lane's answer.
pub fn Checker.is_done(self) -> Bool { @visited == @samples.visit_count() }

// Whether it has nothing more to find: it's done, or every site has been planted and checked.
pub spec fn Checker.is_final(self) -> Bool {
  @is_right() and (@is_done() or @is_at(@planted.sites.size))
}

// Returns how many lanes accept the ledger under this plan.
pub fn Checker.accepted(self, plan: Int) -> Int {
  // However early the checking ended, the count is that of planting and checking everything.
  claim if @is_final() {
    result == range_list(0, lanes.width)
      .count(lane => lane < @planted.used and accepts(@samples, @planted, plan, lane))
  }

  mask = @accepting[plan]
  proof if @is_final() { answers_are_final(self, plan) }
  mask.count()
}
