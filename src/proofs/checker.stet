// Why a checker's answers are those of checking every selected invoice, however early it ends.
part of checker

// What a lane projects from its error at this turn, if it checks that invoice.
spec fn found(samples: Samples, planted: Planted, plan: Int, lane: Int, turn: Int) -> Int {
  candidate = samples.candidates.get(plan) else return 0
  candidate.projection_of(
    samples.order.amounts.rooms.get(turn) else 1,
    planted.errors(lane).at(turn),
  )
}

spec fn checks(samples: Samples, visit: Visit, plan: Int, lane: Int) -> Bool {
  samples.walks.get(plan) is some(walk) and visit.is_by(plan, walk, lane)
}

// What a lane projects from the visits before `end`.
spec fn projection(samples: Samples, planted: Planted, plan: Int, lane: Int, end: Int) -> Int {
  if end <= 0 { return 0 }

  before = projection(samples, planted, plan, lane, end - 1)
  visit = samples.visits().get(end - 1) else return before
  before
    + if checks(samples, visit, plan, lane) {
      found(samples, planted, plan, lane, visit.turn)
    } else {
      0
    }
}

spec fn Planted.fits(self, samples: Samples) -> Bool {
  samples.order.has_room_for(@sites) and 0 <= @misstatement <= @sites.total
}

spec fn Checker.is_right(self) -> Bool {
  @planted.fits(@samples)
    and 0 <= @visited <= @samples.visits().size
    and @accepting.size == @samples.candidates.size
    and @projected.size == @samples.candidates.size
    and every plan in 0..@accepting.size {
      every lane in 0..lanes.width {
        answer_is_right(
          @samples,
          @planted,
          plan,
          lane,
          @visited,
          @projected[plan][lane],
          @accepting[plan].has(lane),
        )
      }
    }
}

spec fn answer_is_right(
  samples: Samples,
  planted: Planted,
  plan: Int,
  lane: Int,
  visited: Int,
  projected: Int,
  is_accepting: Bool,
) -> Bool {
  if not is_accepting {
    return lane >= planted.used or not accepts(samples, planted, plan, lane)
  }

  so_far = projection(samples, planted, plan, lane, visited)
  lane < planted.used
    and samples.candidates.get(plan) is some(candidate)
    and so_far <= candidate.accept_up_to
    and (visited == samples.visits().size or projected == so_far)
}

spec fn Checker.is_checking(self, visit: Visit, lane: Int) -> Bool {
  checks(@samples, visit, visit.plan, lane)
    and @accepting.get(visit.plan) is some(mask)
    and mask.has(lane)
}

spec fn Checker.finds_error(self, visit: Visit, lane: Int) -> Bool {
  @is_checking(visit, lane) and @planted.errors(lane).at(visit.turn) != 0
}

spec fn Checker.is_unchanged(
  self,
  plan: Int,
  lane: Int,
  projected: Int,
  is_accepting: Bool,
) -> Bool {
  0 <= plan < min(@accepting.size, @projected.size)
    and 0 <= lane < lanes.width
    and projected == @projected[plan][lane]
    and is_accepting == @accepting[plan].has(lane)
}

spec fn Checker.has_projected(
  self,
  visit: Visit,
  lane: Int,
  projected: Int,
  is_accepting: Bool,
) -> Bool {
  @is_checking(visit, lane)
    and 0 <= visit.plan < min(@projected.size, @samples.candidates.size)
    and projected
      == @projected[visit.plan][lane] + found(@samples, @planted, visit.plan, lane, visit.turn)
    and is_accepting == (projected <= @samples.candidates[visit.plan].accept_up_to)
}

proof fn no_site_no_error(planted: Planted, turn: Int) {
  require every site in 0..planted.sites.size { planted.sites.turn_at(site) != turn }
  claim every lane in 0..lanes.width { planted.errors(lane).at(turn) == 0 }
}

proof fn errors_at_site(planted: Planted, errors: Planter, site: Int) {
  require identical(errors.sites, planted.sites), errors.misstatement == planted.misstatement
  require 0 <= site < planted.sites.size
  claim every lane in 0..lanes.width {
    errors.planting(planted.seeds, lane).error(site)
      == planted.errors(lane).at(planted.sites.turn_at(site))
  } by {
    misstated.error_at_turn(planted.errors(lane), planted.sites.turn_at(site))
  }
}

proof fn errors_fit_site(planted: Planted, site: Int) {
  require 0 <= planted.misstatement <= planted.sites.total, 0 <= site < planted.sites.size
  claim every lane in 0..lanes.width {
    0 <= planted.errors(lane).at(planted.sites.turn_at(site)) <= planted.sites.rooms[site]
  } by {
    misstated.error_at_turn(planted.errors(lane), planted.sites.turn_at(site))
    planting.plant_site(planted.errors(lane).planting(), site)
  }
}

// An error of up to `most` is projected as no more than that would be.
proof fn found_is_bounded(
  samples: Samples,
  planted: Planted,
  plan: Int,
  lane: Int,
  turn: Int,
  most: Int,
) {
  require planted.fits(samples),
    0 <= plan < samples.candidates.size,
    planted.errors(lane).at(turn) <= most

  spec amount = samples.order.amounts.rooms.get(turn) else 1
  claim 0
    <= found(samples, planted, plan, lane, turn)
    <= samples.candidates[plan].projection_of(amount, most)
  claim samples.candidates[plan].projection_of(amount, 0) == 0

  misstated.error_fits(planted.errors(lane), samples.order, turn)
}

proof fn projection_grows(
  samples: Samples,
  planted: Planted,
  plan: Int,
  lane: Int,
  from: Int,
  to: Int,
) {
  require planted.fits(samples),
    0 <= plan < samples.candidates.size,
    0 <= from <= to <= samples.visits().size
  decreases to - from
  claim projection(samples, planted, plan, lane, from)
    <= projection(samples, planted, plan, lane, to)

  if from < to {
    projection_grows(samples, planted, plan, lane, from, to - 1)
    turn = samples.visits()[to - 1].turn
    found_is_bounded(samples, planted, plan, lane, turn, planted.errors(lane).at(turn))
  }
}

proof fn one_more_visit(before: Checker, after: Checker, visit: Visit) {
  spec samples = before.samples
  spec planted = before.planted

  require before.is_right(), samples.visits().get(before.visited) == visit
  require identical(after.samples, samples), identical(after.planted, planted)
  require after.visited == before.visited + 1
  require after.accepting.size == before.accepting.size,
    after.projected.size == before.projected.size
  require every plan in 0..after.accepting.size {
    every lane in 0..lanes.width {
      (plan == visit.plan
          and before.has_projected(
            visit,
            lane,
            after.projected[plan][lane],
            after.accepting[plan].has(lane),
          ))
        or (before.is_unchanged(
          plan,
          lane,
          after.projected[plan][lane],
          after.accepting[plan].has(lane),
        ) and (plan != visit.plan or not before.finds_error(visit, lane)))
    }
  }

  claim after.is_right()

  prove every plan in 0..after.accepting.size {
    every lane in 0..lanes.width {
      answer_is_right(
        samples,
        planted,
        plan,
        lane,
        after.visited,
        after.projected[plan][lane],
        after.accepting[plan].has(lane),
      )
    }
  } by {
    projection_grows(samples, planted, plan, lane, after.visited, samples.visits().size)
  }
}

// Whether no lane projects more than its tally from the visits in this range.
spec fn are_bounds(
  tallies: [Tally],
  samples: Samples,
  planted: Planted,
  from: Int,
  to: Int,
) -> Bool {
  tallies.size == samples.candidates.size and every plan, tally in tallies {
    every lane in 0..lanes.width {
      projection(samples, planted, plan, lane, to) - projection(samples, planted, plan, lane, from)
        <= tally.total(samples.walks[plan], lane)
    }
  }
}

proof fn one_more_bound(
  before: [Tally],
  after: [Tally],
  samples: Samples,
  planted: Planted,
  from: Int,
  at: Int,
  room: Int,
) {
  require planted.fits(samples), are_bounds(before, samples, planted, from, at)
  require 0 <= at < samples.visits().size, after.size == before.size

  spec visit = samples.visits()[at]
  spec amount = samples.order.amounts.rooms.get(visit.turn) else 1

  require every lane in 0..lanes.width { planted.errors(lane).at(visit.turn) <= room }
  require every plan, tally in after {
    every lane in 0..lanes.width {
      tally.total(samples.walks[plan], lane)
        == before[plan].total(samples.walks[plan], lane)
          + if room != 0 and checks(samples, visit, plan, lane) {
            samples.candidates[plan].projection_of(amount, room)
          } else {
            0
          }
    }
  }

  claim are_bounds(after, samples, planted, from, at + 1)

  prove every plan, tally in after {
    every lane in 0..lanes.width {
      projection(samples, planted, plan, lane, at + 1)
          - projection(samples, planted, plan, lane, from)
        <= tally.total(samples.walks[plan], lane)
    }
  } by {
    found_is_bounded(samples, planted, plan, lane, visit.turn, room)
  }
}

// The visits after the last site find nothing.
proof fn nothing_more(checker: Checker, plan: Int, lane: Int, to: Int) {
  spec samples = checker.samples
  spec planted = checker.planted

  require checker.is_final(), checker.visited <= to <= samples.visits().size
  require 0 <= plan < samples.candidates.size, 0 <= lane < lanes.width
  decreases to - checker.visited

  claim projection(samples, planted, plan, lane, to)
    == projection(samples, planted, plan, lane, checker.visited)

  if to > checker.visited {
    nothing_more(checker, plan, lane, to - 1)
    turn = samples.visits()[to - 1].turn
    no_site_no_error(planted, turn)
  }
}

proof fn answers_are_final(checker: Checker, plan: Int) {
  require checker.is_final(), 0 <= plan < checker.accepting.size
  claim every lane in 0..lanes.width {
    checker.accepting[plan].has(lane)
      == (lane < checker.planted.used and accepts(checker.samples, checker.planted, plan, lane))
  } by {
    nothing_more(checker, plan, lane, checker.samples.visits().size)
  }
}

proof fn projects_turns(samples: Samples, planted: Planted, plan: Int, lane: Int, end: Int) {
  require 0 <= plan < samples.walks.size, 0 <= end <= samples.visits().size

  spec visits = samples.visits()
  claim projection(samples, planted, plan, lane, end)
    == turns_in(visits[..end], plan, samples.walks[plan], lane)
      .sum(turn => found(samples, planted, plan, lane, turn))

  if end > 0 { projects_turns(samples, planted, plan, lane, end - 1) }
}

proof fn projects_selection(
  samples: Samples,
  planted: Planted,
  amounts: [Amount],
  plan: Int,
  lane: Int,
) {
  require samples.match_draw(amounts, plan, lane), samples.order.is_of(amounts)

  spec drawn = samples.walks[plan].selection(amounts, lane, amounts.size)
  spec ledger = Misstated { amounts, order: samples.order, errors: planted.errors(lane) }
  claim projection(samples, planted, plan, lane, samples.visits().size) == drawn.sum(
    invoice => samples.candidates[plan].projection_of(
      amounts.get(invoice) else 1,
      ledger.error_in(invoice),
    )
  )

  projects_turns(samples, planted, plan, lane, samples.visits().size)

  prove every invoice in drawn { 0 <= invoice < amounts.size }
  sum_same(
    drawn,
    invoice => found(samples, planted, plan, lane, samples.order.turn_of.number(invoice)),
    invoice => samples.candidates[plan].projection_of(
      amounts.get(invoice) else 1,
      ledger.error_in(invoice),
    ),
  )
}
