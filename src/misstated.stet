// What one trial's misstated ledger is, and how a plan judges it, an invoice at a time. None of
// this is run. A rehearsal is proved to count what this describes.
import ./draws { Seed }
import ./money { Amount }
import ./ordering { Order }
import ./plans { Plan }
import ./planting { Planting }
import ./sample
import ./sites { Sites }

// The errors that one seed plants in a pattern's sites.
pub spec data Errors { sites: Sites, misstatement: Int, seed: Seed }

pub spec fn Errors.planting(self) -> Planting {
  Planting { rooms: @sites.rooms, misstatement: @misstatement, seed: @seed }
}

// The error at the site that has this turn, if one does.
pub spec fn Errors.at(self, turn: Int) -> Int { @among(@sites.size, turn) }

spec fn Errors.among(self, count: Int, turn: Int) -> Int {
  if count <= 0 { return 0 }
  if @sites.turn_at(count - 1) == turn {
    @planting().error(count - 1)
  } else {
    @among(count - 1, turn)
  }
}

pub spec data Misstated { amounts: List<Amount>, order: Order, errors: Errors }

pub spec fn Misstated.is_possible(self) -> Bool {
  @order.is_of(@amounts) and @order.has_room_for(@errors.sites) and @errors.planting().is_possible()
}

pub spec fn Misstated.error_in(self, invoice: Int) -> Int {
  @errors.at(@order.turn_of.number(invoice))
}

// Whether the plan accepts this ledger, going by the real draw's sample from this start.
pub spec fn Misstated.is_accepted(self, plan: Plan, start: Int) -> Bool {
  selected = sample.selection(@amounts, plan.interval, start, @amounts.size)
  selected.sum(invoice => plan.projection_of(@amounts.get(invoice) else 1, @error_in(invoice)))
    <= plan.accept_up_to
}

// Whether it's misstated by exactly the amount, and no invoice by more than its own.
pub spec fn Misstated.is_exact(self) -> Bool {
  range_list(0, @amounts.size).sum(invoice => @error_in(invoice)) == @errors.misstatement
    and every invoice, amount in @amounts { 0 <= @error_in(invoice) <= amount }
}

pub proof fn always_exact(ledger: Misstated) {
  require ledger.is_possible()
  claim ledger.is_exact()

  prove every invoice, amount in ledger.amounts { 0 <= ledger.error_in(invoice) <= amount } by {
    error_fits(ledger.errors, ledger.order, ledger.order.turn_of.number(invoice))
  }

  planting.errors_are_exact(ledger.errors.planting())
  sites_add_up(ledger, ledger.errors.sites.size)
}

pub proof fn error_at_turn(errors: Errors, turn: Int) {
  claim every site in 0..errors.sites.size {
    if errors.sites.turn_at(site) == turn { errors.at(turn) == errors.planting().error(site) }
  }

  claim errors.at(turn) == 0
    or any site in 0..errors.sites.size { errors.sites.turn_at(site) == turn }

  error_among(errors, errors.sites.size, turn)
}

proof fn error_among(errors: Errors, count: Int, turn: Int) {
  require 0 <= count <= errors.sites.size
  claim every site in 0..count {
    if errors.sites.turn_at(site) == turn {
      errors.among(count, turn) == errors.planting().error(site)
    }
  }

  claim errors.among(count, turn) == 0
    or any site in 0..count { errors.sites.turn_at(site) == turn }

  if count > 0 { error_among(errors, count - 1, turn) }
}

pub proof fn error_fits(errors: Errors, order: Order, turn: Int) {
  require order.has_room_for(errors.sites), errors.planting().is_possible()
  claim 0 <= errors.at(turn) <= (order.amounts.rooms.get(turn) else 0)

  error_at_turn(errors, turn)
  planting.errors_are_exact(errors.planting())
}

proof fn sites_add_up(ledger: Misstated, count: Int) {
  require ledger.is_possible(), 0 <= count <= ledger.errors.sites.size

  spec errors = ledger.errors
  spec turn_of = ledger.order.turn_of
  spec invoices = range_list(0, ledger.amounts.size)
  claim invoices.sum(invoice => errors.among(count, turn_of.number(invoice)))
    == range_list(0, count).sum(site => errors.planting().error(site))

  if count > 0 {
    sites_add_up(ledger, count - 1)
    turn = errors.sites.turn_at(count - 1)
    prove 0 <= turn < ledger.amounts.size by { prove errors.sites.rooms[count - 1] > 0 }
    error_among(errors, count - 1, turn)
    prove invoices.any(invoice => turn_of.number(invoice) == turn)
    if invoices.find_where(invoice => turn_of.number(invoice) == turn) is some(at) {
      sum_differs_at(
        invoices,
        at,
        invoice => errors.among(count, turn_of.number(invoice)),
        invoice => errors.among(count - 1, turn_of.number(invoice)),
      )
    }
  }
}
