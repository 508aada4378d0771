// Projects the errors in an audited sample, and accepts or rejects the ledger.
import ./findings { Audited }
import ./misstated { Misstated }
import ./money { Cents }
import ./plans { Plan }
import ./sample

// The largest difference that's passed over, in cents.
pub type Trivial = Int where 0 <= it

// It's negative if the invoice is understated.
pub fn error_in(invoice: Audited) -> Int { invoice.amount - invoice.audited }

// The rehearsal only plants overstatements, so its miss rate wouldn't hold if an understatement
// could offset one.
pub fn projection(plan: Plan, invoice: Audited) -> Cents {
  error = error_in(invoice)
  if error > 0 { plan.project(invoice.amount, error) } else { 0 }
}

// Whether its difference is too large to be trivial. If `trivial` is 0, any difference is.
pub fn is_carried_forward(invoice: Audited, trivial: Trivial) -> Bool {
  error_in(invoice).abs() > trivial
}

pub data Counts { overstated: Int, understated: Int, trivial: Int, right: Int }

pub fn count(invoices: [Audited], trivial: Trivial) -> Counts {
  claim result.overstated == invoices.count(invoice => invoice.audited < invoice.amount - trivial)
  claim result.understated == invoices.count(invoice => invoice.audited > invoice.amount + trivial)
  claim result.right == invoices.count(invoice => invoice.audited == invoice.amount)

  // No invoice is left out, or counted twice.
  claim result.overstated + result.understated + result.trivial + result.right == invoices.size

  var counts = Counts { overstated: 0, understated: 0, trivial: 0, right: 0 }
  for invoice in invoices {
    if error_in(invoice) == 0 {
      counts.right += 1
    } else if not is_carried_forward(invoice, trivial) {
      counts.trivial += 1
    } else if error_in(invoice) > 0 {
      counts.overstated += 1
    } else {
      counts.understated += 1
    }
  }

  counts
}

// The first three totals leave out trivial differences. `projected` isn't in Cents, since it can be
// more than a ledger's limit.
pub data Judgment {
  overstated: Int,
  understated: Int,
  projected: Int,
  projected_with_trivial: Int,
  is_accepted: Bool,
}

spec fn overstatement(invoice: Audited) -> Int { max(invoice.amount - invoice.audited, 0) }

// All of a difference that's larger than the trivial amount, and nothing of any other.
spec fn beyond(trivial: Int, difference: Int) -> Int {
  if difference > trivial { difference } else { 0 }
}

// The rehearsal counts every overstatement, however small. So the verdict has to count the trivial
// ones too, or the miss rate wouldn't hold.
pub fn judge(plan: Plan, invoices: [Audited], trivial: Trivial) -> Judgment {
  claim result.projected_with_trivial
    == invoices.sum(invoice => plan.projection_of(invoice.amount, overstatement(invoice)))
  claim result.is_accepted == (result.projected_with_trivial <= plan.accept_up_to)

  // A ledger is never accepted if more than the plan's limit was actually found to be overstated.
  claim if result.is_accepted {
    invoices.sum(invoice => overstatement(invoice)) <= plan.accept_up_to
  }

  claim result.overstated
    == invoices.sum(invoice => beyond(trivial, invoice.amount - invoice.audited))
  claim result.understated
    == invoices.sum(invoice => beyond(trivial, invoice.audited - invoice.amount))
  claim result.projected == invoices.sum(
    invoice => plan.projection_of(invoice.amount, beyond(trivial, invoice.amount - invoice.audited))
  )

  carried = invoices.filter(invoice => is_carried_forward(invoice, trivial))
  projected_with_trivial = invoices.sum(invoice => Int(projection(plan, invoice)))
  Judgment {
    overstated: carried.sum(invoice => max(error_in(invoice), 0)),
    understated: carried.sum(invoice => max(-error_in(invoice), 0)),
    projected: carried.sum(invoice => Int(projection(plan, invoice))),
    projected_with_trivial,
    is_accepted: plan.accepts(projected_with_trivial),
  }
}

// The verdict is the one that a rehearsal gives any ledger that has the same overstatements in its
// sample, from the same plan and start, whatever the trivial amount is.
pub proof fn judges_as_rehearsed(
  plan: Plan,
  start: Int,
  invoices: [Audited],
  trivial: Trivial,
  ledger: Misstated,
) {
  spec selected = sample.selection(ledger.amounts, plan.interval, start, ledger.amounts.size)

  require invoices.size == selected.size
  require every at, invoice in selected {
    ledger.amounts.get(invoice) == invoices[at].amount
      and ledger.error_in(invoice) == overstatement(invoices[at])
  }

  claim judge(plan, invoices, trivial).is_accepted == ledger.is_accepted(plan, start)
}

// An invoice that isn't overstated can be found to be worth any more, and the verdict is the same.
pub proof fn understatements_change_nothing(
  plan: Plan,
  invoices: [Audited],
  others: [Audited],
  trivial: Trivial,
) {
  require invoices.size == others.size
  require every at, invoice in invoices {
    others[at] == invoice
      or (invoice.audited >= invoice.amount and others[at].audited >= others[at].amount)
  }

  claim judge(plan, invoices, trivial).is_accepted == judge(plan, others, trivial).is_accepted
}
