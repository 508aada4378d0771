// Projects the errors in an audited sample, and accepts or rejects the ledger.
import ./findings { Audited }
import ./misstated { Misstated }
import ./money { Cents }
import ./plans { Plan }
import ./sample

// It's negative if the invoice is understated.
pub fn error_in(invoice: Audited) -> Int { invoice.amount - invoice.audited }

// The rehearsal only plants overstatements, so its miss rate wouldn't hold if an understatement
// could offset one.
pub fn projection(plan: Plan, invoice: Audited) -> Cents {
  error = error_in(invoice)
  if error > 0 { plan.project(invoice.amount, error) } else { 0 }
}

// `projected` isn't in Cents, since it can be more than a ledger's limit.
pub data Judgment { overstated: Int, understated: Int, projected: Int, is_accepted: Bool }

spec fn overstatement(invoice: Audited) -> Int { max(invoice.amount - invoice.audited, 0) }

pub fn judge(plan: Plan, invoices: [Audited]) -> Judgment {
  claim result.projected
    == invoices.sum(invoice => plan.share(invoice.amount, overstatement(invoice)))
  claim result.is_accepted == (result.projected <= plan.accept_up_to)

  // A ledger is never accepted if more than the plan's limit was actually found to be overstated.
  claim result.overstated == invoices.sum(invoice => overstatement(invoice))
  claim if result.is_accepted { result.overstated <= plan.accept_up_to }

  projected = invoices.sum(invoice => Int(projection(plan, invoice)))
  Judgment {
    overstated: invoices.sum(invoice => max(error_in(invoice), 0)),
    understated: invoices.sum(invoice => max(-error_in(invoice), 0)),
    projected,
    is_accepted: plan.accepts(projected),
  }
}

// The verdict is the one that a rehearsal gives any ledger that has the same overstatements in its
// sample, from the same plan and start.
pub proof fn judges_as_rehearsed(plan: Plan, start: Int, invoices: [Audited], ledger: Misstated) {
  spec selected = sample.selection(ledger.amounts, plan.interval, start, ledger.amounts.size)

  require invoices.size == selected.size
  require every at, invoice in selected {
    ledger.amounts.get(invoice) == invoices[at].amount
      and ledger.error_in(invoice) == overstatement(invoices[at])
  }

  claim judge(plan, invoices).is_accepted == ledger.is_accepted(plan, start)
}

// An invoice that isn't overstated can be found to be worth any more, and the verdict is the same.
pub proof fn understatements_change_nothing(plan: Plan, invoices: [Audited], others: [Audited]) {
  require invoices.size == others.size
  require every at, invoice in invoices {
    others[at] == invoice
      or (invoice.audited >= invoice.amount and others[at].audited >= others[at].amount)
  }

  claim judge(plan, invoices).is_accepted == judge(plan, others).is_accepted
}
