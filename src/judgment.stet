// Projects the errors in an audited sample, and accepts or rejects the ledger.
import ./findings { Audited }
import ./money { Cents }
import ./plans { Plan }

// It's negative if the invoice is understated.
pub fn error_in(invoice: Audited) -> Int { invoice.amount - invoice.audited }

// The rehearsal only plants overstatements, so its miss rate wouldn't hold if an understatement
// could offset one.
pub fn projection(plan: Plan, invoice: Audited) -> Cents {
  error = error_in(invoice)
  if error > 0 { plan.project(invoice.amount, error) } else { 0 }
}

// `projected` isn't in Cents, since it can be more than a ledger's limit.
pub data Judgment { overstated: Int, understated: Int, projected: Int, is_accepted: Bool }

pub fn judge(plan: Plan, invoices: [Audited]) -> Judgment {
  projected = invoices.sum(invoice => Int(projection(plan, invoice)))
  Judgment {
    overstated: invoices.sum(invoice => max(error_in(invoice), 0)),
    understated: invoices.sum(invoice => max(-error_in(invoice), 0)),
    projected,
    is_accepted: plan.accepts(projected),
  }
}
