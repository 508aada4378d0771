// Projects the errors in an audited sample, and accepts or rejects the ledger.
import ./findings { Audited }
import ./misstated { Misstated }
import ./money { Cents }
import ./plans { Plan }
import ./sample

// The largest difference that's passed over, in cents.
pub type Trivial = Int where 0 <= it

// It's negative if the invoice is understated.
pub fn error_in(invoice: Audited) -> Int { invoice.amount - invoice.audited }

// The rehearsal only plants overstatements, so its miss rate wouldn't hold if an understatement
// could offset one.
pub fn projection(plan: Plan, invoice: Audited) -> Cents {
  error = error_in(invoice)
  if error > 0 { plan.project(invoice.amount, error) } else { 0 }
}

type Kind = overstated | understated | trivial | right

// If there's no trivial amount, no difference is trivial.
fn kind_of(invoice: Audited, trivial: Trivial?) -> Kind {
  error = error_in(invoice)
  if error == 0 { return :right }
  if trivial is some(amount) and error.abs() <= amount { return :trivial }
  if error > 0 { :overstated } else { :understated }
}

pub data Counts { overstated: Int = 0, understated: Int = 0, trivial: Int = 0, right: Int = 0 }

// Whether each invoice is in the count for its kind, and none is left out or counted twice.
spec fn Counts.are_of(self, invoices: [Audited], trivial: Int) -> Bool {
  @overstated == invoices.count(invoice => invoice.audited < invoice.amount - trivial)
    and @understated == invoices.count(invoice => invoice.audited > invoice.amount + trivial)
    and @right == invoices.count(invoice => invoice.audited == invoice.amount)
    and @overstated + @understated + @trivial + @right == invoices.size
}

// All but the last leave out trivial differences. They aren't in Cents, since a projection can be
// more than a ledger's limit.
pub data Totals { overstated: Int, understated: Int, projected: Int, projected_with_trivial: Int }

pub type Verdict =
  | accepted
  | rejected
  | rejected_by_trivial  // It would be accepted without its trivial overstatements.

// The rehearsal counts every overstatement, however small. So the verdict has to count the trivial
// ones too, or the miss rate wouldn't hold.
pub fn verdict_on(plan: Plan, totals: Totals) -> Verdict {
  if plan.accepts(totals.projected_with_trivial) { return :accepted }
  if plan.accepts(totals.projected) { :rejected_by_trivial } else { :rejected }
}

pub data Judgment {
  trivial: Trivial?,
  counts: Counts,
  listed: List<Audited>,  // the invoices whose differences aren't trivial
  totals: Totals,
  verdict: Verdict,
}

pub fn Judgment.is_accepted(self) -> Bool { @verdict == :accepted }

spec fn overstatement(invoice: Audited) -> Int { max(invoice.amount - invoice.audited, 0) }

// All of a difference that's larger than the trivial amount, and nothing of any other.
spec fn beyond(trivial: Int, difference: Int) -> Int {
  if difference > trivial { difference } else { 0 }
}

spec fn differs_by_more(invoice: Audited, trivial: Int) -> Bool {
  not (invoice.amount - trivial <= invoice.audited <= invoice.amount + trivial)
}

pub fn judge(plan: Plan, invoices: [Audited], trivial: Trivial?) -> Judgment {
  spec passed_over = trivial else 0
  claim result.trivial == trivial
  claim result.totals.projected_with_trivial
    == invoices.sum(invoice => plan.projection_of(invoice.amount, overstatement(invoice)))
  claim (result.verdict == :accepted) == (result.totals.projected_with_trivial <= plan.accept_up_to)
  claim (result.verdict == :rejected_by_trivial)
    == (result.totals.projected <= plan.accept_up_to < result.totals.projected_with_trivial)

  // A ledger is never accepted if more than the plan's limit was actually found to be overstated.
  claim if result.is_accepted() {
    invoices.sum(invoice => overstatement(invoice)) <= plan.accept_up_to
  }

  claim result.listed == invoices.filter(invoice => differs_by_more(invoice, passed_over))
  claim result.totals.overstated
    == invoices.sum(invoice => beyond(passed_over, invoice.amount - invoice.audited))
  claim result.totals.understated
    == invoices.sum(invoice => beyond(passed_over, invoice.audited - invoice.amount))
  claim result.totals.projected == invoices.sum(
    invoice => plan.projection_of(
      invoice.amount,
      beyond(passed_over, invoice.amount - invoice.audited),
    )
  )

  claim result.counts.are_of(invoices, passed_over)

  (counts, listed) = classify(invoices, trivial)
  totals = Totals {
    overstated: listed.sum(invoice => max(error_in(invoice), 0)),
    understated: listed.sum(invoice => max(-error_in(invoice), 0)),
    projected: listed.sum(invoice => Int(projection(plan, invoice))),
    projected_with_trivial: invoices.sum(invoice => Int(projection(plan, invoice))),
  }

  Judgment { trivial, counts, listed, totals, verdict: verdict_on(plan, totals) }
}

// Counts the invoices of each kind, and lists those that are overstated or understated.
fn classify(invoices: [Audited], trivial: Trivial?) -> (Counts, List<Audited>) {
  claim result.0.are_of(invoices, trivial else 0)
  claim result.1 == invoices.filter(invoice => differs_by_more(invoice, trivial else 0))

  var counts = Counts {}, listed = List<Audited>()
  for invoice in invoices {
    kind = kind_of(invoice, trivial)
    match kind {
      :overstated => counts.overstated += 1
      :understated => counts.understated += 1
      :trivial => counts.trivial += 1
      :right => counts.right += 1
    }

    if kind is :overstated | :understated { listed.push(invoice) }
  }

  (counts, listed)
}

// The verdict is the one that a rehearsal gives any ledger that has the same overstatements in its
// sample, from the same plan and start, whatever the trivial amount is.
pub proof fn judges_as_rehearsed(
  plan: Plan,
  start: Int,
  invoices: [Audited],
  trivial: Trivial?,
  ledger: Misstated,
) {
  spec selected = sample.selection(ledger.amounts, plan.interval, start, ledger.amounts.size)

  require invoices.size == selected.size
  require every at, invoice in selected {
    ledger.amounts.get(invoice) == invoices[at].amount
      and ledger.error_in(invoice) == overstatement(invoices[at])
  }

  claim judge(plan, invoices, trivial).is_accepted() == ledger.is_accepted(plan, start)
}

// An invoice that isn't overstated can be found to be worth any more, and the verdict is the same.
pub proof fn understatements_change_nothing(
  plan: Plan,
  invoices: [Audited],
  others: [Audited],
  trivial: Trivial?,
) {
  require invoices.size == others.size
  require every at, invoice in invoices {
    others[at] == invoice
      or (invoice.audited >= invoice.amount and others[at].audited >= others[at].amount)
  }

  claim judge(plan, invoices, trivial).is_accepted() == judge(plan, others, trivial).is_accepted()
}
