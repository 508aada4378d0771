import ./inputs { Small }
import ./money { Amount, max_cents }
import ./sample

fn audited(amount: Amount, audited: Cents) -> Audited { Audited { id: "a", amount, audited } }

fn plan_of(interval: Amount, accept_up_to: Cents) -> Plan {
  Plan { name: "a", interval, accept_up_to }
}

test "each overstatement is rounded up by itself, and an understatement offsets nothing" {
  invoices = [audited(300, 299), audited(2500, 2300), audited(700, 1000), audited(450, 449)]
  judged = judge(plan_of(500, 204), invoices, 0)
  expect judged.verdict == :accepted
  expect judged.totals
    == Totals { overstated: 202, understated: 300, projected: 204, projected_with_trivial: 204 }

  expect judge(plan_of(500, 203), invoices, 0).verdict == :rejected
}

test "a sample of no invoices is accepted" {
  judged = judge(plan_of(500, 0), [], 0)
  expect judged.verdict == :accepted
  expect judged.totals
    == Totals { overstated: 0, understated: 0, projected: 0, projected_with_trivial: 0 }
}

test "the projections can add up to more than any ledger holds" {
  invoices = [audited(1, 0), audited(1, 0), audited(max_cents - 2, max_cents)]
  judged = judge(plan_of(max_cents - 1, max_cents), invoices, 0)
  expect judged.verdict == :rejected
  expect judged.totals == Totals {
    overstated: 2,
    understated: 2,
    projected: 2 * max_cents - 2,
    projected_with_trivial: 2 * max_cents - 2,
  }
}

test "the projection is what counting up by hand gives" (
  rows: List<(Small, Small)>,
  interval: Small,
  limit: Small,
) {
  plan = plan_of(interval, limit - 1)
  selected = sample.draw(rows.map(row => Amount(row.0)), interval, 0)
  invoices = selected.map(invoice => audited(rows[invoice].0, rows[invoice].1 - 1))
  by_hand = invoices.sum(invoice => {
    var cents = 0
    while cents * invoice.amount
        < (invoice.amount - invoice.audited) * max(interval, invoice.amount) {
      cents += 1
    }

    cents
  })

  judged = judge(plan, invoices, each(none, 0))
  expect (judged.totals.projected, judged.is_accepted()) == (by_hand, by_hand < limit)
  expect judged.totals.overstated - judged.totals.understated
    == invoices.sum(invoice => Int(invoice.amount)) - invoices.sum(invoice => Int(invoice.audited))
}

test "a difference is trivial by its own size, either way, and a larger one counts in full" {
  invoices = [audited(20, 10), audited(700, 710), audited(450, 439), audited(700, 711)]
  judged = judge(plan_of(500, 263), invoices, 10)
  expect judged.verdict == :accepted
  expect judged.totals
    == Totals { overstated: 11, understated: 11, projected: 13, projected_with_trivial: 263 }

  expect judge(plan_of(500, 262), invoices, 10).verdict == :rejected_by_trivial
}

test "trivial differences are totaled as if they were right, and never change the verdict" (
  rows: List<(Small, Small)>,
  interval: Small,
  limit: Small,
  trivial: Small,
) {
  plan = plan_of(interval, limit - 1)
  invoices = rows.map(row => audited(row.0, row.1 - 1))
  corrected = invoices.map(invoice => {
    is_close = invoice.amount - trivial <= invoice.audited <= invoice.amount + trivial
    if is_close { audited(invoice.amount, invoice.amount) } else { invoice }
  })

  (judged, in_full) = (judge(plan, invoices, trivial), judge(plan, invoices, none))
  expect judged.is_accepted() == in_full.is_accepted()
  expect judged.totals == Totals {
    ..judge(plan, corrected, none).totals,
    projected_with_trivial: in_full.totals.projected,
  }
}
