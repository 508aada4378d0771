# Notes

## Open questions about the spec
- **When does a plan accept a ledger?** The spec doesn't say. Here each plan has an `accept_up_to`
  amount, and accepts if the misstatement that's projected from its sample is no more than that.
  Upper limits such as the Stringer bound aren't offered.
- **Are understatements wanted?** Only overstatements are planted, since sampling by dollar can't be
  relied on to find an amount that's missing from the ledger.
- **Should false alarms rule a plan out?** They're reported, but only break ties. The recommended
  plan is the one with the least work among those that meet the miss-rate limit.

## Rules that must always hold
1. An invoice that's at least as large as the sampling interval is always selected.
2. No invoice is listed twice in my sample.
3. The invoices that are selected, in a rehearsal or for real, are exactly those that I'd pick by
   walking down the running total by hand.
4. A plan is recommended only if it meets my miss-rate limit under every error pattern tested.
5. A rehearsed ledger is misstated by exactly the amount that the report says, and no invoice is
   overstated by more than its own amount.
6. The same files, options and seed give me the same report and sample, on any machine.
7. A sample that I've already drawn is never overwritten.
