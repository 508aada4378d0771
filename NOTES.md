# Notes

## Open questions about the spec
- **When does a plan accept a ledger?** The spec doesn't say. Here each plan has an `accept_up_to`
  amount, and accepts if the misstatement that's projected from its sample is no more than that.
  Upper limits such as the Stringer bound aren't offered.
- **Are understatements wanted?** Only overstatements are planted, since sampling by dollar can't be
  relied on to find an amount that's missing from the ledger.
- **Should false alarms rule a plan out?** The spec only limits misses, so by default they just break
  ties, and the recommended plan can be one that rejects most sound ledgers. For the demo it's one
  that rejects all of them under two patterns. `--max-false-alarms` sets a limit. Should it have a
  default?
- **When are two invoice numbers the same?** Here, only if they match once they're read as they look
  (see below). So `A-1` and `a-1` are two invoices, and both can be in a sample. Should such a ledger
  be refused? It would stop a ledger whose system tells numbers apart by case.
- **Should a row of totals be refused?** A row such as `Total,1596305.95` is taken for an invoice. It
  doubles the ledger's total and is listed in the sample, and since errors planted in it are always
  found, it lowers the miss rates. Refusing a row that equals the sum of those above would catch it,
  but now and then a real invoice too.
- **Should a saved sample suit a spreadsheet or a program?** Numbers such as `007`, or ones of 12 digits
  or more, are saved as they are. A spreadsheet that opens the file will shorten them, so two can
  look alike, and Excel needs a byte-order mark to show accents. A leading `'` and that mark would
  prevent both, but other programs would read them as part of the text.
- **Should odd spellings of an amount be refused?** `1.23457E+11` is accepted, though a spreadsheet
  that wrote it has dropped digits. `1.500` is read as 1.50, though it may have meant 1,500.

## Rules that must always hold
1. An invoice that's at least as large as the sampling interval is always selected.
2. No invoice is listed twice in my sample.
3. The invoices that are selected, in a rehearsal or for real, are exactly those that I'd pick by
   walking down the running total by hand.
4. A plan is recommended only if it meets my miss-rate limit under every error pattern tested.
5. A rehearsed ledger is misstated by exactly the amount that the report says, and no invoice is
   overstated by more than its own amount.
6. The same files, options and seed give me the same report and sample, on any machine.
7. A sample that I've already drawn is never overwritten.

## Other rules
- Headings match in any case. Blank rows are ignored, even above the headings, and so are other
  columns, even if they share a heading. Every other row needs a cell for each heading.
- A cell is read as it looks. It's trimmed, invisible characters are dropped, any kind of space or
  line break is a plain space, an accent is joined to its letter, and a control character becomes `�`.
  The report and the sample give names and numbers in that form.
- An invoice with no number, or with the number of an earlier one, stops the run. A credit may repeat
  its invoice's number. Plans need different names too.
- An amount, and the total of the invoices or of the credits, can be up to 10,000,000,000,000,000.00.
- `--tolerable` can't exceed the ledger's total, and `--harmless` has to be below it.
- An invoice's error is never more than the misstatement. Errors are planted from the largest invoice
  down. An error is only smaller than its pattern describes if that's all that's left to plant, or if
  it's needed to make the total exact.
- The patterns that use the largest, smallest or last invoices choose among as many of those as hold
  twice the misstatement. Among the largest or smallest, invoices of equal amounts go in together.
- Each projected error is rounded up to a cent, and each printed rate up to 0.01%.
- Of plans with equal workloads, the one with the lower worst false-alarm rate is recommended, and
  then the earlier one. The limit on false alarms has no margin for chance.
- Adding or removing a plan doesn't change another plan's figures or sample.
- In a saved sample, an invoice number that a spreadsheet would run as a formula gets a leading `'`.
