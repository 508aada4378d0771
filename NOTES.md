# Notes

## Rules that must always hold
1. The invoices that are selected, in a rehearsal or for real, are exactly those that I'd pick by
   walking down the running total by hand. So an invoice that's at least as large as the sampling
   interval is always selected.
2. No invoice is listed twice in my sample.
3. A plan is recommended only if it meets my miss-rate limit under every error pattern tested.
4. A rehearsed ledger is misstated by exactly the amount that the report says, and no invoice is
   overstated by more than its own amount.
5. `under-radar` never makes an invoice false that's more than twice the size of the largest that it
   needs, at the tolerable amount or the harmless one.
6. The same files, options and seed give me the same report and sample, on any machine.
7. Unless I give a seed, whoever keeps the ledger can't foresee my sample: the seed is 64 fresh
   random bits.
8. A sample that I've already drawn is never overwritten, and judging writes no file.
9. A saved invoice number is the printed one, except that a `'` is added before an `=`, `@`, `+` or `-`,
   or its full-width form, where a spreadsheet could start a cell. That's at the front of the number or
   after a comma or semicolon in it, even if `"` or `'` come between. So `=1` is saved as `'=1`,
   `1001;-R` as `1001;'-R`, and `a;'=b` as `a;''=b`. There are two exceptions:
   - A number that starts with `'` gets no second one in front. So `'=1` and `=1` are saved alike, and
     only their lines tell them apart.
   - A `+` or `-` gets none if the rest is written like a number, as in `-5`, and nor does a phone
     number's `+`.
10. A row that's named as a total, an amount with an exponent or with exactly three digits after its
    point, and ditto marks are always refused, as README.md describes them. That holds whether the
    file is small, large or comes through a pipe.
11. A run that's refused prints nothing on standard output.
12. There's no verdict unless every invoice in the drawn sample has exactly one finding, and no other
    invoice has any.
13. My findings get the verdict that the rehearsal would give a ledger with those overstatements,
    from the same plan and start. No understatement can change it.
14. `--trivial` changes neither the verdict nor anything down to the line that starts `Sample:`. A
    difference that's larger than the trivial amount is always listed, and counted in full.
15. Each sampled invoice is in exactly one of the counts: overstated, understated, trivial or right.

## Other rules

### Reading the files
- Headings match in any case. Blank rows are ignored, even above the headings, and so are other
  columns, even if they share a heading. Every other row needs a cell for each heading.
- A cell is read as it looks. It's trimmed, invisible characters are dropped, any kind of space or
  line break is a plain space, an accent is joined to its letter, and a control character becomes `�`.
  The report and the sample give names and numbers in that form.
- For line numbers and for ditto marks, a line ends with LF or CR LF, and not with a CR alone.
- An invoice with no number, or with the number of an earlier one, stops the run. A credit may repeat
  its invoice's number. Case matters, so `A-1` and `a-1` are two invoices. Plans need different
  names too.
- A row of totals is known by its number alone, as that looks, and stops the run whatever its amount.
  An invoice that equals the sum of those above is still an invoice, and a plan may have any name.
- An amount in a file, and the total of the invoices, of the credits or of the audited amounts, can be
  up to 10,000,000,000,000,000.00.
- If a file has several mistakes, the first is reported.

### Rehearsing
- `--tolerable` can't exceed the ledger's total, and `--harmless` has to be below it. `--trivial` can
  be above either.
- An invoice's error is never more than the misstatement. Errors are planted from the largest invoice
  down. An error is only smaller than its pattern describes if that's all that's left to plant, or if
  it's needed to make the total exact.
- The patterns that use the largest, smallest or last invoices choose among as many of those as hold
  twice the misstatement. Among the largest or smallest, invoices of equal amounts go in together.
  `under-radar` stops short of that where rule 5 calls for it, so its trials may all be alike.
- Each projected error is rounded up to a cent, and each printed rate up to 0.01%.
- The limit on false alarms has no margin for chance. Of plans with equal workloads, the one with the
  lower worst false-alarm rate is recommended, and then the earlier one.
- Adding or removing a plan doesn't change another plan's figures or sample.

### Judging
- A finding's `line` is written in digits alone, so `07` is line 7, and `7.0`, `+7` and `-7` are
  refused. So is a number that's too large for any file to have such a line (2^63 or more).
- Findings are refused in three rounds. First come mistakes in the file itself, even if no plan
  qualifies: a bad or repeated `line`, a bad `amount` or `audited`, or too large an audited total. Then
  comes the first row that isn't in the sample, or whose `amount` isn't the ledger's. Last comes the
  first sampled invoice that has no row.
- A sample of no invoices is judged by a file with only its headings, and is accepted.
