# Reviews

## 2027-01-07, at 837c53d
One bug was found.

### Bug: `under-radar` plants its errors in the largest invoices, so a weak plan is recommended
The ledger has 1,900 fees of 100.00, and 200 invoices at one price of 25,000.00.

    awk 'BEGIN { print "invoice,amount"
      for (i = 1; i <= 1900; i++) print "F" i ",100"
      for (i = 1; i <= 200; i++) print "T" i ",25000" }' > tmp/ledger.csv
    printf 'plan,interval,accept_up_to\nmid,25000,50000\nsafe,10000,20000\n' > tmp/plans.csv
    tmp/main tmp/ledger.csv tmp/plans.csv --tolerable 100000 --seed 1

**The right answer** is that `mid` misses too often, and `safe` is recommended. The report describes
`under-radar` as "some of the smallest invoices are wholly false", and the fees hold nearly twice the
misstatement. With 1,000 of them false, `mid` lands on 7 or 8 fees and accepts if at most two are
false. That happens 14.1% of the time, against a limit of 5%. I also drew and judged 400 such ledgers
with the program, and it accepted 66.

**The program** gives `under-radar` 40.7 errors and 0.06% misses, the same as `scattered`. So about 96%
of that misstatement is in the ledger's largest invoices, which `mid` always selects. With no warning,
it exits with 0 and says:

    Recommended: mid, with at worst 0.06% misses and 0.59% false alarms

Take one cent off `T1`, and it reports 13.83% and recommends `safe`. NOTES.md does say that invoices of
equal amounts go in together. I count it as a bug all the same, since the report names a pattern that
wasn't rehearsed, and the recommendation rests on it (rule 4).

### For the owner to decide
These follow from README.md or NOTES.md, but could hurt a user.
1. **Should `under-radar` ever use an invoice that's always selected?** Even with no ties, one such
   invoice lowers the rate. Replace the 200 above with 20 of 101,000, 102,000 and so on, and `mid` shows
   9.63% where false fees give 14.1%.
2. **Should a trivial difference be able to reject a ledger?** This is the open question in NOTES.md,
   where the program departs from its ticket. It matters most under a plan that accepts 0, which the
   demo recommends if `--max-false-alarms` is left out. There, one invoice that's a cent too high, with
   `--trivial 10`, gives "0 overstated" and then "Rejected: 0.76 is above the 0.00".
3. **Should findings be tied to the run that drew them?** Any files that give the same lines and amounts
   get a verdict. Demo findings that project to 18,276.28 are rejected, but are accepted once
   `balanced` is edited to accept 20,000. Adding an invoice to the ledger's end after the draw went
   unnoticed too, and so did changing a sampled invoice's number.
4. **Should a file with no final line break get a warning?** Cut the last 6 bytes off
   demo/findings.csv, and an audited 6136.02 is read as 61, which rejects the ledger. A ledger's last
   amount can be cut short in the same way.
5. **Should more rows of totals be caught, or warned of?** With invoices of 400, 200, 300 and 500, the
   plan `loose,500,0` and `--tolerable 600 --seed 1`, a row `Sum,1400` or `Total: March,1400` turns
   10.92% misses into a recommendation at 3.97%. `Subtotals` and `Total.` count as invoices too.

### What else was tried, with no fault found
- 13,700 drawn ledgers of up to 120,000 invoices, from single cents to the largest total, with many
  ties, and intervals and misstatements at their limits. None panicked or hung. Each sample and
  verdict, with `--trivial` and without, matched a separate model.
- 4,600 CSV files with quoted line breaks, rows inside cells, blank rows and mixed line endings, half
  of them damaged. Each was read the same from a file and from a pipe, and the sound ones gave the
  right numbers, amounts and lines.
- Odd amounts and options, a ledger given twice, a sample used as a ledger, links, a full output, six
  runs saving to one name, a ledger that's replaced while it's read, and one core against four.
- A million invoices, with equal amounts, one huge invoice, 200 plans, or plans that select much or
  all of the ledger. The slowest run took 17 seconds, and the largest 240 MB.
- The 24 given cases, which all pass.
