# Reviews
Each review is left as it was written. The owner has since settled all their bugs and questions, and
README.md and NOTES.md say what holds today.

## 2027-01-07, second review, at 97cca52
Two small bugs were found. Neither changed a recommendation or a verdict. The first review's bug,
below, is still open, and is worse than these.

### Bug: `many-small` makes invoices wholly false if one invoice dwarfs the rest
The ledger has one contract of 10,000,000.00, and 200 invoices that add up to 100,100.00.

    awk 'BEGIN { print "invoice,amount"; print "BIG,10000000"
      for (i = 1; i <= 200; i++) print "S" i "," 400 + i }' > tmp/ledger.csv
    printf 'plan,interval,accept_up_to\np,60000,60000\nprobe,400000,390000\n' > tmp/plans.csv
    tmp/main tmp/ledger.csv tmp/plans.csv --tolerable 100000 --seed 1

**The right answer** for `p` under `many-small` is 0.00% misses. The report describes that pattern as
"about half of all invoices are slightly false", and the misstatement is only 1% of the ledger. `p`
always selects `BIG`, so it can only miss if the small invoices are false by 40% or more on average.

**The program** gives 16.68%. `probe` rejects only if it finds an invoice that's over 97.5% false, and
its rate under `many-small` (87.23%) is that under `scattered` (87.20%). So the small invoices are
wholly false, or nearly. All six patterns give about the same miss rate here, and many small errors are
never rehearsed, though the report says that they were. The wrong figure errs on the cautious side.

### Bug: a saved sample changes some invoice numbers that aren't formulas
    printf "invoice,amount\n'007,100\n1001;-R,200\n" > tmp/ledger.csv
    printf 'plan,interval,accept_up_to\nall,1,0\n' > tmp/plans.csv
    tmp/main tmp/ledger.csv tmp/plans.csv --tolerable 100 --seed 1 --out tmp/sample.csv

**The right answer** is `'007` and `1001;-R`, as the printed sample has them. NOTES.md says that a
formula gets a leading `'`, and that any other number "is saved as it is".

**The program** saves `''007` and `1001;'-R`, so a search of the ledger finds neither. `A,-B` becomes
`A,'-B` too. The first case fits any export that puts a `'` before its numbers to keep their zeros.
Judging still works, since it goes by lines. If the owner wants these marks, NOTES.md is what's wrong.

### For the owner to decide
1. **The first review's question 1 can decide the recommendation, with no equal amounts.** Take 300
   invoices of 301, 302 and so on up to 600, the plan `loose,67500,0` and `--tolerable 100000 --seed 1`.
   `under-radar` gives 6.35% misses, and no plan qualifies. Add one invoice of 100,000 at the end, and
   `loose` is recommended at 3.97%, though it misses false small invoices just as often as before.
   README.md warns of this, but the report doesn't.
2. **Should a ledger get a warning if its typing slips happen to be valid CSV?** Under the headings
   `invoice,amount,customer`, ditto marks in the rows `A2,200,"` and `A3,90000,"` make them one row.
   A3 is then in neither the total nor the sample. A row `A,1,500.00` with no customer is read as 1.00.
3. **Should the margin for chance grow with the number of plans?** I gave the demo's ledger 120 plans
   near the 5% limit, and took their true rates from a million trials. With 10,000 trials, 2 seeds in
   200 recommended a plan that's over 5.05%, at worst 5.20%. With 1,000 trials it was 8 in 200, at
   worst 5.90%. With 200 trials it was 8 of the 93 that recommended any, at worst 6.35%.
4. **Should a saved sample start with a byte-order mark?** It has none, and `stet doc
   csv.Writer.for_people` says that Excel then garbles a number such as `Nº 1`. I had no Excel to try.

### What else was tried, with no fault found
- The miss rates of 400 ledgers, against a separate simulation of the patterns' descriptions. They were
  skewed, sorted either way, periodic, nearly equal, or had one huge invoice. In 385, all six rates
  were within 1.5 points. The other 15 had many equal amounts or a huge invoice, and differed by up to
  5.4. None was clearly within 5% by the program and clearly over it by the simulation.
- 1,500 consecutive seeds. The rates vary as independent trials should, neighboring seeds are
  unrelated, and the sample's start is evenly spread.
- 13 runs under valgrind, which has no AVX-512, gave the same reports and samples. So did 400 runs of
  the program as it was before `--trivial`.
- Percentages and trial counts in odd spellings and at their limits, and a save to a missing folder,
  under a 250-letter name, or cut off by a limit on file size, which leaves no file behind.
- Exports with CR line endings, semicolons, Windows-1252, trailing or bracketed minus signs, trailing
  NULs, or a second row of headings. Each is refused.
- Ten million invoices (14 seconds, 1.1 GB), ten million trials, a million shuffled findings, a million
  blank rows, 16,384 columns, amounts in the billions, and `--tolerable` from 0.001% to all of a
  million invoices' total. The slowest run took 28 seconds.

## 2027-01-07, at 837c53d
One bug was found.

### Bug: `under-radar` plants its errors in the largest invoices, so a weak plan is recommended
The ledger has 1,900 fees of 100.00, and 200 invoices at one price of 25,000.00.

    awk 'BEGIN { print "invoice,amount"
      for (i = 1; i <= 1900; i++) print "F" i ",100"
      for (i = 1; i <= 200; i++) print "T" i ",25000" }' > tmp/ledger.csv
    printf 'plan,interval,accept_up_to\nmid,25000,50000\nsafe,10000,20000\n' > tmp/plans.csv
    tmp/main tmp/ledger.csv tmp/plans.csv --tolerable 100000 --seed 1

**The right answer** is that `mid` misses too often, and `safe` is recommended. The report describes
`under-radar` as "some of the smallest invoices are wholly false", and the fees hold nearly twice the
misstatement. With 1,000 of them false, `mid` lands on 7 or 8 fees and accepts if at most two are
false. That happens 14.1% of the time, against a limit of 5%. I also drew and judged 400 such ledgers
with the program, and it accepted 66.

**The program** gives `under-radar` 40.7 errors and 0.06% misses, the same as `scattered`. So about 96%
of that misstatement is in the ledger's largest invoices, which `mid` always selects. With no warning,
it exits with 0 and says:

    Recommended: mid, with at worst 0.06% misses and 0.59% false alarms

Take one cent off `T1`, and it reports 13.83% and recommends `safe`. NOTES.md does say that invoices of
equal amounts go in together. I count it as a bug all the same, since the report names a pattern that
wasn't rehearsed, and the recommendation rests on it (rule 4).

### For the owner to decide
These follow from README.md or NOTES.md, but could hurt a user.
1. **Should `under-radar` ever use an invoice that's always selected?** Even with no ties, one such
   invoice lowers the rate. Replace the 200 above with 20 of 101,000, 102,000 and so on, and `mid` shows
   9.63% where false fees give 14.1%.
2. **Should a trivial difference be able to reject a ledger?** This is the open question in NOTES.md,
   where the program departs from its ticket. It matters most under a plan that accepts 0, which the
   demo recommends if `--max-false-alarms` is left out. There, one invoice that's a cent too high, with
   `--trivial 10`, gives "0 overstated" and then "Rejected: 0.76 is above the 0.00".
3. **Should findings be tied to the run that drew them?** Any files that give the same lines and amounts
   get a verdict. Demo findings that project to 18,276.28 are rejected, but are accepted once
   `balanced` is edited to accept 20,000. Adding an invoice to the ledger's end after the draw went
   unnoticed too, and so did changing a sampled invoice's number.
4. **Should a file with no final line break get a warning?** Cut the last 6 bytes off
   demo/findings.csv, and an audited 6136.02 is read as 61, which rejects the ledger. A ledger's last
   amount can be cut short in the same way.
5. **Should more rows of totals be caught, or warned of?** With invoices of 400, 200, 300 and 500, the
   plan `loose,500,0` and `--tolerable 600 --seed 1`, a row `Sum,1400` or `Total: March,1400` turns
   10.92% misses into a recommendation at 3.97%. `Subtotals` and `Total.` count as invoices too.

### What else was tried, with no fault found
- 13,700 drawn ledgers of up to 120,000 invoices, from single cents to the largest total, with many
  ties, and intervals and misstatements at their limits. None panicked or hung. Each sample and
  verdict, with `--trivial` and without, matched a separate model.
- 4,600 CSV files with quoted line breaks, rows inside cells, blank rows and mixed line endings, half
  of them damaged. Each was read the same from a file and from a pipe, and the sound ones gave the
  right numbers, amounts and lines.
- Odd amounts and options, a ledger given twice, a sample used as a ledger, links, a full output, six
  runs saving to one name, a ledger that's replaced while it's read, and one core against four.
- A million invoices, with equal amounts, one huge invoice, 200 plans, or plans that select much or
  all of the ledger. The slowest run took 17 seconds, and the largest 240 MB.
- The 24 given cases, which all pass.
