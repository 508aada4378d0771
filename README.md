# Audit Sample Rehearsal

`rehearse` shows how often each invoice sampling plan would wrongly accept a misstated ledger. It
plants errors in your own ledger thousands of times, reports each plan's misses, false alarms and
workload, and then draws the real sample with the plan that it recommends. Once you've audited that
sample, it projects your findings and accepts or rejects the ledger.

    stet build -o tmp/rehearse
    tmp/rehearse demo/ledger.csv demo/plans.csv --tolerable 75000 --max-false-alarms 20 --seed 2027

That prints [demo/report.txt](demo/report.txt), which includes:

    Missed misstatements: a ledger overstated by 75,000.00 was accepted
    plan        few-large  scattered  cut-off  padded  under-radar  many-small
    quick           0.00%      9.62%    5.01%   0.00%       11.71%       0.00%
    zero-error      0.00%      1.77%    0.01%   0.00%        3.30%       0.00%
    lenient         0.00%      1.96%    0.05%   0.00%        6.78%       0.00%
    balanced        0.00%      0.51%    0.02%   0.00%        2.89%       0.00%
    thorough        0.00%      0.06%    0.00%   0.00%        0.58%       0.00%

    Recommended: balanced, with at worst 2.89% misses and 8.83% false alarms

## From the draw to the verdict
1. **Draw the sample,** and save it. For a real audit, leave out `--seed` here, so that nobody can
   foresee the sample. The report gives the seed that it used, which you'll need in step 3.

       tmp/rehearse demo/ledger.csv demo/plans.csv --tolerable 75000 --max-false-alarms 20 \
         --seed 2027 --out tmp/sample.csv

   If the saved sample has any character outside ASCII, it starts with a byte-order mark, which tells
   Excel that it's UTF-8. It serves for findings either way.

2. **Audit it.** Add a column `audited` with each invoice's true amount, or 0 if nothing supports it.
   That's been done in [demo/findings.csv](demo/findings.csv):

       invoice,amount,line,selected,audited
       INV-1009,3219.28,10,by chance,3219.28
       INV-1019,8884.24,20,by chance,8484.24

3. **Judge it.** Repeat the run with the same files, options and seed, and `--findings` for `--out`.

       tmp/rehearse demo/ledger.csv demo/plans.csv --tolerable 75000 --max-false-alarms 20 \
         --seed 2027 --findings demo/findings.csv

That prints [demo/verdict.txt](demo/verdict.txt), which has this in place of the sample's table:

    Findings: 3 overstated, 1 understated, 90 right
    invoice     amount   audited    error  projected
    INV-1019   8884.24   8484.24   400.00     675.36
    INV-1076   5609.13   5690.13   -81.00       0.00
    INV-1089  50995.25  49745.25  1250.00    1250.00
    INV-1104   1629.67   1466.70   162.97    1500.03

    Overstated by 1,812.97, which projects to 3,425.39
    Understated by 81.00, which isn't offset
    Accepted: 3,425.39 is within the 15,000.00 that balanced accepts

An invoice's error is its amount less its audited amount. An overstatement is projected just as in the
rehearsal. An understatement is listed, but projects to 0 and offsets nothing.

### Trivial differences
To pass over differences that are clearly trivial, add `--trivial AMOUNT` in step 3. It changes
nothing down to the line that starts `Sample:`. With `--trivial 200`, the demo's report ends:

    Findings: 2 overstated, 0 understated, 2 trivial (200.00 or less), 90 right
    invoice     amount   audited    error  projected
    INV-1019   8884.24   8484.24   400.00     675.36
    INV-1089  50995.25  49745.25  1250.00    1250.00

    Overstated by 1,650.00, which projects to 1,925.36
    Understated by 0.00, which isn't offset
    Accepted: 1,925.36 is within the 15,000.00 that balanced accepts

A difference is trivial if an invoice's audited amount is above or below its amount by that much or
less, whatever it projects to. It's counted apart, and left out of the table and the figures below it.
A larger one counts in full.

**The option never changes the verdict.** The rehearsal's miss rates count every overstatement,
however small. So if the trivial ones are what takes the projection over the plan's limit, the ledger
is still rejected. Only then do they appear below the table:

    Overstated by 230.00, which projects to 233.34
    Understated by 300.00, which isn't offset
    Trivial overstatements project to 16.67 more, which counts because it decides the verdict
    Rejected: 250.01 is above the 250.00 that balanced accepts

## Input
The files are CSV in UTF-8, with amounts written like `1234.50`, `1234` or `1234.5000`. An amount
that could be misread is refused, there and in `--tolerable`, `--harmless` and `--trivial`. That's
one with an exponent, like `1.23457E+11`, or with exactly three digits after its point, like `1.500`.
- **The ledger** has the columns `invoice` and `amount`. Credits and zero amounts are reported and
  left out, to be tested separately. A ledger with a row of totals is refused. That's a row whose
  number, without one final colon, has `total`, `totals`, `subtotal` or `sub-total` as its first or
  last word, in any case. Totals under another name, such as `Sum` or `Total: March`, still count as
  an invoice, so remove them yourself.
- **The plans** have `plan`, `interval` and `accept_up_to`. A plan starts at a random cent of the
  first interval, and selects the invoice that holds that cent and each one an interval later. An
  error in an invoice that's smaller than the interval is projected over the whole interval, and one
  in any other counts as it is. The plan accepts the ledger if these add up to `accept_up_to` or less.
- **The findings** have `line`, `amount` and `audited`, in one row for each sampled invoice, in any
  order. A row is matched by `line`, the invoice's line in the ledger, and its `amount` has to be the
  ledger's. Any `invoice` column is ignored, since spreadsheets change numbers such as `007`. Neither
  amount can be blank or negative. If the findings are refused, no report is printed.

Don't type ditto marks (`"`). CSV takes two of them as the quotes around one cell, which hides the rows
between. So a file is refused if a cell in any column runs over several lines and, before it's trimmed,
has a comma at one end and a comma or a line break at the other. **Other slips that are valid CSV go
unnoticed.** For example, `A,1,500.00` under three headings is an invoice of 1.00, so check the report's
count and total against your books.

| Option | Meaning | Default |
|-|-|-|
| `--tolerable AMOUNT` | Accepting a ledger that's overstated by this much is a miss | required |
| `--harmless AMOUNT` | Rejecting one that's overstated by this much is a false alarm | a tenth of that |
| `--max-miss PERCENT` | The miss-rate limit | 5 |
| `--max-false-alarms PERCENT` | Pass over a plan that has more false alarms | 100 |
| `--trials N` | How many ledgers to try for each pattern and amount | 10000 |
| `--seed N` | Repeat an earlier run | fresh |
| `--out FILE` | Save the sample in a new CSV file, instead of printing it | |
| `--findings FILE` | Judge the audited sample. It needs `--seed`, and can't go with `--out` | |
| `--trivial AMOUNT` | Pass over differences of this much or less. It needs `--findings`, and can be 0 but not negative | |

The recommended plan checks the fewest invoices of those that meet the limits under all six patterns.
Since trials only estimate a rate, its misses have to be two standard errors below the limit. A plan
that's within the limit by less than that is "too close to call". Only overstatements are planted.

`under-radar` counts up from the smallest invoice until they hold the misstatement, and leaves out
every invoice that's more than twice the last one counted. **If the small invoices can't hold the
misstatement, large ones are used, and its miss rate can be too low.**

`many-small` spreads the misstatement over all the invoices, which isn't slight if it's much of the
ledger, or if one invoice dwarfs the rest. Where an invoice can be false by more than a quarter, at the
tolerable amount and before rounding to a cent, the report says `not slight here`. The figures are then
those of the larger errors.

The exit code is 0 if a sample was drawn, 1 if no plan qualified, 2 for wrong input, and 3 if the
report or the sample couldn't be written. With `--findings`, it's 0 if the ledger is accepted, and 4
if it's rejected.

## Speed
128 trials run side by side in SIMD lanes, each with its own start and errors, on every core. On four
cores with AVX-512, eight plans and 10,000 trials take about 0.3 seconds for 100,000 invoices, and
1.2 seconds and 32 MB for a million. test/year.sh makes such a ledger. Judging a sample of 100,000
invoices takes about as long as printing it.

Most errors are decided by 16 bits of a random number, and the doubtful ones are then worked out in
full, so the figures are exactly those of planting one invoice at a time (src/stretches.stet).

It's a few times slower without AVX-512, if the plans select much of the ledger, if the amounts run to
many millions, or if `under-radar` has to make nearly every invoice false. Such plans also take more
memory, as do long invoice numbers in no order. A ledger that comes through a pipe, or has a mistake,
is read into memory whole.

## What's proved, and what's tested
The proofs are about runs that finish, and take Stet's own libraries as correct. They begin once the
files and options have been read, and end before the report or the sample is written as text. Reading
and writing are only tested, down to the words `Accepted` and `Rejected`.

**Proved of the sample**
- It has exactly the invoices that you'd pick by walking down the running total, and so every invoice
  that's at least as large as the interval (src/sample.stet).
- No invoice number is in it twice, and each row starts with its own invoice's number. A ledger with
  two invoices of the same number is never used.
- It's drawn at most once in a run, with the recommended plan, from the ledger that was rehearsed.
  None is drawn unless a plan was recommended.
- The seed is the one that you gave, or else 64 of the system's random bits. That the sample's start
  depends on all of the seed, and is evenly spread, is only tested.
- A row that's recognized as totals never counts as an invoice or a credit. Recognizing it is only
  tested.

**Proved of the rehearsal**
- Each trial selects just what the real draw would from the same start (src/samples.stet).
- Each trial's ledger is overstated by exactly the tolerable or the harmless amount, and no invoice by
  more than its own amount (src/misstated.stet).
- A pattern lets each of its invoices be as wrong as the report describes: wholly, or by a quarter or
  more if it's padded, up to the whole misstatement. An error can be smaller, to make the total exact.
- `under-radar` never uses an invoice if those under half its size could hold the misstatement.
- If `many-small` is described as slight, no error at the tolerable amount is over a quarter of its
  invoice, rounded up to a cent. If it's described as not slight, it lets some invoice be false by more
  than a quarter. Which is said when only that rounding decides is tested (src/report.tests).
- An error in a selected invoice is projected as described above, and never as less than itself.
- The misses, false alarms, workload and number of errors are what you'd get by running each trial by
  itself, one invoice at a time. No shortcut for speed changes them (`run` in src/rehearsal.stet).
- A recommended plan met your limits under every pattern in those trials, with the margin for misses
  that's described above. If any plan qualifies, one is recommended, and none that qualifies checks
  fewer invoices on average.

Beyond that, it isn't proved that a pattern picks the invoices that it describes, or that the trials'
rates are close to the true ones.

**Proved of the verdict**
- Once a sample is drawn, your findings get a verdict if, and only if, each sampled invoice has exactly
  one, with the ledger's amount, and no other invoice has any (src/findings.stet). This goes by lines
  and amounts alone, so keep the files and options as they were: an edit since the draw can go
  unnoticed.
- The verdict is the one that a rehearsal gives a ledger with those overstatements, from the
  recommended plan and the same start. No understatement changes it, and nor does `--trivial`
  (src/judgment.stet).
- A ledger is never accepted if the overstatements that you found, trivial or not, add up to more than
  the plan accepts.
- A difference that's larger than the trivial amount has a row in the table, and counts in full in the
  overstated, understated and projected totals. A trivial one has no row, and adds nothing to those
  three totals.
- Each sampled invoice is in exactly one of the four counts.
- Once the report is written, the exit code is 4 if the ledger was rejected, and not otherwise.

**Proved of the command**
- It writes a file only by a save that refuses a name that's in use. With `--findings`, it writes none.
- A run that's refused for its files, or because `--tolerable` or `--harmless` is too large, prints no
  part of the report. For any other wrong option, that's only tested.

**Checked as the program runs,** which stops if one is false. The proofs above rely on the first two.
- Each pattern's invoices can hold the whole misstatement, and are taken from the largest down. That
  this check always passes is only tested.
- No two invoices in a sample that's judged are on the same line of the ledger.
- In every trial, at both amounts, what's left to plant fits in the invoices that are left. So the
  total is exact, or would have been if the trial hadn't stopped early.

**Only tested**
- Reading the files and the options, and that a ledger is refused just when it has a mistake. The
  quick ledger reader is compared with a plain one.
- Which mistake in the findings is reported, and how. How a verdict's counts, table and totals are
  written, and when the line on trivial overstatements appears. test/large.sh repeats a verdict on
  100,000 invoices in awk, with `--trivial` and without.
- That `--trivial` changes nothing down to the line that starts `Sample:`.
- That numbers which differ only in invisible characters, kinds of space or how an accent was typed
  are read as the same number (src/sheet.tests).
- That ditto marks are refused in any column of any file (src/sheet.tests), and in a ledger that's
  large or comes through a pipe.
- Which numbers name a row of totals (src/sheet.tests), and which spellings of an amount are refused
  (src/money.stet).
- Which invoices each pattern picks. The patterns are compared with plain versions (src/plain.tests).
- That starts and seeds are evenly spread or differ as they should, and that the rates are those
  that can be worked out on paper.
- That 200 runs with no `--seed` print 200 different seeds, with each bit set in some and clear in
  others. The test's machine is simulated, and so are its random numbers.
- That a saved number is the printed one, but for the `'` marks that NOTES.md describes, and
  when the file has a byte-order mark (src/report.tests).
- How ties between plans are broken, printing the report, and saving the sample. test/large.sh
  repeats a sample's walk in awk.
- Repeating a run from its seed, on one core and on all. test/year.sh checks that the figures for a
  million invoices stay the same.

The tests also compare the lanes with plain versions that run one trial at a time. The lemmas are
mostly in src/proofs/. src/planting.stet, src/misstated.stet and src/figures.stet say what the
rehearsal is proved to work out, and are the place to start reading.
