# Audit Sample Rehearsal

Auditors check only some of a ledger's invoices, so they can accept a ledger that's badly overstated.
`rehearse` is a command that shows how often that would happen under each of your sampling plans. It
plants errors in your own ledger thousands of times, recommends a plan, and draws the real sample.
Once you've audited that sample, it accepts or rejects the ledger.

## How it works
A **plan** has an interval and an amount that it accepts. It starts at a random cent of the ledger's
first interval, and selects the invoice that holds that cent of the running total, and each one an
interval later. An error in a selected invoice that's smaller than the interval is **projected** over
the whole interval, and one in a larger invoice counts as it is. The plan accepts the ledger if these
add up to its amount or less.

Each **trial** overstates the ledger with new errors, and tries every plan on it. Only overstatements
are planted. A plan can be wrong in two ways:
- A **miss** is accepting a ledger that's overstated by the **tolerable** amount, which you choose.
- A **false alarm** is rejecting one that's overstated by only a smaller, **harmless** amount.

The errors are planted in six **patterns**:

| Pattern | Where the errors are |
|-|-|
| `few-large` | Some of the largest invoices are wholly false. |
| `scattered` | Invoices of any size are wholly false. |
| `cut-off` | Some of the last invoices are wholly false. |
| `padded` | Invoices of any size are false by a quarter or more. |
| `under-radar` | Some of the smallest invoices are wholly false. |
| `many-small` | About half of all invoices are slightly false. |

The recommended plan checks the fewest invoices of those that meet your limits under all six patterns.
Since trials only estimate a rate, its misses have to be two standard errors below the limit. A plan
that's within the limit by less than that is "too close to call".

## From the ledger to the verdict
These commands use the files in demo/. Run them from the project's top folder.

1. **Rehearse the plans, and draw the sample.** For a real audit, leave out `--seed` here, so that
   nobody can foresee the sample. The report gives the seed that it used, which you'll need in step 3.

       stet build -o tmp/rehearse
       tmp/rehearse demo/ledger.csv demo/plans.csv --tolerable 75000 --max-false-alarms 20 \
         --seed 2027 --out tmp/sample.csv

   It won't replace a file, so remove tmp/sample.csv before you try this again. Without `--out`, the
   sample is printed, as in [demo/report.txt](demo/report.txt). The report includes these lines:

       Missed misstatements: a ledger overstated by 75,000.00 was accepted
       plan        few-large  scattered  cut-off  padded  under-radar  many-small
       quick           0.00%      9.62%    5.01%   0.00%       11.71%       0.00%
       zero-error      0.00%      1.77%    0.01%   0.00%        3.30%       0.00%
       lenient         0.00%      1.96%    0.05%   0.00%        6.78%       0.00%
       balanced        0.00%      0.51%    0.02%   0.00%        2.89%       0.00%
       thorough        0.00%      0.06%    0.00%   0.00%        0.58%       0.00%

       Recommended: balanced, with at worst 2.89% misses and 8.83% false alarms

2. **Audit the sample.** Add a column `audited` with each invoice's true amount, or 0 if nothing
   supports it. These are your findings. That's been done in [demo/findings.csv](demo/findings.csv):

       invoice,amount,line,selected,audited
       INV-1009,3219.28,10,by chance,3219.28
       INV-1019,8884.24,20,by chance,8484.24

3. **Judge it.** Repeat the run with the same files, options and seed, and `--findings` for `--out`.

       tmp/rehearse demo/ledger.csv demo/plans.csv --tolerable 75000 --max-false-alarms 20 \
         --seed 2027 --findings demo/findings.csv

   That prints [demo/verdict.txt](demo/verdict.txt), which ends with the verdict:

       Findings: 3 overstated, 1 understated, 90 right
       invoice     amount   audited    error  projected
       INV-1019   8884.24   8484.24   400.00     675.36
       INV-1076   5609.13   5690.13   -81.00       0.00
       INV-1089  50995.25  49745.25  1250.00    1250.00
       INV-1104   1629.67   1466.70   162.97    1500.03

       Overstated by 1,812.97, which projects to 3,425.39
       Understated by 81.00, which isn't offset
       Accepted: 3,425.39 is within the 15,000.00 that balanced accepts

   An invoice's error is its amount less its audited amount. An overstatement is projected just as in
   the rehearsal. An understatement is listed, but projects to 0 and offsets nothing.

## What to watch for
- **Check the report's count and total against your books.** A slip that's valid CSV can go unnoticed.
  For example, `A,1,500.00` under three headings is an invoice of 1.00.
- **Remove rows of totals yourself.** Only some names are refused, so a row named `Sum` or
  `Total: March` counts as an invoice.
- **Test credits and zero amounts separately.** They're reported, and left out of the sample.
- **Keep the files and options as they were at the draw.** Findings are matched by lines and amounts
  alone, so a later edit can go unnoticed.
- **The miss rate for `under-radar` can be too low** if the small invoices can't hold the misstatement,
  because large ones are then used. It counts up from the smallest invoice until they hold the
  misstatement, and leaves out every invoice that's more than twice the last one counted.
- **`many-small` isn't slight** if the misstatement is much of the ledger, or if one invoice dwarfs the
  rest. Where an invoice can be false by more than a quarter, at the tolerable amount and before
  rounding to a cent, the report says `not slight here`. The figures are then those of larger errors.

## Files and options
The files are CSV in UTF-8, with amounts written like `1234.50`, `1234` or `1234.5000`.
- **The ledger** has the columns `invoice` and `amount`.
- **The plans** have `plan`, `interval` and `accept_up_to`.
- **The findings** have `line`, `amount` and `audited`, in one row for each sampled invoice, in any
  order. A row is matched by `line`, the invoice's line in the ledger, and its `amount` has to be the
  ledger's. Neither amount can be blank or negative. Any `invoice` column is ignored, since a
  spreadsheet may shorten a number such as `007`.
- **A saved sample** starts with a byte-order mark if it isn't all ASCII, which tells Excel that it's
  UTF-8. It serves for findings either way.

| Option | Meaning | Default |
|-|-|-|
| `--tolerable AMOUNT` | Accepting a ledger that's overstated by this much is a miss. | required |
| `--harmless AMOUNT` | Rejecting one that's overstated by this much is a false alarm. | a tenth of that |
| `--max-miss PERCENT` | This is the limit on a plan's miss rate. | 5 |
| `--max-false-alarms PERCENT` | Pass over a plan that has more false alarms. | 100 |
| `--trials N` | Try this many ledgers for each pattern and amount. | 10000 |
| `--seed N` | Repeat an earlier run. | fresh |
| `--out FILE` | Save the sample in a new CSV file, instead of printing it. | |
| `--findings FILE` | Judge the audited sample. It needs `--seed`, and can't go with `--out`. | |
| `--trivial AMOUNT` | Pass over differences of this much or less. It needs `--findings`, and can be 0 but not negative. | |

The exit code is 0 if a sample was drawn, 1 if no plan qualified, 2 for wrong input, and 3 if the
report or the sample couldn't be written. With `--findings`, it's 0 if the ledger is accepted, and 4
if it's rejected.

### Trivial differences
With `--trivial`, a difference of that much or less, either way, is counted apart, whatever it projects
to. It's left out of the table of findings and the totals below it. A larger one counts in full.

**The option never changes the verdict,** because the rehearsal's miss rates count every overstatement.
If the trivial ones are what takes the projection over the plan's limit, the ledger is still rejected.
Only then does the report add a line that says what they project to.

### What's refused
These are refused because they could be misread. [NOTES.md](NOTES.md) has the finer rules.
- **An amount** can't have an exponent, like `1.23457E+11`, or exactly three digits after its point,
  like `1.500`. That holds in the files and in the options.
- **A ledger can't have a row of totals.** That's a row whose number, without one final colon, has
  `total`, `totals`, `subtotal` or `sub-total` as its first or last word, in any case.
- **No file can have ditto marks (`"`),** since CSV takes two of them as the quotes around one cell,
  which hides the rows between. So no cell, even in the headings or an ignored column, can run over
  several lines and, before it's trimmed, have a comma at one end and a comma or a line break at the other.

## Speed
The program runs 128 trials side by side in SIMD lanes, on every core. On four cores with AVX-512,
eight plans and 10,000 trials take about 0.3 seconds for 100,000 invoices, and 1.2 seconds and 32 MB
for a million. Judging a sample of 100,000 invoices takes about as long as printing it.

It's a few times slower without AVX-512, if the plans select much of the ledger, if the amounts run to
many millions, or if `under-radar` has to make nearly every invoice false. Such plans also take more
memory, as do long invoice numbers in no order. A ledger that comes through a pipe, or has a mistake,
is read into memory whole.

## What's proved, and what's only tested
The proofs are about runs that finish, and take Stet's own libraries as correct. They begin once the
files and options have been read, and end before the report or the sample is written as text.

**These are proved:**
- The sample has exactly the invoices that you'd pick by walking down the running total, and so every
  invoice that's at least as large as the interval. No invoice number is in it twice.
- It's drawn at most once, and only with the recommended plan, from the ledger that was rehearsed. The
  seed is the one that you gave, or else 64 of the system's random bits.
- Each trial's ledger is overstated by exactly the tolerable or the harmless amount, and no invoice by
  more than its own amount. The total is checked as the program runs, too.
- Each trial selects just what the real draw would from the same start, and projects its errors as
  described above.
- The misses, false alarms, workload and number of errors are what you'd get by running each trial by
  itself, one invoice at a time. No shortcut for speed changes them.
- A pattern lets each of its invoices be as wrong as the report describes, up to the whole
  misstatement, though an error can be smaller to make the total exact. `under-radar` never uses an
  invoice if those under half its size could hold the misstatement. To within a cent's rounding,
  `many-small` is called slight just when no error at the tolerable amount can be over a quarter.
- A recommended plan met your limits under every pattern in those trials, with the margin for misses.
  If any plan qualifies, one is recommended, and none that qualifies checks fewer invoices on average.
- Once a sample is drawn, findings get a verdict just when each sampled invoice has exactly one, with
  the ledger's amount, and no other invoice has any.
- The verdict is the one that a rehearsal gives a ledger with those overstatements, from the same plan
  and start. Neither an understatement nor `--trivial` changes it. A ledger is never accepted if the
  overstatements that you found add up to more than the plan accepts.
- Each sampled invoice is counted once, as overstated, understated, trivial or right. A difference has
  a row and counts in full in the three totals unless it's trivial, and then it does neither.
- Once the report is written, the exit code is 4 just when the ledger was rejected.
- No file is replaced, and judging writes none. A run prints no part of the report if it's refused for
  its files, or because `--tolerable` or `--harmless` is too large.

**These are checked on every run,** which stops if one is false. The proofs rely on them, and it's only
tested that they always pass:
- Each pattern's invoices can hold the whole misstatement, and are taken from the largest down.
- No two invoices in a sample that's judged are on the same line of the ledger.

**The rest is only tested:**
- Tests cover reading the files and options, and what's refused and why. That includes rows of totals,
  ditto marks, the spelling of amounts, and invoice numbers that only look alike.
- They cover the text of the report, down to the words `Accepted` and `Rejected`, and the saved sample
  with its `'` marks and byte-order mark.
- They check which invoices each pattern picks, and how ties between plans are broken.
- They check that starts are evenly spread and depend on all of the seed, that fresh seeds differ on a
  simulated machine, and that a seed repeats its run on one core or on all.
- It isn't proved that the trials' rates are close to the true ones. Tests compare them with rates that
  can be worked out on paper.

## Working on the code
`stet prove --thorough` checks the proofs, and `stet test --thorough --scripts` runs the tests.

Start with src/main.stet, which loads the files, rehearses, draws and judges. src/planting.stet,
src/misstated.stet and src/figures.stet say what the rehearsal is proved to work out, and the lemmas
are mostly in src/proofs/.

A module's tests are beside it, and those of whole runs are in src/main.tests and src/runs/. They use
the slow models in src/plain.tests and the inputs in src/inputs.tests. The scripts in test/ run the
built program on the demo and on a million invoices.
