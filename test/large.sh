#!/bin/sh
# Rehearses a ledger of a million invoices, and repeats the real sample's walk and its verdict in awk.
set -eu

awk 'BEGIN {
  print "invoice,amount"
  state = 1
  for (i = 1; i <= 1000000; i++) {
    state = (state * 48271) % 2147483647
    dollars = i % 100000 == 0 ? 400000 * (i / 100000) : 1 + state % 2000
    printf "N%d,%d.%02d\n", i, dollars, state % 97
  }
}' > ledger
printf 'plan,interval,accept_up_to\nquick,10000000,0\ncareful,2000000,0\n' > plans

"$PROGRAM" ledger plans --tolerable 10000000 --trials 2000 --seed 1 --out sample > report
grep -q '^Recommended: careful,' report

# The quick plan lands on one error on average, so it finds none with a chance of 1/e, or 36.8%.
# This allows four standard errors.
awk '$1 == "quick" { rate = $3 + 0; exit } END { exit !(32.5 < rate && rate < 41.1) }' report

first=$(sed -n 's/^Sample: .*, at \([0-9,.]*\) in the running total.*/\1/p' report | tr -d ,.)
awk -F, -v landing="$first" 'NR > 1 {
  sub(/\./, "", $2)
  total += $2
  if (total >= landing + 0) print $1
  while (total >= landing + 0) landing += 200000000
}' ledger > expected
tail -n +2 sample | cut -d, -f1 | diff expected -
test "$(grep -c ',always$' sample)" = 6

# One row of totals is found among them, far from the first piece that's read.
awk 'NR == 700000 { print "Total for March,1400.00" } { print }' ledger > totaled
code=0
"$PROGRAM" totaled plans --tolerable 10000000 --out unsaved > report 2> error || code=$?
test "$code" = 2
grep -qF 'totaled: line 700000: "Total for March" looks like a row of totals' error
test ! -s report
test ! -e unsaved

# So are two ditto marks, with many pieces between them.
awk '{ print $0 "," (NR == 700000 || NR == 750000 ? "\"" : "customer") }' ledger > dittoed
code=0
"$PROGRAM" dittoed plans --tolerable 10000000 --out unsaved > report 2> error || code=$?
test "$code" = 2
grep -q 'dittoed: line 700000: .* ditto marks' error
test ! -s report
test ! -e unsaved

# A sample of over 100,000 invoices is judged. A third are right, a third overstated and the rest
# understated, and the findings are in another order than the ledger's.
printf 'plan,interval,accept_up_to\ndense,9000,100000\n' > plans
dense_run() { "$PROGRAM" ledger plans --tolerable 1000000 --trials 100 --seed 1 "$@"; }
dense_run --out dense > report
test "$(wc -l < dense)" -gt 100000
echo 'amount,line,audited' > findings
awk -F, 'NR > 1 {
  audited = NR % 3 == 0 ? $2 : NR % 3 == 1 ? int($2 / 2) : int($2) + 1
  print $2 "," $3 "," audited
}' dense | sort >> findings

# Its first argument is the trivial amount in cents, and the rest are options.
check_verdict() {
  trivial=$1
  shift
  code=0
  dense_run --findings findings "$@" > verdict || code=$?
  test "$code" = 4
  awk -F, -v trivial="$trivial" 'function cents(amount) { return int(amount * 100 + 0.5) }
  NR > 1 {
    amount = cents($1)
    error = amount - cents($3)
    if (error == 0) right++
    if (error != 0 && -trivial <= error && error <= trivial) slight++
    if (error < -trivial) { under++; understated -= error }
    if (error > trivial) {
      over++
      overstated += error
      projected += amount >= 900000 ? error : int((error * 900000 + amount - 1) / amount)
    }
    if (error < -trivial || error > trivial) print $2 - 1 > "listed"
  }
  END {
    printf "Findings: %d overstated %d understated ", over, under
    if (trivial > 0) printf "%d trivial (%.2f or less) ", slight, trivial / 100
    printf "%d right\n", right
    printf "Overstated by %.2f which projects to %.2f\n", overstated / 100, projected / 100
    printf "Understated by %.2f which isn\047t offset\n", understated / 100
    printf "Rejected: %.2f is above the 100000.00 that dense accepts\n", projected / 100
  }' findings > expected
  { grep '^Findings:' verdict; tail -n 3 verdict; } | tr -d , | diff expected -

  sort -n listed | sed 's/^/N/' > expected
  awk '/^N[0-9]/ { print $1 }' verdict | diff expected -
}

check_verdict 0
check_verdict 75 --trivial 0.75
