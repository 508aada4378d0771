#!/bin/sh
# Rehearses a year's sales of a million rows, with eight plans and the default number of trials.
# Every figure has to stay the same, unless a pattern is meant to change.
set -eu

# Only whole numbers are used, so that any awk writes the same ledger.
awk 'function below(n) { state = (state * 48271) % 2147483647; return state % n }
BEGIN {
  print "invoice,date,customer,amount"
  state = 1
  for (i = 1; i <= 1000000; i++) {
    cents = 75 + below(75)
    for (k = 0; k < 5; k++) {
      cents *= 10 + below(30)
      cents *= 10 + below(30)
      cents = int(cents / (100 + below(150)))
    }

    if (below(100) == 0) cents *= 1 + below(50)
    if (below(10) == 0) cents = 4900 + 15000 * below(5)
    day = int((i - 1) * 336 / 1000000)
    printf "INV-%07d,2026-%02d-%02d,Customer %04d,", i, 1 + int(day / 28), 1 + day % 28, below(5000)
    printf "%s%d.%02d\n", below(100) == 0 ? "-" : "", int(cents / 100), cents % 100
  }
}' > ledger

cat > plans <<'END'
plan,interval,accept_up_to
p200,4340000,0
p300,2890000,0
p450,1930000,1930000
p600,1450000,1450000
p800,1080000,2160000
p1100,790000,3160000
p1500,580000,3480000
p2000,434000,3472000
END

"$PROGRAM" ledger plans --tolerable 8676605.85 --seed 1 --out sample > report
diff "$(dirname "$0")/year.txt" report
test "$(cksum < sample)" = "2546159544 22078"
