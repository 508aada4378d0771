#!/bin/sh
# Tests the output and exit codes of the built program, $PROGRAM. It runs in an empty folder.
set -eu

# Runs a command, saves what it prints in the files out and err, and checks its exit code.
expect_exit() {
  expected_code=$1
  shift
  code=0
  "$@" > out 2> err || code=$?
  if [ "$code" != "$expected_code" ]; then
    echo "$*: expected exit code $expected_code, but got $code: $(cat err)"
    exit 1
  fi
}

expect_text() {
  grep -qF -- "$2" "$1" || { echo "expected '$2' in $1, but got: $(cat "$1")"; exit 1; }
}

demo=$(dirname "$0")/../demo
cp "$demo/ledger.csv" ledger
cp "$demo/plans.csv" plans

# Whichever vector instructions and however many cores this machine has, the figures are the same.
expect_exit 0 "$PROGRAM" ledger plans --tolerable 75000 --max-false-alarms 20 --seed 2027
diff "$demo/report.txt" out

if taskset -c 0 true 2> /dev/null; then
  expect_exit 0 taskset -c 0 "$PROGRAM" ledger plans --tolerable 75000 --max-false-alarms 20 --seed 2027
  diff "$demo/report.txt" out
fi

# A pipe can only be read once.
mkfifo pipe
cat ledger > pipe &
expect_exit 0 "$PROGRAM" pipe plans --tolerable 75000 --max-false-alarms 20 --seed 2027
diff "$demo/report.txt" out

{ cat ledger; echo 'Total,1596305.95'; } > pipe &
expect_exit 2 "$PROGRAM" pipe plans --tolerable 75000 --out sample
expect_text err 'pipe: line 606: "Total" looks like a row of totals'
test ! -s out
test ! -e sample

printf 'invoice,amount,customer\nA1,100,Acme\nA2,200,"\nA3,90000,"\nA4,300,Bo\n' > pipe &
expect_exit 2 "$PROGRAM" pipe plans --tolerable 100 --out sample
expect_text err 'pipe: line 3: a cell runs over several lines and looks like ditto marks'
test ! -s out
test ! -e sample

expect_exit 0 "$PROGRAM" ledger plans --tolerable 75000 --out sample
cp sample drawn
expect_exit 2 "$PROGRAM" ledger plans --tolerable 75000 --out sample
expect_text err 'already exists'
diff drawn sample

# The demo's findings are its saved sample with one more column, and get the README's verdict.
demo_run() { "$PROGRAM" ledger plans --tolerable 75000 --max-false-alarms 20 --seed 2027 "$@"; }
expect_exit 0 demo_run --out demo-sample
cut -d, -f1-4 "$demo/findings.csv" | diff demo-sample -
cp "$demo/findings.csv" findings
ls > files
expect_exit 0 demo_run --findings findings
diff "$demo/verdict.txt" out
ls | diff files -

expect_exit 0 demo_run --findings findings --trivial 200
expect_text out 'Findings: 2 overstated, 0 understated, 2 trivial (200.00 or less), 90 right'
expect_text out 'Accepted: 1,925.36 is within the 15,000.00 that balanced accepts'

sed '2s/[^,]*$/0/' findings > pipe &
expect_exit 4 demo_run --findings pipe
expect_text out 'Rejected: 18,425.39 is above the 15,000.00 that balanced accepts'

expect_exit 1 "$PROGRAM" ledger plans --tolerable 5000
expect_text out 'no sample was drawn'

expect_exit 2 "$PROGRAM" missing plans --tolerable 100
expect_text err 'no such file or folder'

expect_exit 0 "$PROGRAM" --help
expect_text out usage
expect_text out '--trivial AMOUNT'
