#!/bin/sh
# Runs outcome and clearing in the built desk, $PROGRAM, on 500,000 positions. Each has a series of
# its own, so that the clearing file, and a correction to it, are as large as they can be.
set -eu

mkdir day
printf 'expiry,cutoff,threshold\n2020-01-17,2020-01-17T17:30:00-05:00,0.01\n' > day/day.csv
printf 'underlying,close\nACME,500001\n' > day/prices.csv
awk 'BEGIN {
  print "account,underlying,expiry,strike,right,long,multiplier"
  for (strike = 1; strike <= 500000; strike++)
    print "A" strike % 50000 ",ACME,2020-01-17," strike ",call,10,2"
}' > day/positions.csv
awk 'BEGIN {
  print "accepted_at,account,underlying,expiry,strike,right,action,contracts"
  for (strike = 1; strike <= 20000; strike++)
    print "2020-01-01T00:00:00Z,A" strike ",ACME,2020-01-17," strike ",call,do_not_exercise,3"
}' > day/instructions.csv

printf 'outcome\nclearing\nclearing\n' | "$PROGRAM" day > out
test "$(grep -c '^Net: ACME 194, cash -' out)" = 20000
test "$(grep -c '^Net: ACME 200, cash -' out)" = 30000
grep -qx 'Wrote clearing.csv: series 500000, exercised 4940000.' out
grep -qx 'clearing.csv is up to date.' out

printf 'underlying,close\nACME,1000.50\n' > day/prices.csv
printf 'clearing\ny\n' | "$PROGRAM" day > out
test "$(grep -c '^- ACME' out)" = 499000
test "$(grep -c '^+ ACME' out)" = 499000
grep -qx 'Wrote clearing.csv: series 500000, exercised 7000.' out
