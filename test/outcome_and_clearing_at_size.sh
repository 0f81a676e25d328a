#!/bin/sh
# Runs outcome and clearing in the built desk, $PROGRAM, on 500,000 positions. Each has a series of
# its own, so that the clearing file, and a correction to it, are as large as they can be.
set -eu
. "$(dirname "$0")/day.sh"

new_day
close_day
set_close 500001
seq 500000 | awk '{ print "A" $1 % 50000, $1 }' | write_positions 2
seq 20000 | sed 's/.*/A& &/' | write_instructions

printf 'outcome\nclearing\nclearing\n' | "$PROGRAM" day > out
test "$(grep -c '^Net: ACME 194, cash -' out)" = 20000
test "$(grep -c '^Net: ACME 200, cash -' out)" = 30000
grep -qx 'Wrote clearing.csv: series 500000, exercised 4940000.' out
grep -qx 'clearing.csv is up to date.' out

set_close 1000.50
printf 'clearing\ny\n' | "$PROGRAM" day > out
test "$(grep -c '^- ACME' out)" = 499000
test "$(grep -c '^+ ACME' out)" = 499000
grep -qx 'Wrote clearing.csv: series 500000, exercised 7000.' out
