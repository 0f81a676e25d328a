#!/bin/sh
# Pipes a list of 20,000 first instructions to the built desk, $PROGRAM. In the list's first half,
# another desk enters an instruction for its last account.
set -eu

mkdir day
printf 'expiry,cutoff,threshold\n2999-01-18,2999-01-18T17:30:00-05:00,0.01\n' > day/day.csv
printf 'underlying,close\nACME,150.01\n' > day/prices.csv
{ echo account,underlying,expiry,strike,right,long
  seq 20000 | sed 's/.*/A&,ACME,2999-01-18,150,call,10/'; } > day/positions.csv

accepted() { grep -cx 'Accepted: do not exercise 3.' out; }

seq 20000 | sed 's/.*/dne A& ACME 2999-01-18 150 call 3/' | timeout 100 "$PROGRAM" day > out &
desk=$!
trap 'kill $desk 2> /dev/null || true' EXIT
timeout 30 sh -c 'until grep -qs "^A1500 " out; do sleep 0.01; done'

echo 'dne A20000 ACME 2999-01-18 150 call 5' | "$PROGRAM" day > second
test "$(accepted)" -lt 10000

wait $desk || test $? = 1
test "$(accepted)" = 19999
tail -n 2 out | grep -qxF 'Replace "do not exercise 5" with "do not exercise 3"? [y/N]'
