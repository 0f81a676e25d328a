#!/bin/sh
# Pipes a list of 20,000 first instructions to the built desk, $PROGRAM: whole, and then with a
# kill part way through.
set -eu

start_day() {
  rm -rf day out
  mkdir day
  printf 'expiry,cutoff,threshold\n2999-01-18,2999-01-18T17:30:00-05:00,0.01\n' > day/day.csv
  printf 'underlying,close\nACME,150.01\n' > day/prices.csv
  { echo account,underlying,expiry,strike,right,long
    seq 20000 | sed 's/.*/A&,ACME,2999-01-18,150,call,10/'; } > day/positions.csv
}

accepted() { grep -cx 'Accepted: do not exercise 3.' out; }

seq 20000 | sed 's/.*/dne A& ACME 2999-01-18 150 call 3/' > list

start_day
timeout 100 "$PROGRAM" day < list > out
test "$(accepted)" = 20000
printf 'expiry,cutoff,threshold\n2999-01-18,2020-01-18T17:30:00-05:00,0.01\n' > day/day.csv
echo clearing | "$PROGRAM" day | grep -qx 'Wrote clearing.csv: series 1, exercised 140000.'

start_day
"$PROGRAM" day < list > out &
desk=$!
trap 'kill $desk 2> /dev/null || true' EXIT
timeout 30 sh -c 'until grep -qs "^A1500 " out; do sleep 0.01; done'
kill -KILL $desk
wait $desk || true
"$PROGRAM" day --summary | sed -n 's/^Account A//p' | sort -n > summarized
seq "$(accepted)" > called_accepted
head -n "$(accepted)" summarized | cmp - called_accepted
