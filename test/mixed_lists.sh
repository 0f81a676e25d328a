#!/bin/sh
# Pipes every other kind of entry to the built desk, $PROGRAM, on a day that already has 100,000
# instructions, and from two desks at once. It's too slow if any of them parses the record again.
set -eu

mkdir day
printf 'expiry,cutoff,threshold\n2999-01-18,2999-01-18T17:30:00-05:00,0.01\n' > day/day.csv
printf 'underlying,close\nACME,150.01\n' > day/prices.csv
{ echo account,underlying,expiry,strike,right,long
  seq 100000 | sed 's/.*/A&,ACME,2999-01-18,150,call,10/'; } > day/positions.csv
{ echo note,accepted_at,account,underlying,expiry,strike,right,action,contracts
  seq 100000 | sed 's/.*/,2020-01-01T00:00:00Z,A&,ACME,2999-01-18,150,call,do_not_exercise,3/'
} > day/instructions.csv

# Each account gets a replacement, a refusal, a no, a withdrawal and its undo.
enter_for() {
  seq "$1" "$2" | awk '{
    position = "A" $1 " ACME 2999-01-18 150 call"
    print "dne " position " 4\ny\ndne " position " 11\ndne " position " 5\nn"
    print "withdraw " position "\ny\nundo"
  }' | timeout 60 "$PROGRAM" day > "out-$1" || test $? = 1
}

enter_for 1 200 &
enter_for 201 400
wait $!

test "$(cat out-* | grep -cx 'Undone: "do not exercise 4" stands again.')" = 400
"$PROGRAM" day --summary > summary
test "$(grep -c '^Total: do not exercise 4,' summary)" = 400
test "$(grep -c '^Total: do not exercise 3,' summary)" = 99600
