#!/bin/sh
# Runs the built desk, $PROGRAM, on a large firm's day: 200,000 positions, 20,000 of them already
# instructed, and four clerks who enter 25 more each at the same time. Then one undoes a slip.
set -eu

mkdir day
printf 'expiry,cutoff,threshold\n2999-01-18,2999-01-18T17:30:00-05:00,0.01\n' > day/day.csv
printf 'underlying,close\nACME,150.01\n' > day/prices.csv
awk 'BEGIN {
  print "account,underlying,expiry,strike,right,long"
  for (account = 1; account <= 20000; account++)
    for (strike = 141; strike <= 150; strike++) print "A" account ",ACME,2999-01-18," strike ",call,10"
}' > day/positions.csv
awk 'BEGIN {
  print "accepted_at,account,underlying,expiry,strike,right,action,contracts"
  for (account = 1; account <= 20000; account++)
    print "2020-01-01T00:00:00Z,A" account ",ACME,2999-01-18,150.00,call,do_not_exercise,3"
}' > day/instructions.csv

clerks=
for strike in 141 142 143 144; do
  seq 25 | sed "s/.*/dne A& ACME 2999-01-18 $strike call 10/" | "$PROGRAM" day > "clerk-$strike" &
  clerks="$clerks $!"
done
for clerk in $clerks; do wait "$clerk"; done

"$PROGRAM" day --summary > summary
test "$(grep -c '^Total: do not exercise 43, exercise anyway 0$' summary)" = 25
test "$(grep -c '^Total: do not exercise 3, exercise anyway 0$' summary)" = 19975

echo 'show A20000 149' | "$PROGRAM" day | grep -q '^ACME 2999-01-18 149.00 call  *10 '

printf 'dne A20000 ACME 2999-01-18 150 call 9\ny\nundo\ny\nsummary\n' | "$PROGRAM" day > out
grep -qx 'Undone: "do not exercise 3" stands again.' out
test "$(grep -c '^Total: do not exercise 3, exercise anyway 0$' out)" = 19975
