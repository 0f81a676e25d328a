#!/bin/sh
# Runs the built desk, $PROGRAM, on a large firm's day: 200,000 positions, 20,000 of them already
# instructed, and four clerks who enter 25 more each at the same time. Then one undoes a slip.
set -eu
. "$(dirname "$0")/day.sh"

new_day
awk 'BEGIN {
  for (account = 1; account <= 20000; account++)
    for (strike = 141; strike <= 150; strike++) print "A" account, strike
}' | write_positions
accounts 20000 | write_instructions

clerks=
for strike in 141 142 143 144; do
  seq 25 | sed "s/.*/A& $strike/" | dne_commands 10 | "$PROGRAM" day > "clerk-$strike" &
  clerks="$clerks $!"
done
for clerk in $clerks; do wait "$clerk"; done

"$PROGRAM" day --summary > summary
test "$(grep -c '^Total: do not exercise 43, exercise anyway 0$' summary)" = 25
test "$(grep -c '^Total: do not exercise 3, exercise anyway 0$' summary)" = 19975

echo 'show A20000 149' | "$PROGRAM" day | grep -q "^ACME $expiry 149.00 call  *10 "

printf "dne A20000 ACME $expiry 150 call 9\ny\nundo\ny\nsummary\n" | "$PROGRAM" day > out
grep -qx 'Undone: "do not exercise 3" stands again.' out
test "$(grep -c '^Total: do not exercise 3, exercise anyway 0$' out)" = 19975
