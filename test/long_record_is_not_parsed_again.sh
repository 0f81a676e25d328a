#!/bin/sh
# Pipes every other kind of entry to the built desk, $PROGRAM, on a day that already has 100,000
# instructions, and from two desks at once. It's too slow if any of them parses the record again.
set -eu
. "$(dirname "$0")/day.sh"

new_day
accounts 100000 | write_positions
accounts 100000 | write_instructions note

# Each account gets a replacement, a refusal, a no, a withdrawal and its undo.
enter_for() {
  seq "$1" "$2" | awk -v expiry=$expiry '{
    position = "A" $1 " ACME " expiry " 150 call"
    print "dne " position " 4\ny\ndne " position " 11\ndne " position " 5\nn"
    print "withdraw " position "\ny\nundo"
  }' | "$PROGRAM" day > "out-$1" || test $? = 1
}

# Meanwhile this counts how often the machine can read and save the record, as an entry does.
cp day/instructions.csv record
while dd if=record of=copy bs=1M conv=fsync 2> /dev/null; do
  cmp record copy
  echo >> laps
done &
pacer=$!
trap 'kill $pacer 2> /dev/null || true' EXIT

start=$(date +%s)
enter_for 1 200 &
enter_for 201 400
wait $!
kill $pacer

# The desks have a minute, or on a slower machine as long as 3,000 laps take. They need some 1,300.
test $(($(date +%s) - start)) -le 60 || test "$(wc -l < laps)" -le 3000

test "$(cat out-* | grep -cx 'Undone: "do not exercise 4" stands again.')" = 400
"$PROGRAM" day --summary > summary
test "$(grep -c '^Total: do not exercise 4,' summary)" = 400
test "$(grep -c '^Total: do not exercise 3,' summary)" = 99600
