#!/bin/sh
# Runs clearing and an entry in the built desk, $PROGRAM, while other desks read a closed day that
# has 20,000 instructions.
set -eu
. "$(dirname "$0")/day.sh"

check_clearing() {
  rm -f day/clearing.csv
  echo clearing | timeout 10 "$PROGRAM" day > out
  grep -qx 'Wrote clearing.csv: series 1, exercised 140000.' out
}

new_day
close_day
accounts 20000 | write_positions
accounts 20000 | write_instructions

# Six desks print summaries for as long as it takes.
readers=
trap 'kill $readers 2> /dev/null && kill -CONT $readers 2> /dev/null || true' EXIT
for desk in 1 2 3 4 5 6; do
  yes 'summary A1' | timeout 60 "$PROGRAM" day > "summaries-$desk" &
  readers="$readers $!"
done
for desk in 1 2 3 4 5 6; do
  timeout 30 sh -c "until grep -qs Total summaries-$desk; do sleep 0.1; done"
done
for run in 1 2 3 4 5; do check_clearing; done
kill $readers
wait

# One desk is suspended again and again, until it's caught with the record open.
if [ ! -d /proc/self/fd ]; then
  echo 'there is no /proc to show what a desk has open' > "$SKIP_FILE"
  exit 0
fi

seq 100000 | sed 's/.*/summary A1/' | "$PROGRAM" day > summaries &
readers=$!
timeout 30 sh -c 'until grep -qs Total summaries; do sleep 0.1; done'
until kill -STOP $readers; sleep 0.05; ls -l /proc/$readers/fd/ | grep -q instructions.csv; do
  kill -CONT $readers
  sleep 0.01
done

check_clearing
open_day
printf "dne A1 ACME $expiry 150 call 5\ny\n" | timeout 10 "$PROGRAM" day > out
grep -qx 'Accepted: do not exercise 5.' out
