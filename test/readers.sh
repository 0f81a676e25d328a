#!/bin/sh
# Runs clearing and an entry in the built desk, $PROGRAM, while other desks read a closed day that
# has 20,000 instructions.
set -eu

set_cutoff() {
  printf 'expiry,cutoff,threshold\n2999-01-18,%s-01-18T17:30:00-05:00,0.01\n' "$1" > day/day.csv
}

check_clearing() {
  rm -f day/clearing.csv
  echo clearing | timeout 10 "$PROGRAM" day > out
  grep -qx 'Wrote clearing.csv: series 1, exercised 140000.' out
}

mkdir day
set_cutoff 2020
printf 'underlying,close\nACME,150.01\n' > day/prices.csv
{ echo account,underlying,expiry,strike,right,long
  seq 20000 | sed 's/.*/A&,ACME,2999-01-18,150,call,10/'; } > day/positions.csv
{ echo accepted_at,account,underlying,expiry,strike,right,action,contracts
  seq 20000 | sed 's/.*/2020-01-01T00:00:00Z,A&,ACME,2999-01-18,150,call,do_not_exercise,3/'
} > day/instructions.csv

# Six desks print summaries for as long as it takes.
readers=
trap 'kill $readers 2> /dev/null && kill -CONT $readers 2> /dev/null || true' EXIT
for desk in 1 2 3 4 5 6; do
  yes 'summary A1' | timeout 60 "$PROGRAM" day > "summaries-$desk" &
  readers="$readers $!"
done
for desk in 1 2 3 4 5 6; do
  timeout 30 sh -c "until grep -qs Total summaries-$desk; do sleep 0.1; done"
done
for run in 1 2 3 4 5; do check_clearing; done
kill $readers
wait

# One desk is suspended again and again, until it's caught with the record open.
if [ ! -d /proc/self/fd ]; then
  echo 'there is no /proc to show what a desk has open' > "$SKIP_FILE"
  exit 0
fi

seq 100000 | sed 's/.*/summary A1/' | "$PROGRAM" day > summaries &
readers=$!
timeout 30 sh -c 'until grep -qs Total summaries; do sleep 0.1; done'
until kill -STOP $readers; sleep 0.05; ls -l /proc/$readers/fd/ | grep -q instructions.csv; do
  kill -CONT $readers
  sleep 0.01
done

check_clearing
set_cutoff 2999
printf 'dne A1 ACME 2999-01-18 150 call 5\ny\n' | timeout 10 "$PROGRAM" day > out
grep -qx 'Accepted: do not exercise 5.' out
