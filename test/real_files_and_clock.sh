#!/bin/sh
# Runs the built desk, $PROGRAM, on real files and the real clock. It starts in an empty folder.
set -eu
. "$(dirname "$0")/day.sh"

# Pipes lines to the desk, and checks its exit code and that it printed the text.
check() {
  code=0
  printf '%b\n' "$1" | "$PROGRAM" day > out 2>&1 || code=$?
  if [ "$code" != "$2" ] || ! grep -qF -- "$3" out; then
    echo "$1: expected exit code $2 and '$3', but got $code: $(cat out)"
    exit 1
  fi
}

check 'help' 2 'no such file or folder'

new_day
accounts 1 | write_positions
sed s/call/C/ day/positions.csv > respelled && mv respelled day/positions.csv

check 'show A1' 0 '0.01  in the money'
check "dne A1 ACME $expiry 150 c 11" 1 'Refused: the account holds only 10 long.'
check "dne A1 ACME $expiry 150 c 4" 0 'Accepted: do not exercise 4.'
check "dne A1 ACME $expiry 150 c 9\ny" 0 'Accepted: do not exercise 9.'
check 'summary' 0 'Total: do not exercise 9, exercise anyway 0'

# An entry's time comes from the real clock, and the desk has to know it again in the file.
check "dne A1 ACME $expiry 150 c 8\ny\nsummary" 0 'Total: do not exercise 8, exercise anyway 0'

close_day
check "dne A1 ACME $expiry 150 c 4" 1 'Refused: the cutoff has passed.'
check 'outcome' 0 'Net: ACME 200, cash -30000.00'
check 'clearing' 0 'Wrote clearing.csv: series 1, exercised 2.'
check 'clearing' 0 'clearing.csv is up to date.'

set_close 150
check 'clearing\nn' 1 'The earlier clearing.csv stands.'
check 'clearing\ny' 0 'Wrote clearing.csv: series 1, exercised 0.'
test "$(tail -n 1 day/clearing.csv)" = "ACME,$expiry,150.00,call,10,0,0"

# A summary that can't be written mustn't pass for one that was.
if [ -c /dev/full ]; then
  code=0
  "$PROGRAM" day --summary > /dev/full 2> out || code=$?
  test "$code" = 101
fi
