#!/bin/sh
# Pipes a list of 20,000 first instructions to the built desk, $PROGRAM. In the list's first half,
# another desk enters an instruction for its last account.
set -eu
. "$(dirname "$0")/day.sh"

new_day_with_list
timeout 100 "$PROGRAM" day < list > out &
desk=$!
trap 'kill $desk 2> /dev/null || true' EXIT
wait_until_under_way

echo "dne A20000 ACME $expiry 150 call 5" | "$PROGRAM" day > second
test "$(accepted)" -lt 10000

wait $desk || test $? = 1
test "$(accepted)" = 19999
tail -n 2 out | grep -qxF 'Replace "do not exercise 5" with "do not exercise 3"? [y/N]'
