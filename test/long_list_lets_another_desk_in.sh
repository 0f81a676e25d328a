#!/bin/sh
# Pipes a list of first instructions, 8,000 or as many as are asked for, to the built desk, $PROGRAM.
# In the list's first half, another desk enters an instruction for its last account.
set -eu
. "$(dirname "$0")/day.sh"

size=${1:-8000}
new_day_with_list "$size"
timeout 100 "$PROGRAM" day < list > out &
desk=$!
trap 'kill $desk 2> /dev/null || true' EXIT
wait_until_under_way

echo "dne A$size ACME $expiry 150 call 5" | "$PROGRAM" day > second
test "$(accepted)" -lt $((size / 2))

wait $desk || test $? = 1
test "$(accepted)" = $((size - 1))
tail -n 2 out | grep -qxF 'Replace "do not exercise 5" with "do not exercise 3"? [y/N]'
