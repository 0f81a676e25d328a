#!/bin/sh
# Kills the built desk, $PROGRAM, part way through a long list. Every entry that it had called
# accepted has to be in the next summary.
set -eu
. "$(dirname "$0")/day.sh"

new_day_with_list 20000
"$PROGRAM" day < list > out &
desk=$!
trap 'kill $desk 2> /dev/null || true' EXIT
wait_until_under_way
kill -KILL $desk
wait $desk || true
"$PROGRAM" day --summary | sed -n 's/^Account A//p' | sort -n > summarized
seq "$(accepted)" > called_accepted
head -n "$(accepted)" summarized | cmp - called_accepted
