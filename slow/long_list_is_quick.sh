#!/bin/sh
# Pipes a list of 20,000 first instructions to the built desk, $PROGRAM, which has to get through it
# in time, and then count them all in the clearing file.
set -eu
. "$(dirname "$0")/../test/day.sh"

new_day_with_list 20000
timeout 100 "$PROGRAM" day < list > out
test "$(accepted)" = 20000
close_day
echo clearing | "$PROGRAM" day | grep -qx 'Wrote clearing.csv: series 1, exercised 140000.'
