#!/bin/sh
# Gives the built desk, $PROGRAM, a record of 100,000 entries. It has to keep every byte of that,
# and notice a change in the middle that leaves the file's size and time as they were.
set -eu
. "$(dirname "$0")/day.sh"

new_day_with_list 500
accounts 100000 | sed s/A/B/ | write_instructions
cp day/instructions.csv long_record

"$PROGRAM" day < list > out
test "$(accepted)" = 500
head -c "$(wc -c < long_record)" day/instructions.csv | cmp - long_record
test "$(wc -l < day/instructions.csv)" -eq 100501

# From here on, one desk stays open.
cp long_record day/instructions.csv
mkfifo typed printed
"$PROGRAM" day < typed > printed &
desk=$!
exec 3> typed 4< printed
read -r _heading <&4

type_line() { sed -n "$1p" list >&3; }

expect_printed() {
  read -r printed <&4
  [ "$printed" = "$1" ] || { echo "expected '$1', but got '$printed'"; exit 1; }
}

expect_accepted() {
  type_line "$1"
  expect_printed "A$1 ACME $expiry 150.00 call: long 10, in the money (intrinsic value 0.01)."
  expect_printed 'Accepted: do not exercise 3.'
}

# Writes a file's bytes over the record, which keeps its time.
overwrite_with() {
  touch -r day/instructions.csv "$1"
  cat "$1" > day/instructions.csv
  touch -r "$1" day/instructions.csv
}

for line in 1 2 3; do expect_accepted $line; done
cp day/instructions.csv saved

sed '/,B50000,/s/3$/4/' saved > changed
overwrite_with changed
type_line 4
expect_printed "Failed: instructions.csv has lost or changed an entry for B50000 ACME $expiry \
150.00 call. Put it back, or restart the desk to go on without it."

printf %s "$(cat saved)" > unfinished
overwrite_with unfinished
type_line 4
expect_printed "Failed: instructions.csv: the last line has no line ending, so the file may be \
cut short."
cmp day/instructions.csv unfinished

overwrite_with saved
expect_accepted 4

exec 3>&-
test -z "$(cat <&4)"
code=0
wait $desk || code=$?
test $code = 1
