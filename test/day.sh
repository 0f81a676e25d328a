# Writes the folder "day" for the scripts here and in slow/, which read this in. Every series is a
# call on ACME that expires on $expiry.

expiry=2999-01-18

set_cutoff_year() {
  printf 'expiry,cutoff,threshold\n%s,%s-01-18T17:30:00-05:00,0.01\n' $expiry "$1" > day/day.csv
}

open_day() { set_cutoff_year 2999; }
close_day() { set_cutoff_year 2020; }
set_close() { printf 'underlying,close\nACME,%s\n' "$1" > day/prices.csv; }

# Starts an open day with no positions yet, on which the 150 call is in the money.
new_day() {
  rm -rf day
  mkdir day
  open_day
  set_close 150.01
}

# Prints the lines "A1 150" to "AN 150", each of which is an account and a strike.
accounts() { seq "$1" | sed 's/.*/A& 150/'; }

# The rest read such lines. This makes each a position of 10, with a multiplier if one is given.
write_positions() {
  { echo "account,underlying,expiry,strike,right,long${1:+,multiplier}"
    sed "s/ /,ACME,$expiry,/; s/\$/,call,10${1:+,$1}/"
  } > day/positions.csv
}

# Gives each a saved instruction not to exercise 3. If a heading is given, that's an empty column.
write_instructions() {
  { echo "${1:+$1,}accepted_at,account,underlying,expiry,strike,right,action,contracts"
    sed "s/ /,ACME,$expiry,/; s/.*/${1:+,}2020-01-01T00:00:00Z,&,call,do_not_exercise,3/"
  } > day/instructions.csv
}

# Prints a command for each, not to exercise this many contracts.
dne_commands() { sed "s/ / ACME $expiry /; s/.*/dne & call $1/"; }

# Starts a day with this many positions. The file "list" has a first instruction for each.
new_day_with_list() {
  new_day
  accounts "$1" | write_positions
  accounts "$1" | dne_commands 3 > list
  rm -f out
}

# These follow a desk that's working through that list, and printing to the file "out".
accepted() { grep -cx 'Accepted: do not exercise 3.' out; }
wait_until_under_way() { timeout 30 sh -c 'until grep -qs "^A1500 " out; do sleep 0.01; done'; }
