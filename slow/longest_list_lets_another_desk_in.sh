#!/bin/sh
# Has another desk enter an instruction while the built desk, $PROGRAM, works through 20,000.
exec sh "$(dirname "$0")/../test/long_list_lets_another_desk_in.sh" 20000
