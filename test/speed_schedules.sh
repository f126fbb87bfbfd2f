#!/bin/sh
# A schedule of 100,000 requests takes seconds, whatever its shape.
set -eu
. "$(dirname "$0")/speed_helpers.sh"

ulimit -t 20

cut_off() {
  for other in A B C; do
    [ "$other" = "$1" ] || echo "$2 down $1 $other until $3"
  done
}

fans 100000 0 > burst
perform burst honest babble reorder
grep -q '^Exposed by B and C: A#[0-9]* overtakes fan=' out
grep -qx 'Final levels: fan=9\.' out

# The liar never has two requests waiting, so every rehearsal fails.
fans 100000 10 > spaced
perform spaced equivocate
grep -q 'no chance' out

{ seq 100000 | tr 0-9 a-j | sed 's/.*/0 &=1/' | sed '$s/.*/0 b=2/'; } > many_outputs
perform many_outputs reorder

{ cat burst; seq 100000 | awk '{ print $1, "down A C until", $1 + 1 }'; } > many_outages
perform many_outages honest

# Leaders change after a long history, and a board catches up on one.
{ cat burst; cut_off A 0 100; cut_off B 200000 200100; cut_off C 201000 201100; } > late_changes
cut_off A 202000 900000 >> late_changes
perform late_changes honest hide
