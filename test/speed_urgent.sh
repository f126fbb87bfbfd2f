#!/bin/sh
# A schedule of 100,000 requests takes seconds, however many are urgent.
set -eu
. "$(dirname "$0")/speed_helpers.sh"

ulimit -t 20

# A shutdown doesn't wait for another output's backlog.
lines 100000 '(i < 100000 ? "0 fan=" i % 101 : "10 heater=0 urgent")' > shutdown
perform shutdown honest
grep -qx 'Longest urgent wait: 1\?[0-9] ticks, for heater=0\.' out

# It does wait for its own, so that it's the level that stands.
lines 100000 '(i < 100000 ? "0 fan=" i % 100 + 1 : "10 fan=0 urgent")' > own_backlog
perform own_backlog honest reorder
grep -qx 'Final levels: fan=0\.' out

# One old request waits while all the rest pass it.
lines 100000 '(i == 1 ? "0 pump=1" : "0 fan=" i % 101 " urgent")' > nearly_all
perform nearly_all honest equivocate

lines 100000 '(i % 2 ? "0 pump=" i % 101 : "0 fan=" i % 101 " urgent")' > half
perform half hide babble
