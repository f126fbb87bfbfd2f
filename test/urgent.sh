#!/bin/sh
# A schedule of 100,000 requests takes seconds, however many are urgent.
set -eu

ulimit -t 20

# Prints 100,000 lines. The argument is what awk prints for line i.
job() {
  awk "BEGIN { for (i = 1; i <= 100000; i++) print $1 }"
}

perform() {
  job=$1
  shift
  for play in "$@"; do
    "$PROGRAM" "$play" --schedule "$job" > out || { echo "$job: $play failed or was slow"; exit 1; }
    tail -n 1 out | grep -q 'agree on 100,000 settings\.$'
  done
}

# A shutdown doesn't wait for another output's backlog.
job '(i < 100000 ? "0 fan=" i % 101 : "10 heater=0 urgent")' > shutdown
perform shutdown honest
grep -qx 'Longest urgent wait: 1\?[0-9] ticks, for heater=0\.' out

# It does wait for its own, so that it's the level that stands.
job '(i < 100000 ? "0 fan=" i % 100 + 1 : "10 fan=0 urgent")' > own_backlog
perform own_backlog honest reorder
grep -qx 'Final levels: fan=0\.' out

# One old request waits while all the rest pass it.
job '(i == 1 ? "0 pump=1" : "0 fan=" i % 101 " urgent")' > nearly_all
perform nearly_all honest equivocate

job '(i % 2 ? "0 pump=" i % 101 : "0 fan=" i % 101 " urgent")' > half
perform half hide babble
