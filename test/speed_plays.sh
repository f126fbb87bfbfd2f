#!/bin/sh
# A play's time has to grow in step with its settings. This many take about a second.
set -eu

ulimit -t 10

plays=$("$PROGRAM" | sed -n 's/^== \([a-z]*\):.*/\1/p')
[ -n "$plays" ]
for play in $plays; do
  "$PROGRAM" "$play" --chaos --settings 100000 > out || { echo "$play failed or was slow"; exit 1; }
done

"$PROGRAM" honest --settings 100000 > out || { echo "a sound network failed or was slow"; exit 1; }
