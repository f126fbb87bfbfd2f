#!/bin/sh
# Runs the built program, $PROGRAM, in an empty folder. Its speed is left to test/speed_*.sh.
set -eu

expect_text() {
  grep -qF -- "$1" out || { echo "expected '$1', but the output ends: $(tail -n 5 out)"; exit 1; }
}

"$PROGRAM" > out
expect_text 'A, B and C agree on 3 settings.'
expect_text 'Exposed by B and C: A#'

"$PROGRAM" --help > out
expect_text usage

# Output that can't be written is reported.
for arguments in '' --help; do
  status=0
  "$PROGRAM" $arguments > /dev/full 2> out || status=$?
  [ "$status" = 3 ] || { echo "expected exit code 3, but got $status"; exit 1; }
  expect_text 'boards: output was lost'
done

# Every play, over a long run and a bad network.
"$PROGRAM" --chaos --settings 10000 > out
[ "$(grep -c 'agree on 10,000 settings\.$' out)" = 13 ]
[ "$(grep -c 'no chance' out)" = 0 ]

# The exit code says whether the honest boards agreed.
for seed in $(seq 1 300); do
  "$PROGRAM" --chaos --settings 8 --seed "$seed" > out || { echo "seed $seed failed"; exit 1; }
done
