#!/bin/sh
# Runs the built program, $PROGRAM, in an empty folder.
set -eu

expect_text() {
  grep -qF -- "$1" out || { echo "expected '$1', but the output ends: $(tail -n 5 out)"; exit 1; }
}

"$PROGRAM" > out
expect_text 'A, B and C agree on 3 settings.'
expect_text 'Exposed by B and C: A#'

"$PROGRAM" --help > out
expect_text usage
