#!/bin/sh
# A play's time has to grow in step with its settings. This many take about a second.
set -eu

ulimit -t 10

"$PROGRAM" honest --settings 100000 > out || { echo "honest failed or was too slow"; exit 1; }
