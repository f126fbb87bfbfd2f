# What the scripts about speed share. This has no #! line, so it isn't run as a test.

# `lines COUNT EXPRESSION` prints what awk makes of the expression, for each i from 1 to COUNT.
lines() {
  awk "BEGIN { for (i = 1; i <= $1; i++) print $2 }"
}

# `fans COUNT GAP` asks for COUNT settings of the fan, GAP ticks apart.
fans() {
  lines "$1" "$2 * (i - 1), \"fan=\" (i - 1) % 101"
}

# `perform SCHEDULE PLAY...` expects each play to agree on 100,000 settings. It leaves the last
# story in the file `out`.
perform() {
  job=$1
  shift
  for play in "$@"; do
    "$PROGRAM" "$play" --schedule "$job" > out || { echo "$job: $play failed or was slow"; exit 1; }
    tail -n 1 out | grep -q 'agree on 100,000 settings\.$'
  done
}
