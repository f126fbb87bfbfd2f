#!/bin/sh
# A play of 100,000 requests takes seconds, wherever its outages fall.
set -eu
. "$(dirname "$0")/speed_helpers.sh"

ulimit -t 20

# A board catches up on a long history while it holds a claim to lead.
{ echo '0 pump=1'; fans 99999 10; } > held_claim
printf '%s\n' '100 down B C until 1000000' '999000 down A B until 999130' \
  '999000 down A C until 999050' '999180 down A C until 999320' >> held_claim
perform held_claim forge reorder

# In the rehearsal, the liar waits through a long history for a coup that it can't stage.
fans 100000 10 > lost_coup
printf '%s\n' '0 down A B until 25' '500000 down A B until 500050' \
  '501000 down A C until 501100' >> lost_coup
perform lost_coup hide rewrite

# A keeps dropping out. The play changes leader once, but its rehearsal does so every time.
{ fans 100000 10; echo '0 down A B until 25'; } > flaky
for other in B C; do
  seq 400 200 999000 | awk -v other="$other" '{ print $1, "down A", other, "until", $1 + 70 }'
done >> flaky
perform flaky hide
[ "$(grep -c 'sends.*(claim to lead' out)" = 1 ]
