# Reviews
Each review describes the code of its day. Both bugs below have since been fixed, and so have the
lone CR, the byte order mark and the second `--schedule`. The owner has accepted the three gaps.

## 2027-01-08, after urgent requests (2fe2226)
One bug, of speed. No wrong answer, stall or panic was seen.

### Bug: four outages make a play of 100,000 requests take a minute and a half
    awk 'BEGIN { print "0 pump=1"; for (i = 0; i < 99999; i++) print i * 10, "fan=" i % 101 }' > job
    printf '%s\n' '100 down B C until 1000000' '999000 down A B until 999130' \
      '999000 down A C until 999050' '999180 down A C until 999320' >> job
    tmp/main forge --schedule job > out

One link is down for nearly the whole run, and A's links drop briefly near the end.

- **Right:** a few seconds. README.md says that time grows in step with the count of settings, and
  that "a play of 100,000 takes a second or a few". The ticket asks for seconds too. The cost that
  README.md gives for hundreds of changes of leader doesn't cover this run, which has a handful.
- **Seen:** 90 s, and the same for `reorder`. With no play named, it's 3 minutes. The time grows
  with the square of the count: the same shape takes 1.7 s for 12,500 requests, 7 s for 25,000 and
  25 s for 50,000. At 25,000, seeds 1 to 6 are all slow, even with `--levels`. The boards do agree
  in the end, and a play's memory stays under 1 GB.
- **To compare:** `honest` takes 1.8 s on this file, and `forge` takes 1.3 s without its last line.
  The outages' timing was found by a search. None of the random large schedules below hit it.

### For the owner to decide
README.md or NOTES.md names each of these gaps, so they aren't counted as bugs.
1. **An urgent request can still wait behind routine work, even another output's.** Ask for
   `0 heater=1` up to `0 heater=100`, then `10 heater=0 urgent` and `15 valve=0 urgent`. In `honest`
   the heater's shutdown waits 332 ticks. The valve's waits 329, though nothing else is asked of the
   valve, and it waits only 9 if the heater's isn't marked. The ticket puts urgent requests ahead of
   the ordinary ones that are waiting. This is the open question in NOTES.md.
2. **A lying leader can put a shutdown off for as long as there's other work.** In a test that
   isn't committed, it proposed 1,000 fan settings, one every 19 ticks, past an urgent `heater=0`.
   The follower that was watched never timed out, exposed it or committed the shutdown. The ticket
   allows this, and no play does it.
3. **A small schedule with many outages can exhaust memory.** Ask for one setting every 100 ticks,
   and take all three links down for 30 ticks each time, so that each request changes the leader.
   `honest --levels` needs 1.9 GB for 2,000 requests and 7.8 GB for 4,000. A run of 10,000 was
   stopped at 12 GB. That's the price of having no checkpoints, but README.md gives it only for a
   play of 100,000.

### What else was tried
- 30,000 random schedules of up to 80 requests and 30 outages, over every play, with and without
  `--chaos`. A separate checker read each verbose story for agreement, each output's order, early
  commits, the honest leader's choice, both longest waits and their ties, the final levels, and who
  was exposed, by whom and for what. Those with no urgent request printed the same bytes as the
  build from before the ticket (bc169e0).
- Seven shapes of 100,000 requests in every play, with and without `--chaos`, including all urgent,
  100,000 outputs, and a link or a board cut off throughout. None took over 6 s. And 1,500 schedules
  of 30,000 requests with random outages, of which none took over 2 s.
- Odd text: empty files, outages alone, CR LF, tabs, leading zeros, numbers past 2^64, bytes that
  aren't UTF-8, a misplaced mark, and outputs named `urgent`, `down` and `until`. A byte-order mark
  makes line 1 wrong. A lone CR doesn't end a line, so such a file that starts with # is all comment.
- A schedule from a pipe, a link, a folder, a missing file and the program's own output; output to a
  full disk; and `-n` of 0, -1 and 2^56.

## 2027-01-08, a second look at the same code (2d24875)
One more bug, also of speed. No wrong answer, stall or panic was seen. The bug and the gaps above
are still open.

### Bug: three brief outages make `hide` or `rewrite` take three minutes on 100,000 requests
    awk 'BEGIN { for (i = 0; i < 100000; i++) print i * 10, "fan=" i % 101 }' > job
    printf '%s\n' '0 down A B until 25' '500000 down A B until 500050' \
      '501000 down A C until 501100' >> job
    tmp/main hide --schedule job > out

No outage is longer than 100 ticks.

- **Right:** a few seconds. README.md says that time grows in step with the count of settings, and
  that "a play of 100,000 takes a second or a few". The ticket asks for seconds too. The story has
  just one claim to lead, so the cost of many changes of leader doesn't excuse it.
- **Seen:** 169 s for `hide`, and 175 s for `rewrite`. The boards agree, in 700 MB, and the story
  says that B found no chance to lie. The time grows with the square of the count: with the last two
  outages kept at the middle, it's 1.8 s for 12,500 requests, 10 s for 25,000 and 46 s for 50,000.
- **The timing needn't be exact.** At 25,000, with `--levels`, seeds 1 to 6 are all slow, and so is
  a first outage of 30, 40 or 50 ticks. The other two can be 50,000 ticks apart, and last 30, 100 or
  1,000 ticks. It's quick without any one of the three, or with `--chaos` on seeds 2 to 6.
- **To compare:** `hide` takes 2.7 s without the file's last line. Every other play takes 1 to 3.5 s
  on the whole file, including `forge` and `reorder`, which the earlier bug slows. So try a fix on
  both files.

### What else was tried
- 10,000 random small schedules, over every play, with and without `--chaos`, with 64-bit seeds,
  ticks around the 20-tick timer, and pauses and outages of up to 400,000 ticks. A separate checker
  read each verbose story for what the first review didn't list: no message arrives too soon or over
  a link that's down, and no honest one too late; no honest board times out early; numbers are
  accepted without gaps; honest accounts are whole; "At the end" lists just what's still held; and,
  for the ten lies that leave a mark, "no chance" is printed just when the story doesn't show one.
- Each of those again without `--verbose` (no line differs from the verbose story's), with
  `--levels` (the same word on "no chance"), and moved to end at tick 1,000,000 (the same events).
- A search of about 20,000 schedules, of up to 1,000 requests and four outages, for slow runs and
  endless changes of leader. None took a second or went past view 20.
- `-n 1000000` (11 s and 5 GB for `honest --levels`). All 13 plays on 500,000 outages, on 100,000
  long names that differ only at the end, on 100,000 lines in falling order of tick, and on
  `-n 100000 --verbose`. None of those took over 20 s for the 13.
- Seeds 0, 2^64 - 1 and 2^64, odd file names, misspelled plays and options, and closed output.
  `--schedule -` is refused. If `--schedule` is given twice, the last one is used without a word.
- The gap that a lie may find no chance: with `0 down A B until 25`, `hide` found none on 20 seeds,
  even with 200 requests. It says so each time, so nobody is misled.
