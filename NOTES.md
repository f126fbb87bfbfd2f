# Notes

## Open questions about the spec
None.

## Rules that must always hold
1. The two honest boards never commit different settings at one position, and a commit is never
   taken back.
2. A counter never gives two messages the same number, and never skips one.
3. A message waits until all its sender's lower numbers are seen.
4. A leadership claim that hides a numbered message is never accepted. Once the lower numbers are
   seen, it's rejected and the hidden message is named, unless its sender was already exposed.
5. A setting is committed only on matching votes from two different boards.
6. Only settings that the operator asked for are committed, each at most once.
7. One liar can't stop the honest boards from committing every setting, urgent or not, or get one of
   them accused.
8. No honest board commits a setting, even an urgent one, before every earlier request for that
   output, so every output ends on the last level asked for it.
9. No setting is committed before the tick at which it's asked for.
10. Every request and outage that's given is read, or the run is refused.
11. A play of 100,000 requests with only a handful of changes of leader takes seconds, wherever the
    outages fall. That includes its rehearsals, which may change leader far more often.

## Other rules that a user would notice

### Options and schedules
- A repeated option other than `--schedule` takes its last value.
- Made-up settings are all asked for at tick 0, and their outputs and levels repeat after 404
  requests. `--settings` has no upper limit.
- In a schedule, blanks before the first word are ignored, even before a #. A comment can't follow
  other words. Numbers are plain digits, boards are capitals, and `urgent` is in lower case.
- An outage ends by tick 1,000,000.
- LF CR is two line endings.

### The operator and the network
- A request that's heard again has no effect.
- A request that reaches a board ahead of an earlier one for its output is set aside until that one
  arrives. Only then does it count as having reached the board, even for its place in the queue.
- A packet takes 1 to 3 ticks, or up to 8 with `--chaos`, and may arrive twice. One that's sent
  while its link is down leaves when the link comes back, so none is lost for good.
- An honest board passes each new, genuine message on to the third board, under its first sender's
  number. A liar passes nothing on.

### Leaders
- One position is open at a time: a proposal waits until the earlier positions are committed.
- A board leaves a view after 20 ticks without a commit, or at once if the leader is exposed. Each
  change of view since its last commit adds 20 ticks to the wait.
- One board can't unseat a leader. If it leaves alone, it stops voting until another follows, but
  still learns of commits.

### Exposure
- A board is exposed once, for the first offense that comes to light, and is never readmitted. What
  it numbered before that offense still counts, since the other board may have committed on it, but
  nothing that it stamps afterward is processed.
- A gap, a forgery or a setting that nobody asked for exposes nobody, since a slow network or
  another board could be to blame. So a claim that hides a message which nobody ever received waits
  for ever.

### Plays
- A run whose network gives the lie no opening is redrawn with the same liar, and with `--chaos`,
  any leader that's in its way is cut off until it's replaced. If that liar still has no early
  chance, the play's usual one is tried too. The output says that there was no chance if every
  redraw fails, or if the requests aren't enough: some lies need a second setting to be waiting, and
  `reorder` needs two for one output. A longer schedule gets fewer redraws, so a rare opening late
  in it may be missed.
- In `silence`, the liar stops where it should have sent a proposal.
- `invent` proposes brake=100. If the schedule asks for that, it takes the highest level of the
  brake that's never asked for, and failing that makes up an output, such as `brakea`.
- If an invented or replayed setting displaces one that a new leader had to keep, it's rejected for
  that. `reorder` waits for a position where the leader has nothing to keep.
- In `hide` and `rewrite`, the liar is always B, even with `--chaos`, and an honest board has
  committed on its vote before it claims to lead.

### What's printed
- Ticks and waits are printed without commas.
- The outages of a play, of `--chaos` and of a redraw count from the first request. The schedule's
  are printed after them, in the order of their lines.
- Only the line that asks for a setting shows that it's urgent, and a repeat counts with or without
  the mark. "Longest urgent wait" covers just the marked requests, and not those that they take
  along.
- A story ends with each message that's still held, and what for, unless its sender was exposed.
- A closed pipe, as after `| head`, counts as lost output.
