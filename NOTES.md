# Notes

## Open questions about the spec
None.

## Rules that must always hold
1. The two honest boards never commit different settings at one position, and a commit is never
   taken back.
2. A counter never gives two messages the same number, and never skips one.
3. A message waits until all its sender's lower numbers are seen.
4. A leadership claim that hides a numbered message is never accepted. Once the lower numbers are
   seen, it's rejected and the hidden message is named, unless its sender was already exposed.
5. A setting is committed only on matching votes from two different boards.
6. Only settings that the operator asked for are committed, each at most once.
7. One liar can't stop the honest boards from committing every setting, urgent or not, or get one of
   them accused.
8. No honest board commits a setting, even an urgent one, before every earlier request for that
   output, so every output ends on the last level asked for it.
9. No setting is committed before the tick at which it's asked for.
10. Every request and outage that's given is read, or the run is refused.
11. A play of 100,000 requests with only a handful of changes of leader takes seconds, wherever the
    outages fall. That includes its rehearsals, which may change leader far more often.

## Other rules that a user would notice
- Message numbers, views and positions count from 0.
- The operator is honest, and asks all three boards.
- Without a schedule, all the settings are asked for at tick 0. They're made up by the program, and
  their outputs and levels repeat after 404 requests. `--settings` has no upper limit.
- `invent` proposes brake=100. If the schedule asks for that, it takes the highest level of the
  brake that's never asked for, and failing that makes up an output, such as `brakea`.
- In a schedule, blanks before the first word are ignored, even before a #. A comment can't follow
  other words. Numbers are plain digits, and boards are capitals. An outage ends by tick 1,000,000.
- CR LF is one line ending, so LF CR is two.
- A repeated option other than `--schedule` takes its last value.
- A play's own outages, and those of `--chaos`, count from the first request. The schedule's are
  printed after them, in the order of their lines.
- Ticks and waits are printed without commas.
- A request that reaches a board ahead of an earlier one for its output is set aside until that one
  arrives. Till then the board acts as if it hadn't been asked.
- An honest leader proposes the urgent requests that have reached it ahead of the ordinary ones, and
  each kind in the order that they reached it. One that was set aside counts from its release.
- Urgency never withdraws a proposal, or displaces a setting that a new leader has to keep.
- A leader that passes over an urgent request isn't exposed for that.
- `urgent` is a request's third and last word, in lower case. Only the line that asks for a setting
  shows the mark, and a repeat counts with or without it.
- "Longest urgent wait" covers just the marked requests, and not those that they take along.
- An account lists the whole history. There are no checkpoints.
- The leader's proposal counts as one of the two votes.
- A packet takes 1 to 3 ticks, or up to 8 with `--chaos`, and may arrive twice. One that's sent
  while its link is down leaves when the link comes back, so none is lost for good.
- An honest board passes each new, genuine message on to the third board, under its first sender's
  number. A liar passes nothing on.
- A board leaves a view after 20 ticks without a commit, or at once if the leader is exposed. Each
  change of view since its last commit adds 20 ticks to the wait.
- One board can't unseat a leader. If it leaves alone, it stops voting until another follows, but
  still learns of commits.
- One position is open at a time: a proposal waits until the earlier positions are committed.
- A gap, a forgery or a setting that nobody asked for exposes nobody, since a slow network or
  another board could be to blame.
- A story ends with each message that's still held, and what for, unless its sender was exposed.
- A board is exposed once, for the first offense that comes to light. What it numbered before its
  offense still counts, since the other board may have committed on it.
- Nothing that an exposed board stamps after its offense is processed, and it's never readmitted.
- A claim that hides a message which nobody ever received waits for ever, and exposes nobody.
- Some lies need a second setting to be waiting, and `reorder` needs two for one output. Otherwise
  the output says that there was no chance.
- A run whose network gives the lie no opening is redrawn with the same liar. With `--chaos`, any
  leader that's in its way is cut off until it's replaced. Those outages are printed with the rest.
  If that liar still has no early chance, the play's usual one is tried too. A longer schedule gets
  fewer redraws, so a rare opening late in it may be missed.
- In `silence`, the liar stops where it should have sent a proposal.
- If an invented or replayed setting displaces one that a new leader had to keep, it's rejected for
  that. `reorder` waits for a position where the leader has nothing to keep.
- A request that's heard again has no effect.
- In `hide` and `rewrite`, the liar is always B, even with `--chaos`, and an honest board has
  committed on its vote before it claims to lead.
- A closed pipe, as after `| head`, counts as lost output.
