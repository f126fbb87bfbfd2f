# Notes

## Open questions about the spec
- **What happens to a board after it's caught lying?** The spec only says that the claim is
  rejected. Here nothing that the board stamps from then on is processed, and the other two carry
  on without it. There's no way to readmit it.
- **Where do settings come from?** The spec doesn't say. Here an honest operator asks all three
  boards for them, and the boards agree on their order, which needn't be the order of asking.
- **Does the leader's proposal count as a vote?** Here it does. Otherwise one silent follower
  could stop everything.
- **What if a claim hides a message that nobody ever received?** The spec says both that it waits
  for the lower number and that it's rejected. Here it waits for ever, so it's never accepted, but
  its sender isn't exposed. It could be rejected at once if its account is too short for its number.
- **May a lying leader keep putting one request off?** Here it may, since any commit restarts the
  timer. The command asks for everything at once, so that request only comes last. With an endless
  supply it could starve, unless the boards timed their oldest request instead.
- **Should `--settings` have an upper limit?** Here it has none. Each setting takes about 7 KB, and
  a count too large for memory ends the program.

## Rules that must always hold
1. The two honest boards never commit different settings at one position, and a commit is never
   taken back.
2. A counter never gives two messages the same number, and never skips one.
3. A message waits until all its sender's lower numbers are seen.
4. A leadership claim that hides a numbered message is never accepted. Once the lower numbers are
   seen, it's rejected and the hidden message is named, unless its sender was already exposed.
5. A setting is committed only on matching votes from two different boards.
6. Only settings that the operator asked for are committed, each at most once.
7. One liar can't stop the honest boards from committing every setting, or get one of them
   accused.

## Other rules that a user would notice
- Message numbers, views and positions count from 0.
- The operator asks for all the settings at tick 0. They're made up by the program, and their
  outputs and levels repeat after 404 requests, though each still counts as a request of its own. So
  the second for fan=40 is printed as `fan=40(2)`. None is for the brake, which `invent` proposes.
- A packet takes 1 to 3 ticks, or up to 8 with `--chaos`, and may arrive twice. One that's sent
  while its link is down leaves when the link comes back, so none is lost for good.
- An honest board passes each new, genuine message on to the third board, under its first sender's
  number. A liar passes nothing on.
- A board leaves a view after 20 ticks without a commit, or at once if the leader is exposed. Each
  change of view since its last commit adds 20 ticks to the wait.
- One board can't unseat a leader. If it leaves alone, it stops voting until another follows, but
  still learns of commits.
- One position is open at a time: a proposal waits until the earlier positions are committed.
- A gap, a forgery or a setting that nobody asked for exposes nobody, since a slow network or
  another board could be to blame.
- A story ends with each message that's still held, and what for, unless its sender was exposed.
- A board is exposed once, for the first offense that comes to light. What it numbered before its
  offense still counts, since the other board may have committed on it.
- Some lies need a second setting to propose. With too few, the output says that there was no
  chance.
- A run whose network gives the lie no opening is redrawn with the same liar. With `--chaos`, any
  leader that's in its way is cut off until it's replaced. Those outages are printed with the rest.
- In `silence`, the liar stops where it should have sent a proposal.
- If an invented or replayed setting displaces one that a new leader had to keep, it's rejected for
  that.
- A request that's heard again has no effect.
- In `hide` and `rewrite`, the liar is always B, even with `--chaos`, and an honest board has
  committed on its vote before it claims to lead.
- A closed pipe, as after `| head`, counts as lost output.
