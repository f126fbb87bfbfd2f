# Notes

## Open questions about the spec
- **What happens to a board after it's caught lying?** The spec only says that the claim is
  rejected. Here nothing that the board stamps from then on is processed, and the other two carry
  on without it. There's no way to readmit it.
- **Where do settings come from?** The spec doesn't say. Here an honest operator asks all three
  boards for them, and the boards agree on their order, which needn't be the order of asking.
- **Does the leader's proposal count as a vote?** Here it does. Otherwise one silent follower
  could stop everything.

## Rules that must always hold
1. The two honest boards never commit different settings at one position, and a commit is never
   taken back.
2. A counter never gives two messages the same number, and never skips one.
3. A message waits until all its sender's lower numbers are seen.
4. A leadership claim that hides a numbered message is rejected, and the hidden message is named.
5. A setting is committed only on matching votes from two different boards.
6. Only settings that the operator asked for are committed, each at most once.
7. One liar can't stop the honest boards from committing every setting, or get one of them
   accused.
