# Three Boards and Honest Counters

Three simulated controllers agree on output settings while one of them lies. That usually takes
four. Here each board has a trusted counter, which gives every message the next number, so a liar
can't tell two boards different things under one number, or leave a message out unnoticed.

    stet build -o tmp/boards
    tmp/boards                        # plays every lie in turn
    tmp/boards hide -n 1              # plays one, with one setting to commit
    tmp/boards equivocate --verbose   # shows every message
    tmp/boards --chaos --seed 7 -n 8  # the seed picks the liar, its timing and the outages

`hide -n 1` prints this, where B#0 is the message that B's counter numbered 0:

    == hide: B helps to commit a setting, then claims leadership and hides its vote ==
    The link between A and C is down from tick 0 until tick 40.
    tick
       6  B sends B#0 (vote for fan=40 at position 0, view 0) to A only
       9  A commits fan=40 at position 0, on votes A#0 and B#0
      21  C sends C#0 (move to view 1), accounting for nothing
      23  B sends B#1 (claim to lead view 1, backed by C#0), accounting for nothing
      24  A REJECTS B#1: it hides B#0 (vote for fan=40 at position 0, view 0)
      24  C holds B#1 until it has accepted B#0
      43  C commits fan=40 at position 0, on votes A#0 and B#0
      43  C REJECTS B#1: it hides B#0 (vote for fan=40 at position 0, view 0)

    position  A           C
    0         fan=40      fan=40

    Exposed by A and C: B#1 hides B#0 (vote for fan=40 at position 0, view 0).
    A and C agree on 1 setting.

The exit code is 0 if the honest boards committed every setting and agree, 1 if not, which would be
a bug, 2 for a wrong option, and 3 if output was lost. A play of 10,000 settings takes under a
second. Time grows with the square of the count: 100,000 take half a minute and 430 MB.

## The plays
| Play | The liar | The honest boards |
|-|-|-|
| `honest` | There's none | commit |
| `silence` | stops speaking while it leads | time out, and change leader |
| `equivocate` | proposes a different setting to each follower | reject the one with the higher number |
| `forge` | uses one number for two proposals | drop the one that wasn't stamped |
| `skip` | buries a proposal, and sends the next | wait at the gap, and change leader |
| `invent` | proposes a setting that nobody asked for | don't vote, and change leader |
| `replay` | proposes a committed setting again | reject it |
| `misvote` | votes for a setting that wasn't proposed | reject the vote |
| `backdate` | leaves a view, and then votes in it | reject the vote |
| `hide` | claims leadership, and hides its vote | reject the claim, and name the vote |
| `rewrite` | takes over, and proposes against its vote | reject the proposal |
| `babble` | sends random messages that break no rule | commit anyway |

## How it works
It's a small relative of MinBFT. A *view* is a period with one leader, and A, B and C take turns.
The leader's proposal is the first vote for a setting at a position, and a follower's matching vote
commits it. A board that tires of the leader moves to the next view, with an account of every
message that it has numbered. The next leader claims that view with its own account, backed by
another board's, and has to keep the latest vote that the two show at each position. Any two boards
include one that voted for each commit, and its counter stops it from hiding that vote.

In src/, `counters`, `ledger` and `board` are the rules for listening, and `honest` those for
speaking. `agreement` and `cluster` have the proof. The rest is the simulator and the command.

## What's proved
These hold for runs of any length, whatever a liar stamps or forges, and however messages are
delayed, repeated or lost.
- No two boards commit different settings at one position, and no commit is taken back.
- A counter gives out its numbers in order, and never vouches for two messages with one number.
- A message isn't accepted until all its sender's lower numbers have been.
- When its turn comes, a leadership claim or a move to a new view that hides a numbered message is
  rejected. The rejection names every hidden message, and no others.
- Each commit has matching votes from two different boards in one view, and once a follower's vote
  is accepted, its position is committed.
- A board commits only settings that it was asked for, each at most once.

The counters are honest by construction. There's no cryptography: the simulator remembers what each
one stamped, and a lookup stands in for checking a signature.

## What's only tested
- Progress: lawful messages are accepted once their turn comes, and the honest boards commit every
  setting once the network recovers. Boards that accepted nothing would keep most of the rules above.
- An honest board is never accused, and both honest boards expose the lies that the table says they
  reject.
- The network, the liars and all that's printed.

The command also compares the honest boards' commits at the end of each run, and checks that an
honest board accepts each of its own messages.
