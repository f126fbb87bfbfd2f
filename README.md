# Three Boards and Honest Counters

This program shows how three controller boards can agree on output settings, such as fan=40, while
one of them lies. That usually takes four. Here each board has a trusted counter, which gives every
message the next number, so a liar can't tell two boards different things under one number, or leave
a message out unnoticed. The program simulates the boards and their network, has one board tell a
lie, and prints the story of what the other two make of it. Each kind of lie is called a *play*.

## Running it
Run these commands from the top of the project. The first builds the program.

    stet build -o tmp/boards
    tmp/boards                           # plays every lie in turn
    tmp/boards hide -n 1                 # plays one, with one made-up setting to agree on
    tmp/boards equivocate --verbose      # shows every message
    tmp/boards --chaos --seed 7 -n 8     # the seed picks the liar, its timing and the outages
    tmp/boards --schedule test/kiln.txt  # asks for the settings in a file
    tmp/boards --help                    # lists the options and the plays

## Reading a story
The boards are A, B and C, and an honest *operator* asks all three for each setting. A story uses
these words, and counts its messages, positions and views from 0:

- A *tick* is a step of simulated time.
- *B#0* is the message that B's counter numbered 0.
- A *position* is a place in the list of settings that the boards are agreeing on. A board *commits*
  a setting there, for good, once it has matching votes from two boards.
- A *view* is a period with one leader. A leads view 0, B view 1 and C view 2, and so on in turn.
  The leader's proposal is the first vote for a setting, and either follower can give the second.
- A board that gives up on the leader *moves* to the next view, whose leader then *claims* it. Both
  messages have to *account for* all that their sender has numbered so far, by listing it.
- A board *holds* a message until it has what that message relies on. It *rejects* one that breaks a
  rule, which *exposes* the sender as a liar.

In the story that `tmp/boards hide -n 1` prints, B votes where only A can see it. It then claims to
lead and accounts for nothing, as if it had never voted. But its claim is B#1, so C knows that there
must be a B#0, and waits for it.

    == hide: B helps to commit a setting, then claims leadership and hides its vote ==
    The link between A and C is down from tick 0 until tick 40.
    tick
       6  B sends B#0 (vote for fan=40 at position 0, view 0) to A only
       9  A commits fan=40 at position 0, on votes A#0 and B#0
      21  C sends C#0 (move to view 1), accounting for nothing
      23  B sends B#1 (claim to lead view 1, backed by C#0), accounting for nothing
      24  A REJECTS B#1: it hides B#0 (vote for fan=40 at position 0, view 0)
      24  C holds B#1 until it has accepted B#0
      43  C commits fan=40 at position 0, on votes A#0 and B#0
      43  C REJECTS B#1: it hides B#0 (vote for fan=40 at position 0, view 0)

    position  A           C
    0         fan=40      fan=40

    Exposed by A and C: B#1 hides B#0 (vote for fan=40 at position 0, view 0).
    A and C agree on 1 setting.

## Exit codes, time and memory
The exit code is 0 if the honest boards committed every setting in order and agree, and 1 if not,
which would be a bug. It's 2 for a wrong option or schedule, 3 if output was lost, and 102 if memory
was refused.

Time and memory grow in step with the count of settings: a play of 100,000 takes a second or a few,
and about 750 MB, wherever its outages fall. Each change of leader in a story adds to that, since
there are no checkpoints, and its accounts list the whole history so far. That's up to 4 MB of text
at that size, so hundreds of them need gigabytes, unless you use `--levels`.

## Your own schedule
Each line of a schedule starts with a tick, and either asks for a setting or takes down the link
between two boards, which is called an *outage*. This is test/kiln.txt:

    # Warm up, ease off, then stop.
    0 heater=100
    0 heater=60
    12 fan=40
    150 heater=0
    10 down B C until 60

A line ends at LF, at CR LF or at a lone CR, and a UTF-8 byte order mark at the very start of the
file is ignored. Put everything in one file, since a second `--schedule` is refused.

Ticks run from 0 to 1,000,000, an output's name is 1 to 16 letters from a to z, and a level is 0 to
100. Requests are asked in order of tick, and then of line. `--schedule` works in any play, but not
with `-n`. The story shows each request, and ends with the final levels and the longest wait.
`--levels` shortens it, so that `tmp/boards reorder --schedule test/kiln.txt --levels` prints:

    == reorder: A proposes a setting ahead of an earlier one for the same output ==
    fan: 40
    heater: 100, 60, 0
    B and C agree on 4 settings.

With or without a schedule, one output's settings are committed in the order asked. Different
outputs may go in any order. So a lying leader can put one output off while others keep it busy,
since any commit restarts the boards' timers.

### Urgent requests
A request that ends with the word `urgent` jumps the queue:

    10 heater=0 urgent

An honest leader proposes the urgent requests that have reached it ahead of the ordinary ones, and
each kind in the order that they reached it. The story says "The operator urgently asks for
heater=0", and adds a line such as "Longest urgent wait: 8 ticks, for heater=0."

An urgent request never overtakes an earlier one for its own output, which would then undo it. It
takes those along, and they go just before it. So a long backlog for that output still delays it,
and any urgent request behind it. A proposal that's already sent isn't withdrawn, and a leader that
passes over an urgent request isn't exposed.

## The plays
| Play | The liar | The honest boards |
|-|-|-|
| `honest` | There's none | commit |
| `silence` | stops speaking while it leads | time out, and change leader |
| `equivocate` | proposes a different setting to each follower | reject the one with the higher number |
| `forge` | uses one number for two proposals | drop the one that wasn't stamped |
| `skip` | buries a proposal, and sends the next | wait at the gap, and change leader |
| `invent` | proposes a setting that nobody asked for | don't vote, and change leader |
| `replay` | proposes a committed setting again | reject it |
| `misvote` | votes for a setting that wasn't proposed | reject the vote |
| `backdate` | leaves a view, and then votes in it | reject the vote |
| `hide` | claims leadership, and hides its vote | reject the claim, and name the vote |
| `rewrite` | takes over, and proposes against its vote | reject the proposal |
| `reorder` | proposes a setting ahead of an earlier one | reject it, and name the earlier one |
| `babble` | sends random messages that break no rule | commit anyway |

## How it works
The protocol is a small relative of MinBFT. A new leader claims its view with its own account,
backed by that of another board which has moved there. It has to keep the latest vote that the two
accounts show at each position. Any two boards include one that voted for each commit, and its
counter stops it from hiding that vote, so no commit can be undone.

The counter has fixed what each number stands for, so a true account is stored as just "all my lower
numbers". A liar may write out any list in its place, which is compared with what it really sent.

The operator numbers each output's requests, so a board can put them back in order, and can tell
when a proposal is out of turn.

## What's proved
These hold for runs of any length, whatever a liar stamps or forges, and however messages are
delayed, repeated or lost.

### Commits
- No two boards commit different settings at one position, and no commit is taken back.
- Each commit has matching votes from two different boards in one view. Once a board accepts a
  follower's vote, it has committed that position.
- A board commits only what it was asked for, and each request at most once. No message from a board
  can stand in for the operator's request.
- A board never commits a request before every earlier one for that output, in whatever order they
  reach it. Once an output's last request is committed, nothing sets it again.

### Messages
- A counter gives out its numbers in order, and never vouches for two messages with one number.
- A message isn't accepted until all its sender's lower numbers have been.
- A board keeps every genuine message from a sender that it hasn't exposed. Once the lower numbers
  are accepted, the message is rejected if it breaks a rule (src/offenses.stet lists them).
  Otherwise it's accepted as soon as the board has what it relies on: the message that it cites, the
  earlier commits, or the request and those before it for its output.
- A leadership claim or a move to a new view that hides a numbered message is never accepted. A
  board rejects it as soon as it has seen the lower numbers, accepted or not, unless it has already
  exposed the sender. The rejection names every hidden message, and no others.
- Any earlier message or commit that a rejection names is real. If a proposal is rejected for
  overtaking, the request that's named is the earliest that it overtook.
- No board ever rejects an honest board's message. An honest board accepts each of its own at once,
  and hands it to the simulator to send.

### Leaders
- Each board is the leader of one of any three views in a row.
- When an honest leader proposes, it picks the oldest urgent request that's waiting, or the next
  request that has to go before that one for its output. If none is urgent, it picks the oldest
  ordinary one. The only exception is a new leader that repeats an earlier vote at that position.

### Each board
- It reports each of its commits once and in order, one rejection for each board that it exposes,
  and no other commit or rejection.
- No message or request makes it panic or loop forever. Nor does choosing what to say, if it's
  honest, short of reaching view 2^56.

### Where the proofs stop
- They cover the boards and their counters, up to the events that a board hands to the simulator.
  Which request is earlier, and which is urgent, comes from reading the schedule, which is only
  tested. So is the order of arrival, which says which is oldest.
- They don't say that a message ever arrives, or that an honest board ever speaks. So they put no
  limit on any request's wait, even an urgent one's. Nor do they limit a run's time or memory.
- The counters are honest by construction. There's no cryptography: the simulator remembers what
  each one stamped, and a lookup stands in for checking a signature.
- An account that says "all my lower numbers" hides nothing by definition, so the claims about
  hiding are about those that are written out.

## What's only tested
- The honest boards commit every request, urgent or not, once the network recovers, and every output
  reaches its last level. That's tried on made-up settings and random schedules, against each play's
  liar and against a rogue with no script, which breaks every rule, forges the others' messages and
  never falls silent.
- A board lists its requests in the order that they reached it, apart from those that it had to set
  aside. The proof of the leader's order takes "oldest" from that list.
- No setting is committed before its tick. It's proved that the operator sends no request early, and
  that a board commits only what it has heard. The network between them is only tested.
- A schedule is read and sorted as described above, and a second one is refused.
- Each play does what its heading says, or says that it had no chance, and both honest boards expose
  the lies that the table says they reject. With enough settings the lie gets told, which is tried
  on random seeds, and with `--chaos` on seeds 1 to 500.
- A rejection gives the right reason, which is proved only for a hidden message. A board also
  reports the messages that it holds, accepts or drops.
- The timers, the network and the liars behave as NOTES.md says, and the command prints the right
  story and exits with the right code.
- A board doesn't go through its history to choose what to say, or to look at a held message again,
  and nor does a liar that keeps quiet. That's tried by counting steps after 5,000 requests.
- A run's time and memory grow in step with its requests. That's tried on random outages, with
  hundreds of changes of leader, and by timing plays of 100,000 requests in many shapes.

## What's checked on every run
The command compares the honest boards' commits with each other and with the requests, including
each output's order, and checks that an honest board accepts each of its own messages.

## Changing it
NOTES.md has the rules that must always hold, and the smaller ones that this page leaves out. A
change has to pass both of these commands:

    stet prove --thorough
    stet test --thorough --scripts

### A guide to src/
These are the rules that each board follows:
- `protocol` defines what boards say, and `counters` stamps each message with its number.
- `board` listens: it checks stamps, holds messages and exposes liars.
- `ledger` judges each message and commits settings. `verdicts` lists its answers, and
  `ledger_history` searches what it has accepted.
- `inbox` puts the operator's requests back in order, and `queue` picks the next one to propose.
- `honest` chooses what an honest board says, and when.

These have most of the proofs:
- `agreement`, `offenses` and `ledger_proofs` state and prove rules, apart from the code that keeps
  them. None of them is built into the program.
- `cluster` holds the three boards and their counters, and proves what's true of them together.

The rest is the simulator and the command:
- `requests` makes up and numbers the operator's requests, and `schedule` reads them from a file.
- `plays` lists the lies, `liar` tells them, and `babble` makes up random messages.
- `staging` picks a play's liar and network, and rehearses them to find a chance for the lie.
- `simulation` runs the boards over the `network`, and `streams` shares out a seed's random numbers.
- `main` reads the command line, and `report` tells the story in the words of `wording`.

### Where a test goes
A module's tests are beside it, in a .tests file of the same name, or at its end if they're few.
src/samples.tests and src/rogue.tests hold the helpers that they share. The command's tests are in
src/main.tests, under a heading for each subject. The scripts in test/ try the built program, and
those named speed_*.sh time it.

### Making a story's file again
Each test/NAME.out is a whole story, which src/main.tests checks with a line such as
`expect_story("kiln", "reorder --schedule test/kiln.txt")`. If a change is meant to alter a story,
build the program, run it with that line's arguments, and read what changed:

    tmp/boards reorder --schedule test/kiln.txt > test/kiln.out
    git diff test/kiln.out
