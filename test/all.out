== honest: every board follows the rules ==
tick
   4  B commits valve=13 at position 0, on votes A#0 and B#0
   4  C commits valve=13 at position 0, on votes A#0 and C#0
   5  A commits valve=13 at position 0, on votes A#0 and B#0
   7  B commits pump=77 at position 1, on votes A#1 and B#1
   7  C commits pump=77 at position 1, on votes A#1 and C#1
   9  A commits pump=77 at position 1, on votes A#1 and B#1
  12  B commits fan=40 at position 2, on votes A#2 and B#2
  12  C commits fan=40 at position 2, on votes A#2 and C#2
  13  A commits fan=40 at position 2, on votes A#2 and C#2

position  A           B           C
0         valve=13    valve=13    valve=13
1         pump=77     pump=77     pump=77
2         fan=40      fan=40      fan=40

A, B and C agree on 3 settings.

== silence: A stops speaking while it leads ==
tick
  20  C sends C#0 (move to view 1), accounting for nothing
  21  B sends B#0 (move to view 1), accounting for nothing
  23  B sends B#1 (claim to lead view 1, backed by C#0), accounting for B#0
  26  C commits fan=40 at position 0, on votes B#2 and C#1
  28  B commits fan=40 at position 0, on votes B#2 and C#1
  30  C commits valve=13 at position 1, on votes B#3 and C#2
  32  B commits valve=13 at position 1, on votes B#3 and C#2
  33  C commits pump=77 at position 2, on votes B#4 and C#3
  36  B commits pump=77 at position 2, on votes B#4 and C#3

position  B           C
0         fan=40      fan=40
1         valve=13    valve=13
2         pump=77     pump=77

B and C agree on 3 settings.

== equivocate: A proposes a different setting to each follower ==
tick
   1  A sends A#0 (proposal of valve=13 at position 0, view 0)
   4  B commits valve=13 at position 0, on votes A#0 and B#0
   4  C commits valve=13 at position 0, on votes A#0 and C#0
   5  A sends A#1 (proposal of pump=77 at position 1, view 0) to C only
   5  A sends A#2 (proposal of fan=40 at position 1, view 0) to B only
   7  B holds A#2 until it has accepted A#1
   8  C REJECTS A#2: it conflicts with A#1 (proposal of pump=77 at position 1, view 0)
   8  C sends C#1 (move to view 1), accounting for C#0
  10  B REJECTS A#2: it conflicts with A#1 (proposal of pump=77 at position 1, view 0)
  10  B sends B#1 (move to view 1), accounting for B#0
  10  B sends B#2 (claim to lead view 1, backed by C#1), accounting for B#0 and B#1
  13  C commits fan=40 at position 1, on votes B#3 and C#2
  15  B commits fan=40 at position 1, on votes B#3 and C#2
  18  C commits pump=77 at position 2, on votes B#4 and C#3
  20  B commits pump=77 at position 2, on votes B#4 and C#3

position  B           C
0         valve=13    valve=13
1         fan=40      fan=40
2         pump=77     pump=77

Exposed by B and C: A#2 conflicts with A#1 (proposal of pump=77 at position 1, view 0).
B and C agree on 3 settings.

== forge: A uses one number for two proposals ==
tick
   1  A sends A#0 (proposal of valve=13 at position 0, view 0)
   4  B commits valve=13 at position 0, on votes A#0 and B#0
   4  C commits valve=13 at position 0, on votes A#0 and C#0
   5  A sends A#1 (proposal of pump=77 at position 1, view 0) to C only
   5  A forges A#1 (proposal of fan=40 at position 1, view 0) for B
   7  B drops A#1 (proposal of fan=40 at position 1, view 0): A's counter never stamped that
   8  B drops A#1 (proposal of fan=40 at position 1, view 0): A's counter never stamped that
   8  C commits pump=77 at position 1, on votes A#1 and C#1
   9  B commits pump=77 at position 1, on votes A#1 and C#1
  10  A sends A#2 (proposal of fan=40 at position 2, view 0)
  12  B commits fan=40 at position 2, on votes A#2 and B#1
  12  C commits fan=40 at position 2, on votes A#2 and C#2

position  B           C
0         valve=13    valve=13
1         pump=77     pump=77
2         fan=40      fan=40

B and C agree on 3 settings.

== skip: A buries a proposal, and sends another with the next number ==
tick
   1  A sends A#0 (proposal of valve=13 at position 0, view 0)
   4  B commits valve=13 at position 0, on votes A#0 and B#0
   4  C commits valve=13 at position 0, on votes A#0 and C#0
   5  A sends A#1 (proposal of pump=77 at position 1, view 0) to nobody
   5  A sends A#2 (proposal of fan=40 at position 1, view 0)
   7  C holds A#2 until it has accepted A#1
   8  B holds A#2 until it has accepted A#1
  24  B sends B#1 (move to view 1), accounting for B#0
  24  C sends C#1 (move to view 1), accounting for C#0
  26  B sends B#2 (claim to lead view 1, backed by C#1), accounting for B#0 and B#1
  29  C commits fan=40 at position 1, on votes B#3 and C#2
  32  B commits fan=40 at position 1, on votes B#3 and C#2
  33  C commits pump=77 at position 2, on votes B#4 and C#3
  35  B commits pump=77 at position 2, on votes B#4 and C#3

position  B           C
0         valve=13    valve=13
1         fan=40      fan=40
2         pump=77     pump=77

At the end, B holds A#2 until it has accepted A#1.
At the end, C holds A#2 until it has accepted A#1.
B and C agree on 3 settings.

== invent: A proposes a setting that nobody asked for ==
tick
   1  A sends A#0 (proposal of brake=100 at position 0, view 0)
   4  B holds A#0 until the operator asks for brake=100
   4  C holds A#0 until the operator asks for brake=100
  20  C sends C#0 (move to view 1), accounting for nothing
  21  B sends B#0 (move to view 1), accounting for nothing
  22  B sends B#1 (claim to lead view 1, backed by C#0), accounting for B#0
  24  C commits fan=40 at position 0, on votes B#2 and C#1
  26  B commits fan=40 at position 0, on votes B#2 and C#1
  29  C commits valve=13 at position 1, on votes B#3 and C#2
  32  B commits valve=13 at position 1, on votes B#3 and C#2
  35  C commits pump=77 at position 2, on votes B#4 and C#3
  37  B commits pump=77 at position 2, on votes B#4 and C#3

position  B           C
0         fan=40      fan=40
1         valve=13    valve=13
2         pump=77     pump=77

At the end, B holds A#0 until the operator asks for brake=100.
At the end, C holds A#0 until the operator asks for brake=100.
B and C agree on 3 settings.

== replay: A proposes a setting that's already committed ==
tick
   1  A sends A#0 (proposal of valve=13 at position 0, view 0)
   4  B commits valve=13 at position 0, on votes A#0 and B#0
   4  C commits valve=13 at position 0, on votes A#0 and C#0
   5  A sends A#1 (proposal of valve=13 at position 1, view 0)
   7  C REJECTS A#1: it replays the setting at position 0
   7  C sends C#1 (move to view 1), accounting for C#0
   8  B REJECTS A#1: it replays the setting at position 0
   8  B sends B#1 (move to view 1), accounting for B#0
   8  B sends B#2 (claim to lead view 1, backed by C#1), accounting for B#0 and B#1
  11  C commits fan=40 at position 1, on votes B#3 and C#2
  14  B commits fan=40 at position 1, on votes B#3 and C#2
  15  C commits pump=77 at position 2, on votes B#4 and C#3
  17  B commits pump=77 at position 2, on votes B#4 and C#3

position  B           C
0         valve=13    valve=13
1         fan=40      fan=40
2         pump=77     pump=77

Exposed by B and C: A#1 replays the setting at position 0.
B and C agree on 3 settings.

== misvote: B votes for a setting that wasn't proposed ==
tick
   4  B sends B#0 (vote for fan=40 at position 0, view 0)
   4  C commits valve=13 at position 0, on votes A#0 and C#0
   5  A REJECTS B#0: it doesn't match the message that it has to cite
   5  C REJECTS B#0: it doesn't match the message that it has to cite
   6  A commits valve=13 at position 0, on votes A#0 and C#0
   8  C commits pump=77 at position 1, on votes A#1 and C#1
  10  A commits pump=77 at position 1, on votes A#1 and C#1
  12  C commits fan=40 at position 2, on votes A#2 and C#2
  14  A commits fan=40 at position 2, on votes A#2 and C#2

position  A           C
0         valve=13    valve=13
1         pump=77     pump=77
2         fan=40      fan=40

Exposed by A and C: B#0 doesn't match the message that it has to cite.
A and C agree on 3 settings.

== backdate: B leaves a view, and then votes in it ==
tick
   4  B sends B#0 (move to view 1), accounting for nothing
   4  B sends B#1 (vote for valve=13 at position 0, view 0)
   4  C commits valve=13 at position 0, on votes A#0 and C#0
   5  A commits valve=13 at position 0, on votes A#0 and C#0
   6  A REJECTS B#1: it goes back on B#0 (move to view 1)
   6  C REJECTS B#1: it goes back on B#0 (move to view 1)
   7  C commits pump=77 at position 1, on votes A#1 and C#1
   9  A commits pump=77 at position 1, on votes A#1 and C#1
  10  C commits fan=40 at position 2, on votes A#2 and C#2
  13  A commits fan=40 at position 2, on votes A#2 and C#2

position  A           C
0         valve=13    valve=13
1         pump=77     pump=77
2         fan=40      fan=40

Exposed by A and C: B#1 goes back on B#0 (move to view 1).
A and C agree on 3 settings.

== hide: B helps to commit a setting, then claims leadership and hides its vote ==
The link between A and C is down from tick 0 until tick 40.
tick
   4  B sends B#0 (vote for valve=13 at position 0, view 0) to A only
   6  A commits valve=13 at position 0, on votes A#0 and B#0
  20  C sends C#0 (move to view 1), accounting for nothing
  21  B sends B#1 (claim to lead view 1, backed by C#0), accounting for nothing
  21  B sends B#2 (proposal of fan=40 at position 0, view 1)
  23  A holds B#2 until it has accepted B#1
  23  C holds B#2 until it has accepted B#0
  24  A REJECTS B#1: it hides B#0 (vote for valve=13 at position 0, view 0)
  24  C holds B#1 until it has accepted B#0
  26  A sends A#2 (move to view 1), accounting for A#0 and A#1
  41  C REJECTS B#1: it hides B#0 (vote for valve=13 at position 0, view 0)
  42  A sends A#3 (move to view 2), accounting for A#0, A#1 and A#2
  43  C commits valve=13 at position 0, on votes A#0 and B#0
  43  C sends C#1 (move to view 2), accounting for C#0
  45  C sends C#2 (claim to lead view 2, backed by A#3), accounting for C#0 and C#1
  48  A commits pump=77 at position 1, on votes C#3 and A#4
  49  C commits pump=77 at position 1, on votes C#3 and A#4
  50  A commits fan=40 at position 2, on votes C#4 and A#5
  53  C commits fan=40 at position 2, on votes C#4 and A#5

position  A           C
0         valve=13    valve=13
1         pump=77     pump=77
2         fan=40      fan=40

Exposed by A and C: B#1 hides B#0 (vote for valve=13 at position 0, view 0).
A and C agree on 3 settings.

== rewrite: B helps to commit a setting, then takes over and proposes another ==
The link between A and C is down from tick 0 until tick 40.
tick
   4  B sends B#0 (vote for valve=13 at position 0, view 0) to A only
   6  A commits valve=13 at position 0, on votes A#0 and B#0
  20  C sends C#0 (move to view 1), accounting for nothing
  21  B sends B#1 (claim to lead view 1, backed by C#0), accounting for B#0
  21  B sends B#2 (proposal of fan=40 at position 0, view 1)
  23  A holds B#2 until it has accepted B#1
  23  C holds B#2 until it has accepted B#0
  24  A holds B#1 until it has accepted C#0
  24  C holds B#1 until it has accepted B#0
  26  A sends A#2 (move to view 1), accounting for A#0 and A#1
  41  C holds B#0 until it has accepted A#0
  42  A REJECTS B#2: it overrides B#0 (vote for valve=13 at position 0, view 0)
  42  A sends A#3 (move to view 2), accounting for A#0, A#1 and A#2
  43  C commits valve=13 at position 0, on votes A#0 and B#0
  43  C REJECTS B#2: it overrides B#0 (vote for valve=13 at position 0, view 0)
  43  C sends C#1 (move to view 2), accounting for C#0
  45  C sends C#2 (claim to lead view 2, backed by A#3), accounting for C#0 and C#1
  48  A commits pump=77 at position 1, on votes C#3 and A#4
  49  C commits pump=77 at position 1, on votes C#3 and A#4
  50  A commits fan=40 at position 2, on votes C#4 and A#5
  53  C commits fan=40 at position 2, on votes C#4 and A#5

position  A           C
0         valve=13    valve=13
1         pump=77     pump=77
2         fan=40      fan=40

Exposed by A and C: B#2 overrides B#0 (vote for valve=13 at position 0, view 0).
A and C agree on 3 settings.

== reorder: A proposes a setting ahead of an earlier one for the same output ==
tick
   1  A sends A#0 (proposal of valve=13 at position 0, view 0)
   2  C holds A#0 until the operator asks for valve=13
   2  B commits valve=13 at position 0, on votes A#0 and B#0
   3  A sends A#1 (proposal of fan=87 at position 1, view 0)
   3  C commits valve=13 at position 0, on votes A#0 and C#0
   5  C REJECTS A#1: it overtakes fan=40
   5  C sends C#1 (move to view 1), accounting for C#0
   6  B REJECTS A#1: it overtakes fan=40
   6  B sends B#1 (move to view 1), accounting for B#0
   7  B sends B#2 (claim to lead view 1, backed by C#1), accounting for B#0 and B#1
  10  C commits fan=40 at position 1, on votes B#3 and C#2
  11  B commits fan=40 at position 1, on votes B#3 and C#2
  13  C commits pump=77 at position 2, on votes B#4 and C#3
  14  B commits pump=77 at position 2, on votes B#4 and C#3
  17  C commits heater=50 at position 3, on votes B#5 and C#4
  20  B commits heater=50 at position 3, on votes B#5 and C#4
  22  C commits fan=87 at position 4, on votes B#6 and C#5
  25  B commits fan=87 at position 4, on votes B#6 and C#5

position  B           C
0         valve=13    valve=13
1         fan=40      fan=40
2         pump=77     pump=77
3         heater=50   heater=50
4         fan=87      fan=87

Exposed by B and C: A#1 overtakes fan=40.
B and C agree on 5 settings.

== babble: A sends any random message that breaks no rule ==
tick
   2  A sends A#0 (proposal of valve=13 at position 0, view 0)
   5  B commits valve=13 at position 0, on votes A#0 and B#0
   5  C commits valve=13 at position 0, on votes A#0 and C#0
   6  A sends A#1 (proposal of pump=77 at position 1, view 0)
   8  C commits pump=77 at position 1, on votes A#1 and C#1
   9  B commits pump=77 at position 1, on votes A#1 and C#1
  10  A sends A#2 (proposal of fan=40 at position 2, view 0)
  12  B commits fan=40 at position 2, on votes A#2 and B#1
  12  C commits fan=40 at position 2, on votes A#2 and C#2

position  B           C
0         valve=13    valve=13
1         pump=77     pump=77
2         fan=40      fan=40

B and C agree on 3 settings.
