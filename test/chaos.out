== equivocate: B proposes a different setting to each follower ==
The link between B and C is down from tick 37 until tick 44.
The link between A and B is down from tick 0 until tick 24.
The link between A and C is down from tick 0 until tick 24.
tick
  21  B sends B#0 (move to view 1), accounting for nothing
  21  C sends C#0 (move to view 1), accounting for nothing
  22  A sends A#1 (move to view 1), accounting for A#0
  22  B sends B#1 (claim to lead view 1, backed by C#0) to C only, accounting for B#0
  22  B sends B#2 (proposal of fan=40 at position 0, view 1) to A only
  22  B sends B#3 (proposal of pump=77 at position 0, view 1) to C only
  23  C holds B#3 until it has accepted B#0
  24  C holds B#1 until it has accepted B#0
  25  A holds B#2 until it has accepted B#0
  25  A holds B#3 until it has accepted B#0
  27  A holds B#1 until it has accepted C#0
  27  C REJECTS B#3: it conflicts with B#2 (proposal of fan=40 at position 0, view 1)
  27  C sends C#1 (move to view 2), accounting for C#0
  28  A REJECTS B#3: it conflicts with B#2 (proposal of fan=40 at position 0, view 1)
  28  A sends A#2 (move to view 2), accounting for A#0 and A#1
  30  C sends C#2 (claim to lead view 2, backed by A#2), accounting for C#0 and C#1
  34  A commits fan=40 at position 0, on votes C#3 and A#3
  37  C commits fan=40 at position 0, on votes C#3 and A#3
  38  A commits pump=77 at position 1, on votes C#4 and A#4
  41  C commits pump=77 at position 1, on votes C#4 and A#4

position  A           C
0         fan=40      fan=40
1         pump=77     pump=77

Exposed by A and C: B#3 conflicts with B#2 (proposal of fan=40 at position 0, view 1).
A and C agree on 2 settings.
