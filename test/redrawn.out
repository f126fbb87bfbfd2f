== skip: B buries a proposal, and sends another with the next number ==
The link between A and B is down from tick 33 until tick 49.
The link between A and B is down from tick 0 until tick 22.
The link between A and C is down from tick 0 until tick 22.
tick
  20  A sends A#1 (move to view 1), accounting for A#0
  20  B sends B#0 (move to view 1) to A only, accounting for nothing
  20  C sends C#0 (move to view 1), accounting for nothing
  22  B sends B#1 (claim to lead view 1, backed by C#0), accounting for B#0
  22  B sends B#2 (proposal of fan=40 at position 0, view 1) to nobody
  22  B sends B#3 (proposal of pump=77 at position 0, view 1) to C only
  23  A holds B#1 until it has accepted B#0
  24  C holds B#1 until it has accepted B#0
  24  C holds B#3 until it has accepted B#0
  26  A holds B#3 until it has accepted B#2
  62  A sends A#2 (move to view 2), accounting for A#0 and A#1
  63  C sends C#1 (move to view 2), accounting for C#0
  63  C sends C#2 (claim to lead view 2, backed by A#2), accounting for C#0 and C#1
  65  A commits fan=40 at position 0, on votes C#3 and A#3
  66  C commits fan=40 at position 0, on votes C#3 and A#3
  68  A commits pump=77 at position 1, on votes C#4 and A#4
  70  C commits pump=77 at position 1, on votes C#4 and A#4

position  A           C
0         fan=40      fan=40
1         pump=77     pump=77

At the end, A holds B#3 until it has accepted B#2.
At the end, C holds B#3 until it has accepted B#2.
A and C agree on 2 settings.
