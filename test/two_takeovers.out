== honest: every board follows the rules ==
The link between A and B is down from tick 0 until tick 30.
The link between A and C is down from tick 0 until tick 30.
The link between A and B is down from tick 100 until tick 130.
The link between B and C is down from tick 100 until tick 130.
tick
   0  The operator asks for fan=1
  21  B sends B#0 (move to view 1), accounting for nothing
  21  C sends C#0 (move to view 1), accounting for nothing
  22  A sends A#1 (move to view 1), accounting for A#0
  23  B sends B#1 (claim to lead view 1, backed by C#0), accounting for B#0
  26  C commits fan=1 at position 0, on votes B#2 and C#1
  27  B commits fan=1 at position 0, on votes B#2 and C#1
  32  A commits fan=1 at position 0, on votes B#2 and C#1
 100  The operator asks for fan=2
 121  A sends A#2 (move to view 2), accounting for A#0 and A#1
 121  C sends C#2 (move to view 2), accounting for C#0 and C#1
 122  B sends B#4 (move to view 2), accounting for B#0, B#1, B#2 and B#3
 123  C sends C#3 (claim to lead view 2, backed by A#2), accounting for C#0, C#1 and C#2
 124  A commits fan=2 at position 1, on votes C#4 and A#3
 125  C commits fan=2 at position 1, on votes C#4 and A#3
 133  B commits fan=2 at position 1, on votes C#4 and A#3

position  A           B           C
0         fan=1       fan=1       fan=1
1         fan=2       fan=2       fan=2

Final levels: fan=2.
Longest wait: 33 ticks, for fan=2.
A, B and C agree on 2 settings.
