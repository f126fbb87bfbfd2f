== hide: B helps to commit a setting, then claims leadership and hides its vote ==
The link between A and C is down from tick 0 until tick 40.
The link between A and B is down from tick 2 until tick 900.
The link between B and C is down from tick 2 until tick 900.
tick
   0  The operator asks for fan=1
  21  B sends B#0 (move to view 1), accounting for nothing
  21  C sends C#0 (move to view 1), accounting for nothing
  22  A sends A#1 (move to view 1), accounting for A#0
  80  C sends C#1 (move to view 2), accounting for C#0
  82  A sends A#2 (move to view 2), accounting for A#0 and A#1
  84  C sends C#2 (claim to lead view 2, backed by A#2), accounting for C#0 and C#1
  86  A commits fan=1 at position 0, on votes C#3 and A#3
  87  C commits fan=1 at position 0, on votes C#3 and A#3
 901  B sends B#1 (claim to lead view 1, backed by C#0), accounting for B#0
 901  B sends B#2 (proposal of fan=1 at position 0, view 1)
 902  B sends B#3 (move to view 2), accounting for B#0, B#1 and B#2

position  A           C
0         fan=1       fan=1

B found no chance to tell this lie.
Final levels: fan=1.
Longest wait: 87 ticks, for fan=1.
A and C agree on 1 setting.
