== invent: A proposes a setting that nobody asked for ==
tick
   0  The operator asks for brake=100
   0  The operator asks for brake=99
   3  A sends A#0 (proposal of brake=98 at position 0, view 0)
   5  B holds A#0 until the operator asks for brake=98
   6  C holds A#0 until the operator asks for brake=98
  21  B sends B#0 (move to view 1), accounting for nothing
  21  C sends C#0 (move to view 1), accounting for nothing
  23  B sends B#1 (claim to lead view 1, backed by C#0), accounting for B#0
  25  C commits brake=100 at position 0, on votes B#2 and C#1
  27  B commits brake=100 at position 0, on votes B#2 and C#1
  29  C commits brake=99 at position 1, on votes B#3 and C#2
  30  B commits brake=99 at position 1, on votes B#3 and C#2

position  B           C
0         brake=100   brake=100
1         brake=99    brake=99

At the end, B holds A#0 until the operator asks for brake=98.
At the end, C holds A#0 until the operator asks for brake=98.
Final levels: brake=99.
Longest wait: 30 ticks, for brake=99.
B and C agree on 2 settings.
