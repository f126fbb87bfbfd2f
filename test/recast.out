== reorder: A proposes a setting ahead of an earlier one for the same output ==
The link between B and C is down from tick 54 until tick 96.
The link between B and C is down from tick 50 until tick 66.
The link between A and B is down from tick 68 until tick 88.
The link between A and C is down from tick 51 until tick 76.
tick
  19  The operator asks for brake=100
  19  The operator asks for brake=0
  23  A sends A#0 (proposal of brake=0 at position 0, view 0) to B only
  24  B REJECTS A#0: it overtakes brake=100
  24  B sends B#0 (move to view 1), accounting for nothing
  25  C REJECTS A#0: it overtakes brake=100
  25  C sends C#0 (move to view 1), accounting for nothing
  26  B sends B#1 (claim to lead view 1, backed by C#0), accounting for B#0
  31  C commits brake=100 at position 0, on votes B#2 and C#1
  34  B commits brake=100 at position 0, on votes B#2 and C#1
  39  C commits brake=0 at position 1, on votes B#3 and C#2
  44  B commits brake=0 at position 1, on votes B#3 and C#2

position  B           C
0         brake=100   brake=100
1         brake=0     brake=0

Exposed by B and C: A#0 overtakes brake=100.
Final levels: brake=0.
Longest wait: 25 ticks, for brake=0.
B and C agree on 2 settings.
