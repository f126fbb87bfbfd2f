== backdate: B leaves a view, and then votes in it ==
The link between A and C is down from tick 46 until tick 87.
The link between B and C is down from tick 14 until tick 60.
The link between B and C is down from tick 43 until tick 52.
tick
   2  A sends A#0 (proposal of fan=40 at position 0, view 0)
   2  A accepts A#0
   7  B sends B#0 (move to view 1), accounting for nothing
   7  B sends B#1 (vote for fan=40 at position 0, view 0)
   8  C accepts A#0
   8  A accepts B#0
   8  A REJECTS B#1: it goes back on B#0 (move to view 1)
   8  C sends C#0 (vote for fan=40 at position 0, view 0)
   8  C accepts C#0
   8  C commits fan=40 at position 0, on votes A#0 and C#0
  12  C holds B#1 until it has accepted B#0
  13  C accepts B#0
  13  C REJECTS B#1: it goes back on B#0 (move to view 1)
  14  A accepts C#0
  14  A commits fan=40 at position 0, on votes A#0 and C#0

position  A           C
0         fan=40      fan=40

Exposed by A and C: B#1 goes back on B#0 (move to view 1).
A and C agree on 1 setting.
