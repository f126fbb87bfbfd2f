== hide: B helps to commit a setting, then claims leadership and hides its vote ==
The link between A and C is down from tick 0 until tick 40.
tick
   6  B sends B#0 (vote for fan=40 at position 0, view 0) to A only
   9  A commits fan=40 at position 0, on votes A#0 and B#0
  21  C sends C#0 (move to view 1), accounting for nothing
  23  B sends B#1 (claim to lead view 1, backed by C#0), accounting for nothing
  24  A REJECTS B#1: it hides B#0 (vote for fan=40 at position 0, view 0)
  24  C holds B#1 until it has accepted B#0
  43  C commits fan=40 at position 0, on votes A#0 and B#0
  43  C REJECTS B#1: it hides B#0 (vote for fan=40 at position 0, view 0)

position  A           C
0         fan=40      fan=40

Exposed by A and C: B#1 hides B#0 (vote for fan=40 at position 0, view 0).
A and C agree on 1 setting.
