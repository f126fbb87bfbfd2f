== rewrite: B helps to commit a setting, then takes over and proposes another ==
The link between A and C is down from tick 1000000 until tick 1000040.
The link between A and C is down from tick 20 until tick 30.
The link between A and B is down from tick 5 until tick 9.
tick
1000000  The operator asks for abcdefghijklmnop=100
1000000  The operator asks for abcdefghijklmnop=100(2)
1000005  B sends B#0 (vote for abcdefghijklmnop=100 at position 0, view 0) to A only
1000008  A commits abcdefghijklmnop=100 at position 0, on votes A#0 and B#0
1000021  C sends C#0 (move to view 1), accounting for nothing
1000023  B sends B#1 (claim to lead view 1, backed by C#0), accounting for B#0
1000023  B sends B#2 (proposal of abcdefghijklmnop=100(2) at position 0, view 1)
1000024  A holds B#1 until it has accepted C#0
1000025  C holds B#2 until it has accepted B#0
1000026  C holds B#1 until it has accepted B#0
1000026  A holds B#2 until it has accepted B#1
1000028  A sends A#2 (move to view 1), accounting for A#0 and A#1
1000042  C holds B#0 until it has accepted A#0
1000042  A REJECTS B#2: it overrides B#0 (vote for abcdefghijklmnop=100 at position 0, view 0)
1000042  A sends A#3 (move to view 2), accounting for A#0, A#1 and A#2
1000043  C commits abcdefghijklmnop=100 at position 0, on votes A#0 and B#0
1000043  C REJECTS B#2: it overrides B#0 (vote for abcdefghijklmnop=100 at position 0, view 0)
1000043  C sends C#1 (move to view 2), accounting for C#0
1000043  C sends C#2 (claim to lead view 2, backed by A#3), accounting for C#0 and C#1
1000046  A commits abcdefghijklmnop=100(2) at position 1, on votes C#3 and A#4
1000048  C commits abcdefghijklmnop=100(2) at position 1, on votes C#3 and A#4

position  A                        C
0         abcdefghijklmnop=100     abcdefghijklmnop=100
1         abcdefghijklmnop=100(2)  abcdefghijklmnop=100(2)

Exposed by A and C: B#2 overrides B#0 (vote for abcdefghijklmnop=100 at position 0, view 0).
Final levels: abcdefghijklmnop=100.
Longest wait: 48 ticks, for abcdefghijklmnop=100(2).
A and C agree on 2 settings.
