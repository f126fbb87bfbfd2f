== forge: A uses one number for two proposals ==
tick
   2  A sends A#0 (proposal of pump=77 at position 0, view 0)
   4  B accepts A#0
   4  B sends B#0 (vote for pump=77 at position 0, view 0)
   4  B accepts B#0
   4  B commits pump=77 at position 0, on votes A#0 and B#0
   5  C accepts A#0
   5  C accepts B#0
   5  C commits pump=77 at position 0, on votes A#0 and B#0
   6  A sends A#1 (proposal of fan=40 at position 1, view 0)
   7  C accepts A#1
   7  C sends C#0 (vote for fan=40 at position 1, view 0)
   7  C accepts C#0
   7  C commits fan=40 at position 1, on votes A#1 and C#0
   8  B accepts A#1
   8  B sends B#1 (vote for fan=40 at position 1, view 0)
   8  B accepts B#1
   8  B commits fan=40 at position 1, on votes A#1 and B#1
   9  B accepts C#0
  10  C accepts B#1

position  B           C
0         pump=77     pump=77
1         fan=40      fan=40

A found no chance to tell this lie.
B and C agree on 2 settings.
