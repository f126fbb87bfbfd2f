== forge: A uses one number for two proposals ==
tick
   1  A sends A#0 (proposal of fan=40 at position 0, view 0) to C only
   1  A forges A#0 (proposal of pump=77 at position 0, view 0) for B
   3  C accepts A#0
   3  C sends C#0 (vote for fan=40 at position 0, view 0)
   3  C accepts C#0
   3  C commits fan=40 at position 0, on votes A#0 and C#0
   4  B drops A#0 (proposal of pump=77 at position 0, view 0): A's counter never stamped that
   6  B accepts A#0
   6  B accepts C#0
   6  B commits fan=40 at position 0, on votes A#0 and C#0
   6  A sends A#1 (proposal of pump=77 at position 1, view 0)
   7  B accepts A#1
   7  C accepts A#1
   7  B sends B#0 (vote for pump=77 at position 1, view 0)
   7  B accepts B#0
   7  B commits pump=77 at position 1, on votes A#1 and B#0
   7  C sends C#1 (vote for pump=77 at position 1, view 0)
   7  C accepts C#1
   7  C commits pump=77 at position 1, on votes A#1 and C#1
   8  B accepts C#1
   9  C accepts B#0

position  B           C
0         fan=40      fan=40
1         pump=77     pump=77

B and C agree on 2 settings.
