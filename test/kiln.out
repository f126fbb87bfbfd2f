== reorder: A proposes a setting ahead of an earlier one for the same output ==
The link between B and C is down from tick 10 until tick 60.
tick
   0  The operator asks for heater=100
   0  The operator asks for heater=60
   3  A sends A#0 (proposal of heater=60 at position 0, view 0)
   5  B REJECTS A#0: it overtakes heater=100
   5  B sends B#0 (move to view 1), accounting for nothing
   6  C REJECTS A#0: it overtakes heater=100
   6  C sends C#0 (move to view 1), accounting for nothing
   7  B sends B#1 (claim to lead view 1, backed by C#0), accounting for B#0
   9  C commits heater=100 at position 0, on votes B#2 and C#1
  11  B commits heater=100 at position 0, on votes B#2 and C#1
  12  The operator asks for fan=40
  29  C sends C#2 (move to view 2), accounting for C#0 and C#1
  31  B sends B#4 (move to view 2), accounting for B#0, B#1, B#2 and B#3
  62  C sends C#3 (claim to lead view 2, backed by B#4), accounting for C#0, C#1 and C#2
  64  B commits heater=60 at position 1, on votes C#4 and B#5
  66  C commits heater=60 at position 1, on votes C#4 and B#5
  67  B commits fan=40 at position 2, on votes C#5 and B#6
  69  C commits fan=40 at position 2, on votes C#5 and B#6
 150  The operator asks for heater=0
 153  B commits heater=0 at position 3, on votes C#6 and B#7
 156  C commits heater=0 at position 3, on votes C#6 and B#7

position  B           C
0         heater=100  heater=100
1         heater=60   heater=60
2         fan=40      fan=40
3         heater=0    heater=0

Exposed by B and C: A#0 overtakes heater=100.
Final levels: fan=40, heater=0.
Longest wait: 66 ticks, for heater=60.
B and C agree on 4 settings.
