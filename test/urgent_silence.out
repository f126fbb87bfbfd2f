== silence: A stops speaking while it leads ==
tick
   0  The operator asks for pump=10
   0  The operator asks for pump=20
   5  The operator urgently asks for valve=0
  10  The operator urgently asks for heater=0
  12  The operator asks for valve=30
  21  B sends B#0 (move to view 1), accounting for nothing
  21  C sends C#0 (move to view 1), accounting for nothing
  23  B sends B#1 (claim to lead view 1, backed by C#0), accounting for B#0
  25  C commits valve=0 at position 0, on votes B#2 and C#1
  27  B commits valve=0 at position 0, on votes B#2 and C#1
  29  C commits heater=0 at position 1, on votes B#3 and C#2
  30  B commits heater=0 at position 1, on votes B#3 and C#2
  33  C commits pump=10 at position 2, on votes B#4 and C#3
  36  B commits pump=10 at position 2, on votes B#4 and C#3
  37  C commits pump=20 at position 3, on votes B#5 and C#4
  38  B commits pump=20 at position 3, on votes B#5 and C#4
  41  C commits valve=30 at position 4, on votes B#6 and C#5
  44  B commits valve=30 at position 4, on votes B#6 and C#5

position  B           C
0         valve=0     valve=0
1         heater=0    heater=0
2         pump=10     pump=10
3         pump=20     pump=20
4         valve=30    valve=30

Final levels: heater=0, pump=20, valve=30.
Longest wait: 38 ticks, for pump=20.
Longest urgent wait: 22 ticks, for valve=0.
B and C agree on 5 settings.
