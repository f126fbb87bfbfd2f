== honest: every board follows the rules ==
The link between A and B is down from tick 0 until tick 12.
The link between A and C is down from tick 0 until tick 12.
tick
   0  The operator asks for fan=40
   3  The operator asks for pump=10
   3  The operator asks for heater=100
   7  The operator urgently asks for heater=0
  11  The operator urgently asks for valve=0
  15  B commits fan=40 at position 0, on votes A#0 and B#0
  15  C commits fan=40 at position 0, on votes A#0 and C#0
  16  A commits fan=40 at position 0, on votes A#0 and B#0
  17  B commits heater=100 at position 1, on votes A#1 and B#1
  18  C commits heater=100 at position 1, on votes A#1 and C#1
  19  A commits heater=100 at position 1, on votes A#1 and B#1
  22  B commits heater=0 at position 2, on votes A#2 and B#2
  22  C commits heater=0 at position 2, on votes A#2 and C#2
  23  A commits heater=0 at position 2, on votes A#2 and B#2
  24  C commits valve=0 at position 3, on votes A#3 and C#3
  26  A commits valve=0 at position 3, on votes A#3 and C#3
  26  B commits valve=0 at position 3, on votes A#3 and B#3
  27  B commits pump=10 at position 4, on votes A#4 and B#4
  27  C commits pump=10 at position 4, on votes A#4 and C#4
  28  A commits pump=10 at position 4, on votes A#4 and C#4

position  A           B           C
0         fan=40      fan=40      fan=40
1         heater=100  heater=100  heater=100
2         heater=0    heater=0    heater=0
3         valve=0     valve=0     valve=0
4         pump=10     pump=10     pump=10

Final levels: fan=40, heater=0, pump=10, valve=0.
Longest wait: 25 ticks, for pump=10.
Longest urgent wait: 16 ticks, for heater=0.
A, B and C agree on 5 settings.
