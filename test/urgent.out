== honest: every board follows the rules ==
The link between A and B is down from tick 0 until tick 10.
The link between A and C is down from tick 0 until tick 10.
tick
   0  The operator asks for fan=40
   4  The operator asks for pump=10
   4  The operator asks for pump=20
   4  The operator asks for pump=30
   7  The operator urgently asks for heater=0
  11  C commits fan=40 at position 0, on votes A#0 and C#0
  13  B commits fan=40 at position 0, on votes A#0 and C#0
  13  A commits fan=40 at position 0, on votes A#0 and C#0
  14  C commits heater=0 at position 1, on votes A#1 and C#1
  15  A commits heater=0 at position 1, on votes A#1 and C#1
  15  B commits heater=0 at position 1, on votes A#1 and B#0
  17  B commits pump=10 at position 2, on votes A#2 and B#1
  17  C commits pump=10 at position 2, on votes A#2 and C#2
  20  A commits pump=10 at position 2, on votes A#2 and B#1
  21  C commits pump=20 at position 3, on votes A#3 and C#3
  22  A commits pump=20 at position 3, on votes A#3 and C#3
  22  B commits pump=20 at position 3, on votes A#3 and B#2
  23  C commits pump=30 at position 4, on votes A#4 and C#4
  24  B commits pump=30 at position 4, on votes A#4 and B#3
  25  A commits pump=30 at position 4, on votes A#4 and B#3

position  A           B           C
0         fan=40      fan=40      fan=40
1         heater=0    heater=0    heater=0
2         pump=10     pump=10     pump=10
3         pump=20     pump=20     pump=20
4         pump=30     pump=30     pump=30

Final levels: fan=40, heater=0, pump=30.
Longest wait: 21 ticks, for pump=30.
Longest urgent wait: 8 ticks, for heater=0.
A, B and C agree on 5 settings.
