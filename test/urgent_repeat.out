== honest: every board follows the rules ==
tick
   0  The operator asks for fan=40
   4  C commits fan=40 at position 0, on votes A#0 and C#0
   6  B commits fan=40 at position 0, on votes A#0 and B#0
   7  A commits fan=40 at position 0, on votes A#0 and C#0
 100  The operator urgently asks for fan=40(2)
 105  B commits fan=40(2) at position 1, on votes A#1 and B#1
 105  C commits fan=40(2) at position 1, on votes A#1 and C#1
 106  A commits fan=40(2) at position 1, on votes A#1 and B#1

position  A           B           C
0         fan=40      fan=40      fan=40
1         fan=40(2)   fan=40(2)   fan=40(2)

Final levels: fan=40.
Longest wait: 7 ticks, for fan=40.
Longest urgent wait: 6 ticks, for fan=40(2).
A, B and C agree on 2 settings.
