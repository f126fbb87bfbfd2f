0 pump=10
0 pump=20
5 valve=0	urgent
10 heater=0  urgent 
12 valve=30
