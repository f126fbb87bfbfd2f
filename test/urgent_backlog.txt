0 fan=40
0 down A B until 12
0 down A C until 12
3 pump=10
3 heater=100
7 heater=0 urgent
11 valve=0 urgent
