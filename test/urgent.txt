0 fan=40
0 down A B until 10
0 down A C until 10
4 pump=10
4 pump=20
4 pump=30
7 heater=0 urgent
