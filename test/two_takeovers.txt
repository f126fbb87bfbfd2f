0 fan=1
0 down A B until 30
0 down A C until 30
100 fan=2
100 down A B until 130
100 down B C until 130
