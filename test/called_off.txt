0 fan=1
2 down A B until 900
2 down B C until 900
