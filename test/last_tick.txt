1000000 abcdefghijklmnop=100
1000000 abcdefghijklmnop=100
20 down C A until 30
5 down B A until 9
