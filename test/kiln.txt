# Warm up, ease off, then stop.
0 heater=100
0 heater=60
12 fan=40
150 heater=0
10 down B C until 60
