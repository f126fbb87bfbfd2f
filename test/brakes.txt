0 brake=100
0 brake=99
