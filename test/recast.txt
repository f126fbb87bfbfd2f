19 brake=100
19 brake=0
