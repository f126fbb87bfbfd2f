0 fan=40
100 fan=40 urgent
