# level (m)  storage (m3)
90  0
92  4400000
94  9600000
96  15600000
98  22400000
100  30000000
102  38400000
104  47600000
106  57600000
108  68400000
110  80000000
