# step (s)  number of flows, and then each flow (m3/s)
10800 21
20.0
25.1
66.4
152.7
256.8
346.5
402.3
420.0
405.4
368.6
320.0
268.1
218.4
174.3
137.2
107.2
83.8
65.9
52.6
42.8
35.8
