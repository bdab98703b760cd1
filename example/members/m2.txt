# step (s)  number of flows, and then each flow (m3/s)
10800 21
20.0
25.2
62.6
130.8
199.8
245.4
260.0
248.3
219.9
184.4
148.7
116.7
90.3
69.7
54.3
43.2
35.4
30.1
26.5
24.2
22.6
