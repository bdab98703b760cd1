# step (s)  number of flows, and then each flow (m3/s)
10800 21
20.0
26.9
69.7
133.0
180.5
196.0
184.0
156.5
124.6
95.4
71.6
53.9
41.6
33.3
28.0
24.7
22.8
21.5
20.9
20.6
20.3
