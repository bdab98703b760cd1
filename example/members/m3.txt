# step (s)  number of flows, and then each flow (m3/s)
10800 21
20.0
32.6
110.3
225.4
311.7
340.0
318.2
268.2
210.2
156.9
113.8
81.7
59.3
44.3
34.7
28.7
25.1
22.9
21.6
20.9
20.5
