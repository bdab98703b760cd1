# step (s)  number of flows, and then each flow (m3/s)
10800 21
20.0
26.3
65.2
122.7
165.9
180.0
169.1
144.1
115.1
88.5
66.9
50.8
39.6
32.1
27.3
24.3
22.5
21.4
20.8
20.5
20.3
