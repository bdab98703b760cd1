# step (s)  number of flows, and then each flow (m3/s)
10800 21
20.0
32.8
124.8
292.5
462.1
574.2
610.0
581.2
511.5
424.2
336.3
257.8
192.9
142.3
104.4
77.1
58.0
44.8
36.0
30.2
26.4
