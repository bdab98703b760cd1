# step (s)  number of flows, and then each flow (m3/s)
10800 21
20.0
32.0
105.8
215.1
297.1
324.0
303.3
255.8
200.7
150.1
109.1
78.6
57.3
43.1
34.0
28.3
24.8
22.8
21.5
20.9
20.5
