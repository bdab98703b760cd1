# level (m)  outflow (m3/s): a low outlet, and a spillway whose crest is at 105 m
90  0.0
92  17.0
95  26.8
100  37.9
105  46.5
105.5  79.1
106  138.0
107  304.0
108  518.6
110  1059.9
