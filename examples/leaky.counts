# A run on the three-way layout of lab.bench, in which room light leaked into C.
(pulses): 10000
A: 1016
B: 993
C: 2804
A + B: 6
A + C: 205
B + C: 199
A + B + C: 1
