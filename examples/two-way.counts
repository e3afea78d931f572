# A run on the two-way layout of lab.bench, as its coincidence counter gave it.
(pulses): 1000
A: 148
B: 155
A + B: 2
