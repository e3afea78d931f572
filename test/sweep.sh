#!/bin/sh
# Finds the best of 100,000 settings of a splitter, as a script's sweep would, within seconds.
set -eu

{
  echo 'source single: P(1) = 1'
  echo 'source pairs: P(0) = 1/2, P(2) = 1/2'
  seq 1 100000 | awk '{
    print "layout split" $1 "\ninput -> half\ndetector A\ndetector B"
    print "splitter half: " $1 "/100000 -> A, " 100000 - $1 "/100000 -> B"
  }'
} > sweep

# The limit is on seconds of CPU, so a busy machine doesn't count against it.
(ulimit -t 20; "$PROGRAM" rank sweep single pairs > out) || { echo "exited with $?"; exit 1; }

# Pairs give silence half of the time, and an even splitter parts them most often.
[ "$(head -1 out)" = 'Best at telling single from pairs: split50000' ]
[ "$(sed -n 4p out | tr -s ' ')" = '1 split50000 0.875 0.75 3/4' ]
[ "$(wc -l < out)" -eq $((100000 + 3)) ]

# Without B, the sources differ most where A gets all the light.
(ulimit -t 20; "$PROGRAM" rank sweep single pairs --ignore B > out)
[ "$(sed -n 4p out | tr -s ' ')" = '1 split100000 0.75 0.5 1/2' ]
