#!/bin/sh
# Detectors double the work, but more of anything else in a file should cost only in proportion. So
# one file that's 16 times as long has to take about as long as a short one does 16 times over.
set -eu

short=8000
long=$((16 * short))

# Writes a bench that has $2 of the kind $1.
bench() {
  awk -v kind="$1" -v count="$2" '
    function layout(name, efficiency) {
      print "layout " name "\ninput -> A\ndetector A: efficiency " efficiency
    }

    BEGIN {
      print "source on: P(1) = 1\nsource off: P(0) = 1"
      layout("first", 1)
      if (kind == "filters") print "layout chain\ndetector p" count "\ninput -> p0"
      if (kind == "beams") printf "layout fan\ninput -> fan\nsplitter fan: 0 -> dump"
      for (n = 0; n < count; n++) {
        if (kind == "sources") print "source s" n ": P(1) = 1"
        if (kind == "filters") print "filter p" n ": 1 -> p" n + 1
        if (kind == "beams") printf ", 1/%d -> dump", count
        if (kind == "better-layouts") layout("l" n, n "/" count)
        if (kind == "worse-layouts") layout("l" n, count - n "/" count)
        if (kind == "tied-layouts") layout("l" n, 1)
      }
    }'
}

# Prints the milliseconds of CPU that it takes to run a command $1 times.
cpu_time() (
  runs=$1
  shift
  for _ in $(seq "$runs"); do "$PROGRAM" "$@" > out || exit 1; done
  times > spent
  awk -F '[ms ]' 'NR == 2 { print int(($1 * 60 + $2 + $4 * 60 + $5) * 1000) }' spent
)

failed=0

# The margin is for caches, sorting and noise. Quadratic work would take 16 times as long.
expect_proportion() {
  in_pieces=$(cpu_time 16 "$2" short ${3-})
  at_once=$(cpu_time 1 "$2" long ${3-})
  echo "$1, $2: $at_once ms at once, $in_pieces ms in pieces"
  [ "$at_once" -le $((4 * in_pieces + 500)) ] || { echo '  grows too fast'; failed=1; }
}

for kind in sources filters beams better-layouts worse-layouts tied-layouts; do
  bench "$kind" "$short" > short
  bench "$kind" "$long" > long
  expect_proportion "$kind" patterns
  expect_proportion "$kind" rank 'on off'
  expect_proportion "$kind" plan 'on off'
done

exit "$failed"
