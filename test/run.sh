#!/bin/sh
# Runs the built program, $PROGRAM, on benches far larger than a lab's, and checks its exit codes.
set -eu

expect_line() {
  tr -s ' ' < out | grep -qxF -- "$1" || { echo "expected '$1' in: $(head -5 out)"; exit 1; }
}

expect_exit() {
  expected=$1
  shift
  code=0
  "$PROGRAM" "$@" > out 2> err || code=$?
  [ "$code" = "$expected" ] || { echo "$*: exited with $code, not $expected: $(cat err)"; exit 1; }
}

# Sixteen detectors behind four levels of even splitters.
{
  echo 'source single: P(1) = 1'
  echo 'source sixteen: P(16) = 1'
  echo 'layout wide'
  echo 'input -> p1'
  for n in $(seq 1 15); do echo "splitter p$n: 1/2 -> p$((2 * n)), 1/2 -> p$((2 * n + 1))"; done
  for n in $(seq 16 31); do echo "detector p$n"; done
} > wide

expect_exit 0 patterns wide --source sixteen
[ "$(wc -l < out)" -eq $((65536 + 4)) ]
expect_line '(total) 1 1'

# They all click in 16! of the 16^16 ways that the photons can go.
expect_exit 0 coincidences wide --source sixteen
expect_line '16 1.13423e-6 638512875/562949953421312'

# The two look alike only when all sixteen photons go the same way, which has chance 16^-15.
expect_exit 0 rank wide single sixteen
expect_line '1 wide 1 1 1152921504606846975/1152921504606846976'

# A long path doesn't exhaust the stack, and a tiny chance isn't rounded to nothing.
{
  echo 'source single: P(1) = 1'
  echo 'layout long'
  echo 'input -> p0'
  seq 0 99999 | awk '{ print "filter p" $1 ": " ($1 < 500 ? "10%" : "1") " -> p" $1 + 1 }'
  echo 'detector p100000'
} > long

expect_exit 0 patterns long
expect_line "p100000 1e-500 1/1$(printf '%0500d' 0)"

echo 'filter back: 1 -> p7' >> long
expect_exit 1 patterns long
grep -qF 'paths rejoin at p7' err
[ ! -s out ]

expect_exit 2 patterns missing
expect_exit 2 rank wide single
expect_exit 0 --help

# A full disk mustn't pass for a finished table.
code=0
"$PROGRAM" rank wide single sixteen > /dev/full 2> err || code=$?
[ "$code" = 3 ] || { echo "lost output: exited with $code, not 3: $(cat err)"; exit 1; }
