#!/bin/sh
# Runs the built program, $PROGRAM, on benches far larger than a lab's, and checks its exit codes.
set -eu

expect_line() {
  tr -s ' ' < out | grep -qxF -- "$1" || { echo "expected '$1' in: $(head -5 out)"; exit 1; }
}

expect_exit() {
  expected=$1
  shift
  code=0
  "$PROGRAM" "$@" > out 2> err || code=$?
  [ "$code" = "$expected" ] || { echo "$*: exited with $code, not $expected: $(cat err)"; exit 1; }
}

# Sixteen detectors behind four levels of even splitters.
{
  echo 'source single: P(1) = 1'
  echo 'source sixteen: P(16) = 1'
  echo 'layout wide'
  echo 'input -> p1'
  for n in $(seq 1 15); do echo "splitter p$n: 1/2 -> p$((2 * n)), 1/2 -> p$((2 * n + 1))"; done
  for n in $(seq 16 31); do echo "detector p$n"; done
} > wide

expect_exit 0 patterns wide --source sixteen
[ "$(wc -l < out)" -eq $((65536 + 4)) ]
expect_line '(total) 1 1'

# They all click in 16! of the 16^16 ways that the photons can go.
expect_exit 0 coincidences wide --source sixteen
expect_line '16 1.13423e-6 638512875/562949953421312'

# The two look alike only when all sixteen photons go the same way, which has chance 16^-15.
expect_exit 0 rank wide single sixteen
expect_line '1 wide 1 1 1152921504606846975/1152921504606846976'

# Their overlap is 2^-30, so it takes twelve pulses to come under 2e-100.
expect_exit 0 plan wide single sixteen --risk 1e-100
expect_line '1 wide 12'

# A trillion pulses or so, in which each of the 65,536 patterns is seen 2^24 times.
awk 'BEGIN {
  for (group = 0; group < 65536; group++) {
    label = ""
    count = 2 ^ 40
    for (n = 0; n < 16; n++) {
      if (int(group / 2 ^ n) % 2) { label = label "+p" n + 16; count /= 2 }
    }
    printf "%s: %.0f\n", group ? substr(label, 2) : "(pulses)", count > "at-least"
    printf "%s: %.0f\n", group ? substr(label, 2) : "(silence)", 2 ^ 24 > "only"
  }
}'

# The limit is on seconds of CPU, so a busy machine doesn't count against it.
sed 's/^detector.*/&: false clicks 1\/2/' wide > noisy
printf 'source dark: P(0) = 1\nsource dim: P(0) = 1/2, P(1) = 1/2\n' >> noisy
(ulimit -t 10; expect_exit 0 judge noisy dim dark only --layout wide; mv out from-only)
(ulimit -t 10; expect_exit 0 judge noisy dim dark at-least --layout wide)
cmp out from-only

# A pattern of k clicks is (8 + k) / 16 times as likely from dim as from dark.
expect_line 'The counts favor dark, by 4.17499e3818675603 to 1'

# dark expects every pattern just as often as it was seen.
if grep -q '^Note' out || [ -s err ]; then echo 'a perfect fit was doubted'; exit 1; fi

# With all the other lines forgotten, there's still one note and one warning.
grep '^(pulses)' at-least > forgetful
(ulimit -t 10; expect_exit 0 judge noisy dim dark forgetful --layout wide)
expect_line 'Note: dark fits badly at (silence) (seen 1099511627776, expected 1.67772e7)'
[ "$(wc -l < err)" -eq 1 ]
grep -q 'warning: p16 has no line.*(65,535 rows in all)' err

# A warning that can't be written changes neither the output nor the exit code.
"$PROGRAM" judge noisy dim dark forgetful --layout wide > unwarned 2> /dev/full
cmp out unwarned

# Both ways of writing the run still agree when half of the detectors are ignored.
odd=$(seq -f '--ignore p%g' 17 2 31)
(ulimit -t 10; expect_exit 0 judge noisy dim dark only --layout wide $odd; mv out from-only)
(ulimit -t 10; expect_exit 0 judge noisy dim dark at-least --layout wide $odd)
cmp out from-only
[ "$(awk 'NR > 3 && $(NF - 2) == 2 ^ 32' out | wc -l)" -eq 256 ]

# An ignored detector doesn't double the work, so two out of a hundred are as quick as any two.
{
  printf 'source single: P(1) = 1\nsource twin: P(2) = 1\nlayout array\ninput -> fan\n'
  echo "splitter fan: $(seq -s ', ' -f '1%% -> d%g' 1 100)"
  seq -f 'detector d%g' 1 100
} > array

{ echo '(pulses): 10000'; seq -f 'd%g: 100' 1 100; echo 'd1 + d100: 1'; } > singles
rest=$(seq -f '--ignore d%g' 2 99)
(ulimit -t 10; expect_exit 0 coincidences array --source twin $rest)
expect_line 'd1 + d100 0.505038 0.0002 1/5000'
(ulimit -t 10; expect_exit 0 judge array single twin singles --layout array $rest)
expect_line 'The counts rule out single'
expect_line '(silence) 9801 9800 9604'

# The least efficiency that one number can give needs 2e32768 ln 50 pulses, less a few.
printf 'source on: P(1) = 1\nsource off: P(0) = 1\nlayout faint\ninput -> A\n' > faint
echo 'detector A: efficiency 1e-32768' >> faint
(ulimit -t 20; expect_exit 0 plan faint on off)
grep -qE '^1 +faint +78240460108562921172[0-9]*07006207560131093715$' out
[ "$(awk 'END { print length($3) }' out)" = 32769 ]

# A long path doesn't exhaust the stack, and a tiny chance isn't rounded to nothing.
{
  echo 'source single: P(1) = 1'
  echo 'layout long'
  echo 'input -> p0'
  seq 0 99999 | awk '{ print "filter p" $1 ": " ($1 < 500 ? "10%" : "1") " -> p" $1 + 1 }'
  echo 'detector p100000'
} > long

expect_exit 0 patterns long
expect_line "p100000 1e-500 1/1$(printf '%0500d' 0)"

echo 'filter back: 1 -> p7' >> long
expect_exit 1 patterns long
grep -qF 'paths rejoin at p7' err
[ ! -s out ]

expect_exit 2 patterns missing
expect_exit 2 rank wide single
expect_exit 2 plan wide single sixteen --risk 1/2
expect_exit 2 judge wide single sixteen only
expect_exit 2 judge wide single sixteen . --layout wide
expect_exit 0 --help

# A full disk mustn't pass for a finished table.
code=0
"$PROGRAM" rank wide single sixteen > /dev/full 2> err || code=$?
[ "$code" = 3 ] || { echo "lost output: exited with $code, not 3: $(cat err)"; exit 1; }
