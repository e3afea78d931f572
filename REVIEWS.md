# Reviews

## 2027-01-08, at 772c2a1: no bug found

### What I tried
- 4,000 random benches against a separate exact model, which isn't committed. All five commands agreed
  with it, with and without `--ignore` and `--no-false-clicks`. They had ties, sources as close as
  1e-25, names such as `silence` and `0.5`, mixed line ends, and runs of up to 1e25 pulses. Each run was
  written both ways, and in a quarter of them a count was also changed, to see which are refused.
- About a hundred odd numbers, names, lines and counts by hand, with UTF-16, byte-order marks and control
  characters. Also options before and after the command, a link, a file joined to itself, a bench given
  as the counts, `-` as a file, and files cut short.
- Size: 20 detectors take 2 to 20 s and up to 1.5 GB, 100,000 layouts take under 2 s, and ignoring 1,022
  of 1,024 detectors in half a million lines of counts takes 3 s.

### Gaps for the owner to decide
Each is what README.md or NOTES.md says will happen, but could hurt a user. The worst come first. The
runs use examples/lab.bench, and judge `heralded` against `laser`.

1. **A file that's cut short or lacks a line can give the opposite verdict, with no warning.** On
   `two-way`, the counts `(pulses): 1000`, `A: 140`, `B: 140`, `A + B: 20` favor laser by 2.63777e19.
   Without their last two bytes they favor heralded by 1.39367e6, and without the last line by 9.65515e8.
   Likewise, a bench that's cut inside a final `false clicks 1e-3` can end in `false clicks 1`, which is
   accepted. Should a missing group or a missing last line end get a warning?
2. **Counts that fit neither source still get huge odds.** examples/two-way.counts, judged by mistake
   with `-l three-way`, favors heralded by 9.62091e11, though C was never seen. examples/leaky.counts
   without `--ignore` favors laser by 4.69041e189. Only the table shows that something is wrong.
3. **A bad detector's own count can still stop `judge`, though it's ignored.** In examples/leaky.counts,
   change `C: 2804` to `C: 9900`, or delete that one line. With `-l three-way --ignore C`, it exits with
   1 and "no run could give these counts", at the `(pulses)` line. The message doesn't point to C, and
   the counts of A and B are good. The ticket says that counts needn't be edited. This is the price of
   the second open question in NOTES.md.
4. **A comment can still swallow settings.** `detector A # 1043: efficiency 60%` is a perfect detector,
   which you've accepted. A comment also runs on past U+2028 and U+0085, so a `layout` line after one is
   lost without a word, though some editors show it on a line of its own.
5. **A bright source behind a dark filter takes minutes and gigabytes.** With `P(100000) = 1`, a filter
   of 1/100000 and an even splitter to two 60% detectors, `patterns` takes 168 s and 12 GB to print four
   correct fractions. With 30,000 photons it takes 12 s and 900 MB, and with 10,000 a second. An unused
   `P(10000000) = 1` adds 1 GB to a run, and `P(1000000000000) = 1` stops it with a stack trace and
   exit code 102. I don't count this as a bug, since the spec is for a few photons. README.md gives the
   cost of detectors, but not of photons.

## 2027-01-08, at 74e142a: no bug found

I looked where the review above didn't. Its five gaps still stand.

### What I tried
- 3,000 benches against another exact model, which isn't committed, with numbers chosen to upset long
  arithmetic and rounding: next to powers of 2^32 and of 10, ratios of Fibonacci numbers, and on or
  within 1e-60 of a half in the seventh digit. Risks and counts were of the same kinds. All five
  commands agreed with it.
- All 66,429 strings of up to five characters from `01.e-+%/_`, as a filter's share. Each was refused or
  got its right value.
- 27,000 one-character slips in a bench and its counts, with odd spaces, dashes and digits. None caused a
  panic, and those that changed an answer had made another valid number or a comment.
- Options split around the command, joined by `=`, empty, shortened or not UTF-8. Slow pipes, a FIFO,
  /dev/stdin as both files, odd file names, the program's output as its input, other locales, and output
  that's closed, non-blocking or over a file size limit.
- Measured-looking benches of 8 to 20 detectors, with 3 or 16 digits, and Poisson and thermal sources of
  up to 50 photons. With up to 16 detectors, the slowest command took 10 s.

### Gaps for the owner to decide
The worst come first. The first two use examples/lab.bench, and compare `heralded` with `laser`.

1. **One stray pulse can rule out the true source, against any odds.** On `three-way`, take
   `(silence): 699697`, 99700 for each detector, 400 for each pair, and `A + B + C: 1`. That favors
   heralded by 3.99042e12888, and it expects 1.5 such triples from false clicks. With
   `--no-false-clicks`, or with no `false clicks` in the bench, the verdict is "The counts rule out
   heralded". The ticket asks for this, but a student may conclude that it's the laser. Should the
   verdict name the pattern, and how often it was seen?
2. **A slip in a splitter's share is taken as a loss.** In `three-way`, write `33% -> A, 6.7% -> half`
   with 6.7% for 67%. `plan` then names `two-way`, and gives `three-way` 7894 pulses in place of 425.
   README.md says that what's left over is lost, but no output shows that this splitter loses 60%.
3. **One wide layout holds up `rank` and `plan` for its whole file,** since they have no `--layout`. With
   `P(1) = 1`, `P(2) = 1` and an even splitter to 24 perfect detectors, `rank` takes 39 s and 1.6 GB,
   though only 300 patterns can occur. With 32 or 64 I stopped it after 100 s, at 4 GB and with no
   message. README.md says that each detector doubles the work, so I don't count it as a bug.
4. **README.md's "up to half a minute and 1.3 GB" for twenty detectors is too low for a chain.** Take 19
   splitters in a row, each `0.107 -> DETECTOR, 0.843 -> NEXT`, detectors with `efficiency 0.617, false
   clicks 5.75e-6`, and lab.bench's laser. Built by `stet build`, `patterns` takes 20 s and 2.1 GB, and
   `coincidences` 58 s and 1.9 GB. They print 700 MB or more, so the estimate is what's off.

Also, `-l direct -l two-way` shows only `two-way`, as NOTES.md says, though every `--ignore` counts.
