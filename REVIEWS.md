# Reviews

## 2027-01-08, at 772c2a1: no bug found

### What I tried
- 4,000 random benches against a separate exact model, which isn't committed. All five commands agreed
  with it, with and without `--ignore` and `--no-false-clicks`. They had ties, sources as close as
  1e-25, names such as `silence` and `0.5`, mixed line ends, and runs of up to 1e25 pulses. Each run was
  written both ways, and in a quarter of them a count was also changed, to see which are refused.
- About a hundred odd numbers, names, lines and counts by hand, with UTF-16, byte-order marks and control
  characters. Also options before and after the command, a link, a file joined to itself, a bench given
  as the counts, `-` as a file, and files cut short.
- Size: 20 detectors take 2 to 20 s and up to 1.5 GB, 100,000 layouts take under 2 s, and ignoring 1,022
  of 1,024 detectors in half a million lines of counts takes 3 s.

### Gaps for the owner to decide
Each is what README.md or NOTES.md says will happen, but could hurt a user. The worst come first. The
runs use examples/lab.bench, and judge `heralded` against `laser`.

1. **A file that's cut short or lacks a line can give the opposite verdict, with no warning.** On
   `two-way`, the counts `(pulses): 1000`, `A: 140`, `B: 140`, `A + B: 20` favor laser by 2.63777e19.
   Without their last two bytes they favor heralded by 1.39367e6, and without the last line by 9.65515e8.
   Likewise, a bench that's cut inside a final `false clicks 1e-3` can end in `false clicks 1`, which is
   accepted. Should a missing group or a missing last line end get a warning?
2. **Counts that fit neither source still get huge odds.** examples/two-way.counts, judged by mistake
   with `-l three-way`, favors heralded by 9.62091e11, though C was never seen. examples/leaky.counts
   without `--ignore` favors laser by 4.69041e189. Only the table shows that something is wrong.
3. **A bad detector's own count can still stop `judge`, though it's ignored.** In examples/leaky.counts,
   change `C: 2804` to `C: 9900`, or delete that one line. With `-l three-way --ignore C`, it exits with
   1 and "no run could give these counts", at the `(pulses)` line. The message doesn't point to C, and
   the counts of A and B are good. The ticket says that counts needn't be edited. This is the price of
   the second open question in NOTES.md.
4. **A comment can still swallow settings.** `detector A # 1043: efficiency 60%` is a perfect detector,
   which you've accepted. A comment also runs on past U+2028 and U+0085, so a `layout` line after one is
   lost without a word, though some editors show it on a line of its own.
5. **A bright source behind a dark filter takes minutes and gigabytes.** With `P(100000) = 1`, a filter
   of 1/100000 and an even splitter to two 60% detectors, `patterns` takes 168 s and 12 GB to print four
   correct fractions. With 30,000 photons it takes 12 s and 900 MB, and with 10,000 a second. An unused
   `P(10000000) = 1` adds 1 GB to a run, and `P(1000000000000) = 1` stops it with a stack trace and
   exit code 102. I don't count this as a bug, since the spec is for a few photons. README.md gives the
   cost of detectors, but not of photons.
