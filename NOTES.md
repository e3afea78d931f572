# Notes

## Rules that must always hold
1. One photon never fires two detectors when false clicks are turned off.
2. All click patterns, including silence, total exactly one.
3. A layout whose paths rejoin is refused.
4. Every fraction is exact: it's the chance that I'd get by following each photon through the bench,
   with a detector clicking once whether one photon arrives or five.
5. The coincidence tables agree with the click patterns.
6. A layout is never ranked above one that tells the two sources apart better: from one pulse in
   `rank`, and in fewer pulses in `plan`.
7. A mistake in my bench file is refused with its line, and never turned into numbers. One in my counts
   is refused, and never turned into a verdict.
8. An accepted file gives the same answers with a comment, written as README.md says, at the end of any
   line. Any file gives the same answers and messages, saved with LF, CR LF or CR.
9. If I count as many pulses as `plan` says, and either source is equally likely, `judge` favors the
   wrong one no more often than the risk.
10. A run gets the same answer, with the same notes, whether I write it with `(silence)` or with
    `(pulses)`. Only the warning about a forgotten line goes by the lines that I wrote.
11. Ignoring a detector never changes the chance of a coincidence among the others, and its efficiency
    and false clicks then change no answer.
12. A source that's left standing and fits badly always gets its note, and no other is said to fit badly.

## Other rules
These are the ones that neither SPEC.md nor README.md gives.

Both kinds of file:
- Text that isn't UTF-8 is reported at the first such line, ahead of any other mistake in the file.
- Line numbers count LF, CR LF and a lone CR as one line end each. No other character ends a line.

The bench file:
- One mistake refuses the whole file, even in a layout that wasn't asked for. Only the first that's
  found is reported, and nothing goes to standard output.
- A beam whose share is 0 still counts when paths rejoin. A loop is refused too.
- A layout needn't have a detector. A splitter has two beams or more, and a filter has one.
- A name has letters, digits, `_`, `-` and `.`, and doesn't begin with `-`. Case matters. No part may
  be called `input` or `dump`, and each layout has its own names. Subscripts and combining marks, which
  Hindi and Thai need, don't count as letters.
- A number's exponent, as in `1e-4`, has to fit in 16 bits.
- A source takes its memory even if it isn't asked for.

The counts:
- `judge` checks the bench file, then all the names on the command line, and then opens the counts.
  There, the first wrong line is reported ahead of anything that's wrong with the run as a whole.
- A group that's given twice is a mistake at its second line, even in another order or with the same
  count. So is a second `(silence)` or `(pulses)` line, of either kind.
- A count may have any number of digits, and leading zeros, but no sign, point, exponent or separator.
  `(silence)` and `(pulses)` have no spaces inside their brackets.
- "Counts that no run could give" are those that contradict each other, such as more of `A + B` than of
  `A` under `(pulses)`. A pattern that neither source can give is no mistake, and rules out both.
- A line that's wrong in itself, such as `C: 12x` with C ignored, gets no advice about ignored detectors.

The command line:
- If `--layout`, `--source` or `--risk` is given twice, the last one counts.
- Of several names to ignore that no layout in use has as a detector, the first is reported.

What's printed:
- Patterns are listed by their number of clicks, and then in the order of the detectors' lines.
  Impossible ones are listed with chance 0.
- A correlation is `-` for one detector, or if a detector in the group never clicks.
- In `rank`, only exactly equal differences tie. In `plan`, equal numbers of pulses tie, whatever the
  overlaps, and so do all that say `never`. Tied layouts keep the file's order.
- If no pattern can come from both sources, `plan` says 1 pulse, whatever the risk.
- The warning about a forgotten line goes by the exact expected count, of a source that's ruled out too.
  It's written before the verdict.
- A source that's judged against itself gets its note once.
