# Notes

## Open questions about the spec
- **Should a line that's wrong in itself also get the advice about ignored detectors?** Only "no run
  could give these counts" gets it. With C ignored, `C: 12x` or a second `C` line is refused with its own
  number and message, which already point to C. Under `(silence)`, deleting C's lines would also drop
  pulses from the run.

## Rules that must always hold
1. One photon never fires two detectors when false clicks are turned off.
2. All click patterns, including silence, total exactly one.
3. A layout whose paths rejoin is refused.
4. Every fraction is exact: it's the chance that I'd get by following each photon through the bench,
   with a detector clicking once whether one photon arrives or five.
5. The coincidence tables agree with the click patterns.
6. A layout is never ranked above one that tells the two sources apart better: from one pulse in
   `rank`, and in fewer pulses in `plan`.
7. A mistake in my bench file is refused with its line, and never turned into numbers.
8. Adding a comment, written as README.md says, to the end of any line of an accepted file changes no
   answer.
9. A file gives the same answers and messages, saved with LF, CR LF or CR.
10. If I count as many pulses as `plan` says, and either source is equally likely, `judge` favors the
    wrong one no more often than the risk.
11. A run gets the same answer whether I write it with `(silence)` or with `(pulses)`. Only the warning
    about a forgotten line goes by the lines that I wrote.
12. A mistake in my counts is refused, and never turned into a verdict.
13. Ignoring a detector never changes the chance of a coincidence among the others.
14. An ignored detector's efficiency and false clicks change no answer.
15. A source that's left standing and fits badly always gets its note, and no other is said to fit badly.
16. A run gets the same notes whether I write it with `(silence)` or with `(pulses)`.

## Other rules
- `rank` goes by the total variation distance between the two sources' click patterns for *one* pulse,
  even where another layout would do better over a long run.
- A coincidence of A and B counts whatever the other detectors do. "A and B and no other" is a pattern.
- A source's odds are chances, and must total exactly 1. They're never rescaled.
- A false click rate is a chance per pulse. For a rate in hertz, multiply by the counting window.
- One mistake refuses the whole file, even in a layout that wasn't asked for. Only the first that's
  found is reported, and nothing goes to standard output.
- A beam whose share is 0 still counts when paths rejoin. A loop is refused too.
- Every part has to be on a path from the input. A layout needn't have a detector.
- A splitter has two beams or more, and a filter has one. Their shares may not total more than 1.
- A name has letters, digits, `_`, `-` and `.`, and doesn't begin with `-`. Case matters. No part may
  be called `input` or `dump`, and each layout has its own names. Subscripts and combining marks, which
  Hindi and Thai need, don't count as letters.
- Text that isn't UTF-8, even in a comment, is a mistake. The first such line is named, ahead of any
  other mistake in the file.
- A `#` with only spaces or tabs before it begins a comment. After other text, it needs a space or a tab
  before it, and a space, a tab or the line's end after it. Any other `#` outside a comment is a mistake.
- A line ends at LF, CR LF or a lone CR, in any mixture, and a comment ends with its line. Line numbers
  count all three, and CR LF is one. No other character ends a line.
- If `--layout`, `--source` or `--risk` is given twice, the last one counts.
- An ignored detector's line in the bench file is still checked, and so is its beam (rules 3 and 7).
- Of several names to ignore that no layout in use has as a detector, the first is reported.
- A number's exponent, as in `1e-4`, has to fit in 16 bits.
- There's no limit on photons or detectors. On an absurdly large bench the program runs until memory
  runs out, and a source takes its memory even if it isn't asked for.
- Patterns are listed by their number of clicks, and then in the order of the detectors' lines.
  Impossible ones are listed with chance 0.
- A correlation is `-` for one detector, or if a detector in the group never clicks.
- In `rank`, only exactly equal differences tie. In `plan`, equal numbers of pulses tie, whatever the
  overlaps, and so do all that say `never`. Tied layouts share a rank, and keep the file's order.
- If no pattern can come from both sources, `plan` says 1 pulse, whatever the risk.
- `judge` checks the bench file, then all the names on the command line, and then opens the counts.
  There, the first wrong line is reported ahead of anything that's wrong with the run as a whole.
- A group that's given twice is a mistake at its second line, even in another order or with the same
  count. So is a second `(silence)` or `(pulses)` line, of either kind.
- A count may have any number of digits, and leading zeros, but no sign, point, exponent or separator.
  `(silence)` and `(pulses)` have no spaces inside their brackets.
- "Counts that no run could give" are those that contradict each other, such as more of `A + B` than of
  `A` under `(pulses)`. A pattern that neither source can give is no mistake, and rules out both.
- The warning about a forgotten line goes by the exact expected count, of a source that's ruled out too.
  It's written before the verdict.
- A source that's judged against itself gets its note once.
