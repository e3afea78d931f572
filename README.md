# Clicks behind beam splitters

`clicks` predicts how on/off detectors respond to a few photons behind a tree of beam splitters and
lossy filters. It gives every click pattern as an exact fraction, prints coincidence tables, and says
which layout best tells two sources apart.

Build it with `stet release -o out/clicks`, and try it on [examples/lab.bench](examples/lab.bench):

    $ out/clicks patterns examples/lab.bench --layout two-way --source heralded --no-false-clicks
    Layout two-way, source heralded

    Only these click  Chance   Exactly
    (silence)         0.7018   3509/5000
    A                 0.14865  2973/20000
    B                 0.14865  2973/20000
    A + B             0.0009   9/10000
    (total)           1        1

    $ out/clicks coincidences examples/lab.bench --layout two-way --source heralded
    Layout two-way, source heralded

    At least these click  Correlation  Chance    Exactly
    A                     -            0.1504    3008009/20000000
    B                     -            0.1504    3008009/20000000
    A + B                 0.0529614    0.001198  5990009/5000000000

    Number of clicks  Chance    Exactly
    0                 0.700397  3501985509/5000000000
    1                 0.298405  746012241/2500000000
    2                 0.001198  5990009/5000000000

    $ out/clicks rank examples/lab.bench heralded laser
    Best at telling heralded from laser: three-way

    Rank  Layout     Right guess  Difference  Exactly
    1     three-way  0.531331     0.0626621   39163843664289/625000000000000
    2     two-way    0.528526     0.0570513   4457135403/78125000000
    3     direct     0.51937      0.0387404   24212763/625000000
    4     filtered   0.501945     0.00389091  311272528887/80000000000000

Without `--layout` or `--source`, you get them all. `--no-false-clicks` works with every command.
Chances are per pulse, and decimals are rounded to six significant digits.

- **Correlation** is a coincidence's chance divided by what independent detectors would give. For two
  detectors it's the measured g(2): near 0 for single photons, and 1 for a laser.
- **Difference** is half the sum of the gaps between the two sources' pattern chances (their total
  variation distance). It's 0 if they look alike, and 1 if any one pulse tells them apart.
- **Right guess** is how often you'd name the source from one pulse, if either was equally likely.

The exit code is 1 for a mistake in the bench file or a name that it doesn't have, 2 for a wrong
command line or an unreadable file, and 3 if output was lost.

## Describing a bench

    source faint: P(0) = 0.9, P(1) = 9%, P(2) = 1/100   # these must total exactly 1

    layout sample                                       # has the parts below it, in any order
      input -> first
      splitter first: 45% -> A, 45% -> gray             # what's left over is lost
      filter gray: 1/4 -> second
      splitter second: 1/2 -> B, 1/2 -> dump            # any number of beams may go to dump
      detector A: efficiency 60%, false clicks 1e-4     # the chance of one during a pulse
      detector B                                        # perfect, unless you say otherwise

A file may have any number of sources and layouts. Two beams may not enter the same part, since they
could interfere, and the calculation leaves that out. The file has to be UTF-8, even in its comments.
Lines may end in LF, CR LF or CR, in any mixture, and a comment ends with its line.

A `#` with nothing but spaces or tabs before it begins a comment, whatever follows it. After other text,
it needs a space or a tab before it, and a space, a tab or the line's end after it. Within a comment, a
`#` means nothing. Any other `#` is refused, as in `detector A #1043` or `efficiency 60% #measured`.

**A serial number with a space on each side of its `#` can't be told from a comment.** So
`detector A # 1043: efficiency 60%` is a perfect detector and a comment, with no warning. Write
`detector A: efficiency 60%  # serial 1043` instead.

Each detector doubles the work, and longer numbers add to it. With numbers of about three digits,
sixteen detectors take about a second, and twenty take up to half a minute and 1.3 GB. A sweep of
100,000 small layouts is ranked in two seconds.

## What's proved and what's tested

**Proved,** for every source and layout, whenever the calculation finishes. Apart from the one about
comments, the proofs begin where the file has been read into parts and numbers, and end at the numbers
that go into the tables.

Comments:
- The step that takes a comment off a line drops just the comment, as defined above. It refuses the line
  exactly when it has a `#` that's in no comment.

Sources and layouts:
- A source is accepted exactly when its chances total one. It then emits each number of photons with
  the chance that was given, and never a number that wasn't listed.
- A layout is refused for rejoining exactly when two of its beams enter the same part. In one that's
  accepted, light has just one path to each part.
- Any other layout is accepted exactly when it has an input, its parts have different names and are
  all on a path from the input, each beam goes to a dump or to a part other than the input, and no
  part's shares total more than one.
- The calculation uses just the detectors that were described, in order, with their names and false
  clicks. Each catches the product of the shares on its path, times its efficiency (src/paths.stet).

Clicks:
- Each pattern's chance is what following the photons one at a time gives (src/physics.stet).
- All click patterns, including silence, total exactly one, and none is negative.
- With false clicks off, a source that's described as giving one photon at most never fires two
  detectors. Nor do two photons fire three, and so on.
- With `--no-false-clicks`, they're off in every prediction of every command. Turning them off changes
  nothing else about a layout.
- The chance of a coincidence, or of a number of clicks, is the sum of just the patterns that have it.

Ranking:
- Each layout's score is the difference, as defined above, between the two sources' patterns on that
  layout. A ranking leaves out no layout, and never lists a smaller difference above a larger one.
- A layout's rank is one more than the number of layouts with a larger difference, and its right guess
  is (1 + difference) / 2.

Fractions:
- Sums, products and comparisons are exact.
- Every fraction is in lowest terms, **provided that** the greatest common divisor from Stet's `big`
  library is right, which is only tested. No chance's value, tie or source's total depends on that.

**Only tested:**
- The rest of reading the file, and the options. That includes where a line ends, what each written
  number is worth, that it's at most one, which layout a part belongs to, and that adding a comment or
  changing the line ends changes no answer.
- The other refusals, and every refusal's wording, line and exit code.
- Picking the sources and layouts that a command names.
- All that's done to print a table: its labels, the order of its rows and of tied layouts, which number
  goes in which cell, writing a coincidence's sum as a fraction, rounding, correlations and the line
  that names the best layout.
- That the calculation finishes, and how long it takes. An absurdly large bench runs out of memory.

Each command is compared, on generated benches, with a separate model that deals out the photons at
every splitter. Those benches have up to eight detectors, four photons and four beams to a splitter, and
their lines are in any order. They're also spoiled with rejoining paths, stray beams and wrong lines,
and each refusal's message and line is compared. Others get comments, mixed line ends and bytes that
aren't UTF-8.

**Checked on every run,** by stopping the program before it prints: the detectors together catch no more
light than enters, a false click's chance is at most one, a source's chances still total one over their
common denominator, and reducing a fraction leaves no remainder. That an accepted file never fails one
of these is only tested.
