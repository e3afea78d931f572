# Clicks behind beam splitters

`clicks` predicts how on/off detectors respond to a few photons behind a tree of beam splitters and
lossy filters. It gives every click pattern as an exact fraction, prints coincidence tables, and says
which layout best tells two sources apart. It also plans a long run, and judges its counts.

Build it with `stet release -o out/clicks`, and try it on [examples/lab.bench](examples/lab.bench):

    $ out/clicks patterns examples/lab.bench --layout two-way --source heralded --no-false-clicks
    Layout two-way, source heralded

    Only these click  Chance   Exactly
    (silence)         0.7018   3509/5000
    A                 0.14865  2973/20000
    B                 0.14865  2973/20000
    A + B             0.0009   9/10000
    (total)           1        1

    $ out/clicks coincidences examples/lab.bench --layout two-way --source heralded
    Layout two-way, source heralded

    At least these click  Correlation  Chance    Exactly
    A                     -            0.1504    3008009/20000000
    B                     -            0.1504    3008009/20000000
    A + B                 0.0529614    0.001198  5990009/5000000000

    Number of clicks  Chance    Exactly
    0                 0.700397  3501985509/5000000000
    1                 0.298405  746012241/2500000000
    2                 0.001198  5990009/5000000000

    $ out/clicks rank examples/lab.bench heralded laser
    Best at telling heralded from laser: three-way

    Rank  Layout     Right guess  Difference  Exactly
    1     three-way  0.531331     0.0626621   39163843664289/625000000000000
    2     two-way    0.528526     0.0570513   4457135403/78125000000
    3     direct     0.51937      0.0387404   24212763/625000000
    4     filtered   0.501945     0.00389091  311272528887/80000000000000

Without `--layout` or `--source`, you get them all. `--no-false-clicks` and `--ignore` work with every
command. Chances are per pulse, and decimals are rounded to six significant digits.

- A **pattern** is the detectors that click in a pulse while the rest stay silent. A **coincidence**
  counts the pulses in which some detectors all click, whatever the others do.
- **Correlation** is a coincidence's chance divided by what independent detectors would give. For two
  detectors it's the measured g(2): near 0 for single photons, and 1 for a laser.
- **Difference** is half the sum of the gaps between the two sources' pattern chances (their total
  variation distance). It's 0 if they look alike, and 1 if any one pulse tells them apart.
- **Right guess** is how often you'd name the source from one pulse, if either was equally likely.

The exit code is 1 for a mistake in the bench file or the counts, or a name that the bench doesn't
have, 2 for a wrong command line or an unreadable file, 3 if output was lost, and 102 if memory ran out.
A note or a warning doesn't change it.

## Describing a bench

    source faint: P(0) = 0.9, P(1) = 9%, P(2) = 1/100   # these must total exactly 1

    layout sample                                       # has the parts below it, in any order
      input -> first
      splitter first: 45% -> A, 45% -> gray             # what's left over is lost
      filter gray: 1/4 -> second
      splitter second: 1/2 -> B, 1/2 -> dump            # any number of beams may go to dump
      detector A: efficiency 60%, false clicks 1e-4     # the chance of one during a pulse
      detector B                                        # perfect, unless you say otherwise

A file may have any number of sources and layouts. Two beams may not enter the same part, since they
could interfere, and the calculation leaves that out. The file has to be UTF-8, even in its comments.
Lines may end in LF, CR LF or CR, in any mixture, and a comment ends with its line. To turn a false
click rate in hertz into a chance per pulse, multiply it by the counting window.

A `#` with nothing but spaces or tabs before it begins a comment, whatever follows it. After other text,
it needs a space or a tab before it, and a space, a tab or the line's end after it. Within a comment, a
`#` means nothing. Any other `#` is refused, as in `detector A #1043` or `efficiency 60% #measured`.

**A serial number with a space on each side of its `#` can't be told from a comment.** So
`detector A # 1043: efficiency 60%` is a perfect detector and a comment, with no warning. Write
`detector A: efficiency 60%  # serial 1043` instead.

Each detector doubles the work, and longer numbers add to it. With numbers of about three digits,
sixteen detectors take a second or two. Twenty along a chain of splitters take 20 seconds to a minute
and 2.1 GB for one source, and other benches may take more. A sweep of 100,000 small layouts is ranked
in two seconds.

Photons cost too, by about the square of the largest number that a source lists. Behind a dark filter
and two detectors, 10,000 take a second and 110 MB, 30,000 take 12 to 20 seconds and 900 MB, and 100,000
take three minutes and 12 GB.

**There's no limit on either, so a run can use up the memory.** If it's refused more, it stops with exit
code 102, and writes "The program ran out of memory" and a stack trace to standard error. Or the system
may kill it first, with no message from `clicks`, which a shell shows as `Killed` or exit code 137.
Nothing is printed until all is worked out, so a run that ends while it's calculating leaves no table.

## Planning a long run

`rank` judges one pulse. `plan` says how many to count, and its winner may be another layout. Both it
and `judge` treat pulses as independent.

    $ out/clicks plan examples/lab.bench heralded laser --risk 1%
    Quickest at telling heralded from laser: three-way

    Rank  Layout     Pulses
    1     three-way  425
    2     two-way    534
    3     direct     4194
    4     filtered   10620

The risk is the chance of naming the wrong source that you accept, if either is equally likely. It's
written like any chance, has to be above 0 and below 1/2, and is 1% unless given. A layout's **overlap**
is the sum, over its patterns, of the square root of the two sources' chances multiplied. It needs the
smallest number n of pulses for which overlap^n / 2 is at most the risk, or `never` if the sources give
exactly the same chances.

**n is a safe bound.** With that many pulses, `judge` favors the wrong source no more often than the
risk, and fewer may well do. Where a value is on a boundary, or within 1e-20 of a pulse of one, n may
be one too many. An overlap of 1/2 and a risk of 1/16 give 4, where 3 would just do. It's never too few.

## Judging a run

    $ out/clicks judge examples/lab.bench heralded laser examples/two-way.counts --layout two-way
    The counts favor heralded, by 6.32264e8 to 1

    Only these click  Seen  Expected from heralded  Expected from laser
    (silence)         699   700.397                 739.099
    A                 146   149.202                 120.677
    B                 153   149.202                 120.677
    A + B             2     1.198                   19.5477

`--layout` is required. The counts have lines such as `A + B: 12`, with the detectors in any order, and
what isn't listed counts 0. Comments, blank lines, line ends and UTF-8 are as in a bench file. Just one
line, anywhere, is either `(silence): N` or `(pulses): N`, and settles what the others mean. These two
are the same run:

    (silence): 699    # only these clicked        (pulses): 1000    # at least these clicked
    A: 146                                        A: 148
    B: 153                                        B: 155
    A + B: 2                                      A + B: 2

An unknown detector, one twice on a line and a group given twice are refused at their line. A run of no
pulses, and counts that no run could give, are refused at the `(silence)` or `(pulses)` line.

**A forgotten line can turn the verdict around.** So `judge` warns if a row of its table, other than
`(silence)`, has no line that names just its detectors, though either source expects it 5 times or more.
There's one warning, on standard error, which names the first such row and says how many there are. If
the row was never seen, confirm that with a count of 0, as in `A + B: 0`. **A number that's cut short
can't be noticed:** if the file ends in `A + B: 2` where it should say 20, it's judged as it stands.

A source is ruled out if a pattern was seen that it never gives. With false clicks off or left out of the
bench, one stray pulse can do that to the true source, so a note names the first such row:

    The counts rule out heralded
    Note: heralded never gives A + B + C (seen 1)

If neither is ruled out, the **odds** are the chance of the counts under the likelier source, divided by
that under the other, and favor neither if they round to 1. Their last digit may be off by one, but only
where they're all but halfway between two.

**The odds compare just these two sources, even if neither fits.** Huge odds don't show that the winner
is right. So `judge` checks each source that's neither ruled out nor beaten by the odds, which is both if
neither is favored. A source **fits badly** at a row if the larger of the seen and the exact expected
count is more than twice the smaller, plus 20. Its first such row is named straight under the verdict:

    $ out/clicks judge examples/lab.bench heralded laser examples/leaky.counts --layout three-way
    The counts favor laser, by 4.69041e189 to 1
    Note: laser fits badly at C (seen 2401, expected 786.151)

**A smaller misfit gets no note,** though in a long run it may be far more than chance could give. So
still see whether the counts in the table are near what the winner expects. A source has one note at
most, and the notes are in the command line's order of the sources.

The time goes by the number of patterns, and hardly by the run's length. With a trillion pulses and
every pattern seen, sixteen detectors take a second, and twenty take about 20 seconds and 850 MB.

## Ignoring a detector that has gone bad

In [examples/leaky.counts](examples/leaky.counts), room light has leaked into C, which makes `judge`
favor the laser. The other detectors' counts are still good:

    $ out/clicks judge examples/lab.bench heralded laser examples/leaky.counts -l three-way --ignore C
    The counts favor heralded, by 8.025e38 to 1

    Only these click  Seen  Expected from heralded  Expected from laser
    (silence)         7997  7991.99                 8169.75
    A                 1010  1001.01                 869.236
    B                 987   1001.01                 869.236
    A + B             6     5.99601                 91.78

With `--ignore NAME`, each command answers as if that detector's line were gone and its beam went to
`dump`. Give it once for each detector, up to all of them. It applies to each layout that has a detector
of that name, and never to a splitter or a filter. If no layout that the command uses has one, the
command exits with 1. An ignored detector doesn't double the work.

The counts needn't be edited, and a run gets the same answer whichever way it's written:
- With `(pulses)`, a line that names an ignored detector is left out.
- With `(silence)`, it's added to the pattern of its other detectors, since no other line counts those
  pulses. With C ignored, `A + C` adds to `A`, and `C` adds to `(silence)`.

The warning and the notes go by the table that's printed. A line for `A + C` doesn't stand in for one for `A`.

**The bench and the counts are still checked in full,** with the ignored detectors' lines. So counts
that no run could give are refused, even if only such a line shows it. If they'd be accepted without
those lines, the message says so, and names the ignored detectors that are on them. Check the other
counts first, since the slip may be in one of those. If you're sure that the bad detector's counter is
at fault, delete all the lines that name it from a `(pulses)` file.

## What's proved and what's tested

**Proved,** for every source and layout, whenever the calculation finishes. These rules are about the
calculation. Reading the files and printing the answers are only tested, but for the rule on comments.

Comments:
- The step that takes a comment off a line drops just the comment, as defined above. It refuses the line
  exactly when it has a `#` that's in no comment.

Sources and layouts:
- A source is accepted exactly when its chances total one. It then emits each number of photons with
  the chance that was given, and never a number that wasn't listed.
- A layout is refused for rejoining exactly when two of its beams enter the same part. In one that's
  accepted, light has just one path to each part.
- A layout that doesn't rejoin is accepted exactly when it has an input, its parts have different names
  and are all on a path from the input, each beam goes to a dump or to a part other than the input, and
  no part's shares total more than one.
- A layout has just the detectors that were described, in order, with their names and false clicks.
  Each catches the product of the shares on its path, times its efficiency (src/paths.stet).
- An ignored detector is in no prediction of any command. Ignoring takes out just the detectors that
  were named, and the others keep their order, their share of the light and their false clicks.

Clicks:
- Each pattern's chance is what following the photons one at a time gives (src/physics.stet).
- All click patterns, including silence, total exactly one, and none is negative.
- With false clicks off, a source that's described as giving one photon at most never fires two
  detectors. Nor do two photons fire three, and so on.
- With `--no-false-clicks`, they're off in every prediction of every command. Turning them off changes
  nothing else about a layout.
- The chance of a coincidence, or of a number of clicks, is the sum of just the patterns that have it.

Ranking:
- Each layout gets the difference, as defined above, between the two sources' patterns on that layout.
  A ranking leaves out no layout, and never lists a smaller difference above a larger one.
- A layout's rank is one more than the number of layouts with a larger difference, and its right guess
  is (1 + difference) / 2.

Planning:
- A layout gets `never` exactly when the two sources give each of its patterns the same chance. Any
  other number of pulses is only tested.
- Each layout is listed with the number that was worked out for it. None is left out, fewer pulses come
  first, and `never` comes last. Its rank is one more than the number of layouts that need fewer.
- A risk that's accepted is above 0 and below 1/2.

Judging:
- Without `--ignore`, counts are accepted exactly when some run of one pulse or more would give them.
  It's that run that is judged, whether it was written with `(silence)` or with `(pulses)`.
- With `--ignore`, accepted counts give a possible run of the other detectors. What's done with the
  lines that name an ignored detector is only tested, and they can get the counts refused.
- A source is ruled out exactly when a pattern was seen whose chance for it is 0. The odds, and which
  source they favor, are only tested.
- A source gets a note that it never gives a row exactly when it's ruled out. The row that's named was
  seen, and has chance 0.
- A source gets a note that it fits badly exactly when it does, by the rule above, and is neither ruled
  out nor beaten by the odds. It fits badly at the row that's named.
- The rows that are warned of are just those, other than silence, that either source expects 5 times or
  more and for which no line was found. Finding each row's line is only tested.

Fractions:
- Sums, products and comparisons are exact.
- Every fraction is in lowest terms, **provided that** the greatest common divisor from Stet's `big`
  library is right, which is only tested. No chance's value, tie or source's total depends on that.

**Only tested:**
- The rest of reading the file, and the options. That includes where a line ends, what each written
  number is worth, that it's at most one, which layout a part belongs to, and that adding a comment or
  changing the line ends changes no answer.
- Reading the lines of the counts, and finding the mistakes in them.
- That `--ignore` prints what a file with the detector cut out would, that it changes no coincidence
  among the others, and that an ignored detector's numbers change nothing that's printed.
- The number of pulses and the odds, with the square roots and logarithms behind them, and that a
  planned run keeps to its risk.
- That a note or the warning names the table's *first* such row, the warning's number of rows, and the
  notes' words and order. That a run gets the same notes whichever way it's written.
- The other refusals, and every refusal's wording, line and exit code. That includes when one points to
  the ignored detectors.
- Picking the sources and layouts that a command names.
- All that's done to print a table: its labels, the order of its rows and of tied layouts, which number
  goes in which cell, writing a coincidence's sum as a fraction, rounding, correlations, expected
  counts and the line that names the best layout or gives the verdict.
- That the calculation finishes, and how long it takes. An absurdly large bench runs out of memory.

Each command is compared, on generated benches, with a separate model that deals out the photons at
every splitter. Those benches have up to eight detectors, four photons and four beams to a splitter, and
their lines are in any order. They're also spoiled with rejoining paths, stray beams and wrong lines,
and each refusal's message and line is compared. Others get comments, mixed line ends and bytes that
aren't UTF-8. With up to three detectors ignored, each command is compared with its answer for a file
from which they were cut.

For `plan`, the model raises the overlap to the power n, and for `judge` it multiplies out the chances
of a run that's written both ways. On eight small benches, every run of the planned length is judged,
and the chances of the wrong verdicts are added up. The longest runs are checked against known values.
The model also says which notes and warning a generated run should get, with and without `--ignore`.

**Checked on every run,** by stopping the program before it prints: the detectors together catch no more
light than enters, a false click's chance is at most one, a source's chances still total one over their
common denominator, and reducing a fraction leaves no remainder. That an accepted file never fails one
of these is only tested.
