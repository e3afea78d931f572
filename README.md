# Clicks behind beam splitters

Is my source really giving single photons, or could it be a dim laser? A lab's detectors click once
whether one photon arrives or five, so you can't just count. But behind a beam splitter, a single photon
goes only one way, and how often the detectors click together gives the source away.

`clicks` works out what you should see. You describe your sources, and some layouts of splitters,
filters and detectors, in a bench file. Then each of five commands answers one question:

| Command | Question |
|-|-|
| `patterns` | What's the exact chance of each pattern of clicks in one pulse? |
| `coincidences` | How often do detectors click together? |
| `rank` | Which layout best tells two sources apart from one pulse? |
| `plan` | How many pulses do I have to count on each layout? |
| `judge` | Now that I've counted them, which source was it? |

## A first run

Build the program with `stet release -o out/clicks`, and run the examples from this folder.
[examples/lab.bench](examples/lab.bench) describes a heralded single-photon source, a dim laser and four
layouts. This is what the heralded source does behind one even splitter:

    $ out/clicks patterns examples/lab.bench --layout two-way --source heralded --no-false-clicks
    Layout two-way, source heralded

    Only these click  Chance   Exactly
    (silence)         0.7018   3509/5000
    A                 0.14865  2973/20000
    B                 0.14865  2973/20000
    A + B             0.0009   9/10000
    (total)           1        1

A **pattern** is the detectors that click in a pulse while the rest stay silent. Chances are per pulse,
and decimals are rounded to six significant digits. Without `--layout` or `--source`, you get them all.

Two options work with every command. `--no-false-clicks` turns off the clicks that no photon caused, and
`--ignore` [leaves out a detector](#ignoring-a-detector-that-has-gone-bad).

    $ out/clicks coincidences examples/lab.bench --layout two-way --source heralded
    Layout two-way, source heralded

    At least these click  Correlation  Chance    Exactly
    A                     -            0.1504    3008009/20000000
    B                     -            0.1504    3008009/20000000
    A + B                 0.0529614    0.001198  5990009/5000000000

    Number of clicks  Chance    Exactly
    0                 0.700397  3501985509/5000000000
    1                 0.298405  746012241/2500000000
    2                 0.001198  5990009/5000000000

A **coincidence** counts the pulses in which some detectors all click, whatever the others do. Its
**correlation** is its chance divided by what independent detectors would give. For two detectors that's
the measured g(2), which is near 0 for single photons, and 1 for a laser.

    $ out/clicks rank examples/lab.bench heralded laser
    Best at telling heralded from laser: three-way

    Rank  Layout     Right guess  Difference  Exactly
    1     three-way  0.531331     0.0626621   39163843664289/625000000000000
    2     two-way    0.528526     0.0570513   4457135403/78125000000
    3     direct     0.51937      0.0387404   24212763/625000000
    4     filtered   0.501945     0.00389091  311272528887/80000000000000

The **difference** is half the sum of the gaps between the two sources' pattern chances, which is their
total variation distance. It's 0 if they look alike, and 1 if any one pulse tells them apart. The
**right guess** is how often you'd name the source from one pulse, if either was equally likely. Layouts
that tie share a rank.

## Describing a bench

This is a whole bench file:

    source faint: P(0) = 0.9, P(1) = 9%, P(2) = 1/100   # these must total exactly 1

    layout sample                                       # has the parts below it, in any order
      input -> first
      splitter first: 45% -> A, 45% -> gray             # what's left over is lost
      filter gray: 1/4 -> second
      splitter second: 1/2 -> B, 1/2 -> dump            # any number of beams may go to dump
      detector A: efficiency 60%, false clicks 1e-4     # the chance of one during a pulse
      detector B                                        # perfect, unless you say otherwise

A file may have any number of sources and layouts. Every part has to be on a path from the input, and
its shares may not total more than 1. Two beams may not enter the same part, since they could interfere,
and the calculation leaves that out. To turn a false click rate in hertz into a chance per pulse,
multiply it by the counting window.

The file has to be UTF-8, even in its comments. Lines may end in LF, CR LF or CR, in any mixture, and a
comment ends with its line.

A `#` with nothing but spaces or tabs before it begins a comment, whatever follows it. After other text,
it needs a space or a tab before it, and a space, a tab or the line's end after it. Within a comment, a
`#` means nothing. Any other `#` is refused, as in `detector A #1043` or `efficiency 60% #measured`.

**A serial number with a space on each side of its `#` can't be told from a comment.** So
`detector A # 1043: efficiency 60%` is a perfect detector and a comment, with no warning. Write
`detector A: efficiency 60%  # serial 1043` instead.

## Planning a long run

`rank` goes by one pulse. `plan` says how many to count, and its winner may be another layout. Both it
and `judge` treat pulses as independent.

    $ out/clicks plan examples/lab.bench heralded laser --risk 1%
    Quickest at telling heralded from laser: three-way

    Rank  Layout     Pulses
    1     three-way  425
    2     two-way    534
    3     direct     4194
    4     filtered   10620

The **risk** is the chance of naming the wrong source that you accept, if either is equally likely. It's
written like any chance, has to be above 0 and below 1/2, and is 1% unless given. A layout's **overlap**
is the sum, over its patterns, of the square root of the two sources' chances multiplied. It needs the
smallest number n of pulses for which overlap^n / 2 is at most the risk, or `never` if the sources give
exactly the same chances.

**n is a safe bound.** With that many pulses, `judge` favors the wrong source no more often than the
risk, and fewer may well do. Where a value is on a boundary, or within 1e-20 of a pulse of one, n may
be one too many. An overlap of 1/2 and a risk of 1/16 give 4, where 3 would just do. It's never too few.

## Judging a run

Write your counts in a file, and name the layout that you used with `--layout`, or `-l` for short.

    $ out/clicks judge examples/lab.bench heralded laser examples/two-way.counts --layout two-way
    The counts favor heralded, by 6.32264e8 to 1

    Only these click  Seen  Expected from heralded  Expected from laser
    (silence)         699   700.397                 739.099
    A                 146   149.202                 120.677
    B                 153   149.202                 120.677
    A + B             2     1.198                   19.5477

If neither source is ruled out, the **odds** are the chance of the counts under the likelier source,
divided by that under the other. They favor neither if they round to 1. Their last digit may be off by
one, but only where they're all but halfway between two.

### Writing the counts

There are two ways. With a `(pulses)` line, each other line counts the pulses in which *at least* its
detectors clicked, as a coincidence counter does. These are the counts that were judged above:

    (pulses): 1000
    A: 148
    B: 155
    A + B: 2

With a `(silence)` line, each other line counts the pulses in which *only* its detectors clicked. This
is the same run:

    (silence): 699
    A: 146
    B: 153
    A + B: 2

A file has just one `(pulses)` or `(silence)` line, which may be anywhere. A line's detectors may be in
any order, and what isn't listed counts 0. Comments, blank lines, line ends and UTF-8 are as in a bench
file.

An unknown detector, one twice on a line and a group given twice are refused at their line. A run of no
pulses, and counts that no run could give, are refused at the `(silence)` or `(pulses)` line.

### When to doubt the verdict

**A forgotten line can turn the verdict around.** So `judge` warns if a row of its table, other than
`(silence)`, has no line that names just its detectors, though either source expects it 5 times or more.
There's one warning, on standard error, which names the first such row and says how many there are. If
the row was never seen, confirm that with a count of 0, as in `A + B: 0`.

**A number that's cut short can't be noticed.** If the file ends in `A + B: 2` where it should say 20,
it's judged as it stands.

**The odds compare just these two sources, even if neither fits.** Huge odds don't show that the winner
is right. So `judge` checks each source that's neither ruled out nor beaten by the odds, which is both if
neither is favored. A source **fits badly** at a row if the larger of the seen and the exact expected
count is more than twice the smaller, plus 20. A note names its first such row. In
[examples/leaky.counts](examples/leaky.counts), room light has leaked into C:

    $ out/clicks judge examples/lab.bench heralded laser examples/leaky.counts --layout three-way
    The counts favor laser, by 4.69041e189 to 1
    Note: laser fits badly at C (seen 2401, expected 786.151)

    Only these click  Seen  Expected from heralded  Expected from laser
    (silence)         5596  6996.97                 7383.6
    A                 806   995.025                 786.151
    B                 789   995.025                 786.151
    C                 2401  995.025                 786.151
    A + B             5     5.98103                 83.0849
    A + C             204   5.98103                 83.0849
    B + C             198   5.98103                 83.0849
    A + B + C         1     0.014977                8.69515

**A smaller misfit gets no note,** though in a long run it may be far more than chance could give. So
still see whether the counts in the table are near what the winner expects.

**One stray pulse can rule out the true source.** A source is ruled out if a pattern was seen that it
never gives, which is easy with false clicks off or left out of the bench. So a note names the first such
row. If you add `--no-false-clicks` to the command above, the verdict is `The counts rule out heralded`,
and its first note is `Note: heralded never gives A + B + C (seen 1)`.

A source has one note at most, and the notes are in the command line's order of the sources.

## Ignoring a detector that has gone bad

The leak into C made `judge` favor the laser, but the other detectors' counts are still good:

    $ out/clicks judge examples/lab.bench heralded laser examples/leaky.counts -l three-way --ignore C
    The counts favor heralded, by 8.025e38 to 1

    Only these click  Seen  Expected from heralded  Expected from laser
    (silence)         7997  7991.99                 8169.75
    A                 1010  1001.01                 869.236
    B                 987   1001.01                 869.236
    A + B             6     5.99601                 91.78

With `--ignore NAME`, each command answers as if that detector's line were gone and its beam went to
`dump`. Give it once for each detector, up to all of them. It applies to each layout that has a detector
of that name, and never to a splitter or a filter. It's refused if no layout that the command uses has one.

The counts needn't be edited, and a run gets the same answer whichever way it's written:
- With `(pulses)`, a line that names an ignored detector is left out.
- With `(silence)`, it's added to the pattern of its other detectors, since no other line counts those
  pulses. With C ignored, `A + C` adds to `A`, and `C` adds to `(silence)`.

The warning and the notes go by the table that's printed. A line for `A + C` doesn't stand in for one for `A`.

**The bench and the counts are still checked in full,** with the ignored detectors' lines. So counts
that no run could give are refused, even if only such a line shows it. If they'd be accepted without
those lines, the message says so, and names the ignored detectors that are on them. Check the other
counts first, since the slip may be in one of those. If you're sure that the bad detector's counter is
at fault, delete all the lines that name it from a `(pulses)` file.

## Time, memory and exit codes

Each detector doubles the work, unless it's ignored, and longer numbers add to it. Photons cost about
the square of the largest number that a source lists. A run's length hardly matters to `judge`.

| Job | Time | Memory |
|-|-|-|
| Sixteen detectors, with numbers of about three digits | a second or two | |
| Twenty detectors along a chain of splitters, for one source | 15 seconds to a minute | 2.1 GB |
| Judging a trillion pulses on sixteen detectors, with every pattern seen | a second | |
| The same on twenty detectors | 10 to 20 seconds | 850 MB |
| Ranking 100,000 small layouts | up to two seconds | 200 MB |
| 10,000 photons, behind a dark filter and two detectors | a second | 110 MB |
| The same with 30,000 photons | 12 to 20 seconds | 900 MB |
| The same with 100,000 photons | three minutes | 12 GB |

Other benches may take more. **There's no limit on detectors or photons, so a run can use up the
memory.** Nothing is printed until all is worked out, so a run that ends while it's calculating leaves no
table.

| Exit code | Meaning |
|-|-|
| 0 | The answer was printed, even if it came with a note or a warning. |
| 1 | The bench file or the counts have a mistake, or the command names a source, a layout or a detector that the bench doesn't have. |
| 2 | The command line is wrong, or a file can't be read. |
| 3 | Output was lost. |
| 102 | The program was refused more memory. It writes "The program ran out of memory" and a stack trace to standard error. |
| 137 | The system killed the program, as it may when memory runs out. A shell shows `Killed`, and there's no message from `clicks`. |

## What's proved and what's tested

The three rules of [SPEC.md](SPEC.md) are proved, for every source and layout:

1. **One photon never fires two detectors when false clicks are turned off.** Nor do two photons fire
   three, and so on.
2. **All click patterns, including silence, total exactly one,** and none is negative.
3. **A layout whose paths rejoin is refused.** It's refused for that exactly when two of its beams enter
   the same part, and in one that's accepted, light has just one path to each part.

The proofs are about the calculation, and hold whenever it finishes. These jobs around it are **only
tested:**

- **Reading the files and the options,** but for the rule on comments below. That includes where a line
  ends, what each number is worth, which layout a part belongs to, and which sources and layouts a
  command names.
- **Refusals,** other than those proved here, and every refusal's wording, line and exit code.
- **Printing,** which includes labels, the order of rows and of ties, which number goes in which cell,
  rounding, correlations, expected counts, and the line that names the winner or gives the verdict.
- **That the calculation finishes,** and how long it takes.

### The rest, by subject

| Subject | What's proved | What's only tested |
|-|-|-|
| Comments | Taking a comment off a line drops just the comment. That step refuses a line exactly when it has a `#` that's in no comment. | Adding a comment, or changing the line ends, changes no answer. |
| Sources | A source is accepted exactly when its chances total one. It emits each number of photons with the chance that was given, and no other number. | |
| Layouts | One that doesn't rejoin is accepted exactly when it has an input, its parts have different names and are all on a path from the input, each beam goes to a dump or to a part other than the input, and no part's shares total more than one. | |
| Detectors | A layout has just those that were described, in order, with their names and false clicks. Each catches the product of the shares on its path, times its efficiency. | |
| Patterns | Each chance is what following the photons one at a time gives. | |
| Coincidences | The chance of a coincidence, or of a number of clicks, is the sum of just the patterns that have it. | The sum is written as the right fraction. |
| Fractions | Sums, products and comparisons are exact. Every fraction is in lowest terms, provided that the `big` library's greatest common divisor is right. | That divisor is right. No chance's value, tie or source's total depends on it. |
| `rank` | Each layout gets its difference, and a right guess of (1 + difference) / 2. | |
| `plan` | A layout gets `never` exactly when the sources give each of its patterns the same chance. An accepted risk is above 0 and below 1/2. | Any other number of pulses is right, and a planned run keeps to its risk. |
| Both rankings | Every layout is listed with its own result, and never above a better one. Its rank is one more than the number that are better. | |
| Counts | Without `--ignore`, the counts that were read are accepted exactly when some run of one pulse or more gives them, whichever way they're written. It's that run that is judged. | Each line is read as the count of the right group. |
| The verdict | A source is ruled out exactly when a pattern was seen whose chance for it is 0. | The odds are right, and favor the right source. |
| Notes | A source gets the note that it never gives a row exactly when it's ruled out. It gets the other exactly when it fits badly, and is neither ruled out nor beaten by the odds. The row that's named shows it. | That row is the table's first, and a run gets the same notes whichever way it's written. |
| The warning | It covers just the rows, other than silence, that either source expects 5 times or more and for which no line was found. | Each row's line is found, the first row is named, and the rows are counted. |
| `--no-false-clicks` | They're off in every prediction of every command, and nothing else about a layout changes. | |
| `--ignore` on a bench | Just the named detectors are taken out, and they're in no prediction of any command. The others keep their order, their light and their false clicks. | It prints what a file without those detectors would. It changes no coincidence among the others, and an ignored detector's numbers change no answer. |
| `--ignore` on counts | Accepted counts give a possible run of the other detectors. | The lines that name an ignored detector are checked, and then left out or added in. A refusal points to them when it should. |

**Four things are checked on every run,** and stop the program before it prints. The detectors together
catch no more light than enters, a false click's chance is at most one, a source's chances still total
one over their common denominator, and reducing a fraction leaves no remainder. That an accepted file
never fails one of these is only tested.

### How it's tested

`stet prove --thorough` checks the proofs, and `stet test --thorough --scripts` runs the tests.

- Each command is compared with a separate model that deals out the photons at every splitter
  (src/model.tests). The generated benches have up to eight detectors, four photons and four beams to a
  splitter. They're also spoiled with rejoining paths, wrong lines, comments and bytes that aren't UTF-8.
- A second model (src/long_run.tests) raises the overlap to the power n, multiplies out the chances of a
  run, and says which notes and warning it should get. On eight small benches, every run of the planned
  length is judged, and the chances of the wrong verdicts are added up.
- The tests that run whole commands are in src/end_to_end, by subject. One runs the commands on this
  page. The scripts in test/ run the built program on very large benches.
