// The verdict, the table and the refusals of `judge`.
import server/scenarios { CommandResult }
import ../fraction
import ../long_run { warning_about }
import ../main { judge_on, prints, refuses, run_on }
import ../model { Lamp, Tree, bench_of }
import ./drawing { Drawn, count_lines }
import ./output { is_rounded, no_such_run, rows_of, stray_hash }
import ./samples { faint_lab, lab }

test "judge names the likelier source, and sets the counts beside what each would give"
    with scenarios {
  counted =
    "# Tuesday's run\r\nB+A: 1\r\nA: 1702  # the upper arm\r\n\r\nB: 1664\r\n(silence): 296633\r\n"
  expect judge_on(faint_lab, counted, "laser heralded run --layout two-way") == prints("""
    The counts favor heralded, by 329.313 to 1

    Only these click  Seen    Expected from laser  Expected from heralded
    (silence)         296633  296554               296700
    A                 1702    1717.85              1650.02
    B                 1664    1717.85              1650.02
    A + B             1       9.90313              0.1848
    """)
}

test "judge weighs a trillion pulses from coincidence counters" with scenarios {
  counted = """
    (pulses): 1000000000000
    A: 3635412077
    B: 3635298140
    C: 3635371569
    A + B: 13160212
    A + C: 13154870
    B + C: 13158033
    A + B + C: 31276
    """
  expect judge_on(faint_lab, counted, "heralded laser run --layout three-way") == prints("""
    The counts favor laser, by 7.71878e55064918 to 1

    Only these click  Seen          Expected from heralded  Expected from laser
    (silence)         989133360053  9.89598e11              9.89137e11
    A                 3609128271    3.46705e9               3.60801e9
    B                 3609011171    3.46705e9               3.60801e9
    C                 3609089942    3.46705e9               3.60801e9
    A + B             13128936      247288                  1.31042e7
    A + C             13123594      247288                  1.31042e7
    B + C             13126757      247288                  1.31042e7
    A + B + C         31276         0.731466                31285.5
    """)
}

const twin_lab = """
  source single: P(1) = 1
  source twin: P(2) = 1

  layout two-way
    input -> half
    splitter half: 1/2 -> A, 1/2 -> B
    detector A: efficiency 60%, false clicks 1e-3
    detector B: efficiency 60%, false clicks 1e-3
  """

test "with false clicks off, one coincidence rules out single photons" with scenarios {
  counted = "(silence): 40\nA: 59\nA + B: 1\n"
  expected = prints("""
    The counts rule out single
    Note: single never gives A + B (seen 1)
    Note: twin fits badly at B (seen 0, expected 33)

    Only these click  Seen  Expected from single  Expected from twin
    (silence)         40    40                    16
    A                 59    30                    33
    B                 0     30                    33
    A + B             1     0                     18
    """)

  expect judge_on(twin_lab, counted, "single twin run --layout two-way --no-false-clicks")
    == CommandResult { ..expected, stderr: warning_about("B", "1 row") }
}

test "counts that are as likely from either source favor neither" with scenarios {
  file = """
    source low: P(0) = 2/3, P(1) = 1/3
    source high: P(0) = 1/3, P(1) = 2/3

    layout direct
      input -> A
      detector A
    """
  counted = "(pulses): 2000000000\nA: 1000000000\n"
  expect judge_on(file, counted, "low high run --layout direct") == prints("""
    The counts favor neither source

    Only these click  Seen        Expected from low  Expected from high
    (silence)         1000000000  1.33333e9          6.66667e8
    A                 1000000000  6.66667e8          1.33333e9
    """)
}

test "counts that no run could give are refused at their (pulses)" with scenarios {
  counted = "A: 70\nB: 60\n(pulses): 100\nA + B: 20\n"
  expect judge_on(twin_lab, counted, "single twin run --layout two-way")
    == refuses(1, "run:3: {no_such_run}")
}

test "judge's refusals name the file that's at fault" with scenarios {
  (extra, arguments, exit_code, message) = each(
    ("", "single pairs run -l direct", 1, "run:1: there's no detector B. The layout has A"),
    (
      "",
      "single pairs run -l split",
      1,
      "run: the counts need a line `(silence): N` or `(pulses): N`",
    ),
    ("", "single pairs other -l split", 2, "other: no such file or folder"),
    ("", "laser pairs run -l split", 1, "lab: there's no source laser. The file has single, pairs"),
    (
      "",
      "single laser run -l split",
      1,
      "lab: there's no source laser. The file has single, pairs",
    ),
    ("", "single pairs run -l ring", 1, "lab: there's no layout ring. The file has direct, split"),
    ("\ndetector C#2", "single pairs run -l direct", 1, "lab:13: {stray_hash}"),
  )

  expect judge_on(lab + extra, "B: 1", arguments) == refuses(u8(exit_code), message)
}

test "judge needs a layout, even if the file has only one" with scenarios {
  outcome = judge_on(twin_lab, "(pulses): 1", "single twin run")
  expect (outcome.exit_code, outcome.stdout) == (2, "")
  expect outcome.stderr.contains("--layout")
}

test "judge agrees with dealing out the photons, with (silence) and with (pulses)" (
  tree: Tree,
  a: Lamp,
  b: Lamp,
  drawn: Drawn,
) with scenarios {
  (first, second) = (tree.patterns(a), tree.patterns(b))
  seen = drawn.seen(first, has_strays: each(false, true), is_short: true)
  file = bench_of([a, b], [tree])
  outcome = judge_on(file, count_lines(seen, "(silence)").join("\n"), "a b run -l 0")
  expect outcome.stderr == ""
  coincidences = long_run.as_coincidences(seen)
  expect judge_on(file, count_lines(coincidences, "(pulses)").join("\n"), "a b run -l 0")
    == CommandResult { ..outcome, stderr: long_run.warning(first, second, seen, coincidences) }
  expect outcome.stdout.lines()[0]
    == long_run.verdict(first, second, seen, fraction.rounded_quotient)

  rows = rows_of(outcome.stdout, 1)
  expect rows.map(row => row[0])
    == rows_of(run_on(file, "patterns lab -s a").stdout, 1)[..seen.size].map(row => row[0])
  for row in rows {
    fired = row[0].split_text(" + ").map(name => "{name}").filter(name => name != "(silence)")
    expect row[1].to_int() == seen.get(fired)
    for (cell, chances) in [(row[2], first), (row[3], second)] {
      expect chances.get(fired) is some(chance)
        and is_rounded(cell, chance.to_float() * F64(seen.values().sum()))
    }
  }
}
