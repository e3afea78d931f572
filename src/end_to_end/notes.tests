// The notes under the verdict, on a source that fits badly or is ruled out.
import server/scenarios { CommandResult }
import ../long_run { warning_about }
import ../main { judge_on, prints }
import ../model { Lamp, Tree, bench_of }
import ./drawing { Drawn, Picks, count_lines, ignoring, picked }
import ./output { heading_of, rows_of }
import ./samples { example, leaky_counts, leaky_patterns, two_way_counts }

test "counts that room light has spoiled get a note under their huge odds" with scenarios {
  counted = each(leaky_counts, leaky_patterns.bytes)
  expect judge_on(example, counted, "heralded laser run --layout three-way") == prints("""
    The counts favor laser, by 4.69041e189 to 1
    Note: laser fits badly at C (seen 2401, expected 786.151)

    Only these click  Seen  Expected from heralded  Expected from laser
    (silence)         5596  6996.97                 7383.6
    A                 806   995.025                 786.151
    B                 789   995.025                 786.151
    C                 2401  995.025                 786.151
    A + B             5     5.98103                 83.0849
    A + C             204   5.98103                 83.0849
    B + C             198   5.98103                 83.0849
    A + B + C         1     0.014977                8.69515
    """)
}

test "counts that are judged on the wrong layout get a note" with scenarios {
  expect heading_of(judge_on(example, two_way_counts, "heralded laser run -l three-way")) == [
    "The counts favor heralded, by 9.62091e11 to 1",
    "Note: heralded fits badly at C (seen 0, expected 99.5025)",
  ]
}

test "a forgotten line can get both a note and the warning" with scenarios {
  counted = "(silence): 7380\nA: 790\nB: 781\nC: 788\nA + B: 85\nA + C: 80\nA + B + C: 9\n"
  expected = prints("""
    The counts favor laser, by 2.62584e144 to 1
    Note: laser fits badly at B + C (seen 0, expected 82.362)

    Only these click  Seen  Expected from heralded  Expected from laser
    (silence)         7380  6936.09                 7319.36
    A                 790   986.368                 779.312
    B                 781   986.368                 779.312
    C                 788   986.368                 779.312
    A + B             85    5.929                   82.362
    A + C             80    5.929                   82.362
    B + C             0     5.929                   82.362
    A + B + C         9     0.0148467               8.6195
    """)

  expect judge_on(example, counted, "heralded laser run --layout three-way")
    == CommandResult { ..expected, stderr: warning_about("B + C", "1 row") }
}

const dim_lab = """
  source dim: P(0) = 0.9, P(1) = 0.1
  source bright: P(0) = 0.1, P(1) = 0.9

  layout direct
    input -> A
    detector A
  """

test "a count of just twice what's expected plus 20 gets no note, nor does the beaten source"
    with scenarios {
  expect judge_on(dim_lab, "(pulses): 100\nA: 40\n", "dim bright run --layout direct") == prints("""
    The counts favor dim, by 1.21577e19 to 1

    Only these click  Seen  Expected from dim  Expected from bright
    (silence)         60    90                 10
    A                 40    10                 90
    """)
}

test "a misfit goes by the exact expected count, whether it's the smaller or the larger"
    with scenarios {
  (chances, clicks, notes) = each(
    ("P(0) = 0.9, P(1) = 0.1", 41, "(seen 41, expected 10)"),
    ("P(0) = 0.900000000001, P(1) = 0.099999999999", 40, "(seen 40, expected 10)"),
    ("P(0) = 0.6, P(1) = 0.4", 10, ""),
    ("P(0) = 0.599999999999, P(1) = 0.400000000001", 10, "(seen 10, expected 40)"),
  )

  file = "source dark: P(0) = 1\nsource dim: {chances}\nlayout direct\ninput -> A\ndetector A"
  heading = heading_of(judge_on(file, "(pulses): 100\nA: {clicks}", "dim dark run -l direct"))
  expect heading.filter_map(line => line.strip_prefix("Note: dim fits badly at A ")).join("")
    == notes
}

test "when neither source is favored, both are checked" with scenarios {
  expect judge_on(dim_lab, "(silence): 50\nA: 50\n", "dim bright run --layout direct") == prints("""
    The counts favor neither source
    Note: dim fits badly at A (seen 50, expected 10)
    Note: bright fits badly at (silence) (seen 50, expected 10)

    Only these click  Seen  Expected from dim  Expected from bright
    (silence)         50    90                 10
    A                 50    10                 90
    """)
}

test "a source that's judged against itself has one note" with scenarios {
  expect heading_of(judge_on(dim_lab, "(silence): 50\nA: 50\n", "dim dim run -l direct"))
    == ["The counts favor neither source", "Note: dim fits badly at A (seen 50, expected 10)"]
}

test "a source that's judged against itself keeps both of its columns" with scenarios {
  expect judge_on(dim_lab, "(pulses): 100\nA: 41\n", "dim dim run --layout direct") == prints("""
    The counts favor neither source
    Note: dim fits badly at A (seen 41, expected 10)

    Only these click  Seen  Expected from dim  Expected from dim
    (silence)         59    90                 90
    A                 41    10                 10
    """)
}

test "a source that one stray pulse rules out gets the reason" with scenarios {
  counted = "(silence): 699697\nA: 99700\nB: 99700\nC: 99700\n"
    + "A + B: 400\nA + C: 400\nB + C: 400\nA + B + C: 1\n"
  arguments = "laser heralded run --layout three-way --no-false-clicks"
  expect judge_on(example, counted, arguments) == prints("""
    The counts rule out heralded
    Note: laser fits badly at A + B (seen 400, expected 8159.98)
    Note: heralded never gives A + B + C (seen 1)

    Only these click  Seen    Expected from laser  Expected from heralded
    (silence)         699697  740578               701799
    A                 99700   78031.8              98999.8
    B                 99700   78031.8              98999.8
    C                 99700   78031.8              98999.8
    A + B             400     8159.98              399.999
    A + C             400     8159.98              399.999
    B + C             400     8159.98              399.999
    A + B + C         1       844.798              0
    """)
}

test "when both are ruled out, each gets the table's first row that does it" with scenarios {
  file = concat(["source single: P(1) = 1\nsource twin: P(2) = 1\n", example])
  counted = "(pulses): 100\nA: 25\nB: 24\nC: 26\nA + B: 2\nA + C: 5\nB + C: 6\nA + B + C: 2\n"
  expect judge_on(file, counted, "twin single run --layout three-way --no-false-clicks")
    == prints("""
      The counts rule out both sources
      Note: twin never gives A + B + C (seen 2)
      Note: single never gives A + C (seen 3)

      Only these click  Seen  Expected from twin  Expected from single
      (silence)         36    16                  40
      A                 20    20                  20
      B                 18    20                  20
      C                 17    20                  20
      A + B             0     8                   0
      A + C             3     8                   0
      B + C             4     8                   0
      A + B + C         2     0                   0
      """)
}

test "a note names a single detector ahead of a pair of earlier ones" with scenarios {
  file = concat(["source dark: P(0) = 1\n", example])
  counted = "(silence): 900\nA + B: 50\nC: 50"
  (option, note) = each(
    ("", "Note: dark fits badly at C (seen 50, expected 0.998001)"),
    ("--no-false-clicks", "Note: dark never gives C (seen 50)"),
  )

  expect heading_of(judge_on(file, counted, "dark dark run -l three-way {option}"))[1..] == [note]
}

test "each source gets just the note that it should, whichever way the run is written" (
  tree: Tree,
  a: Lamp,
  other: Lamp,
  picks: Picks,
  drawn: Drawn,
) with scenarios {
  // With the same chances, neither is favored.
  b = each(other, a)
  seen = drawn.seen(each(tree.patterns(a), tree.patterns(b)))
  ignored = picked(tree.detectors(), picks)
  file = bench_of([a, b], [tree])
  arguments = "a b run -l 0 {ignoring(ignored)}"
  outcome = judge_on(file, count_lines(seen, "(silence)").join("\n"), arguments)
  coincidences = count_lines(long_run.as_coincidences(seen), "(pulses)")
  expect judge_on(file, coincidences.join("\n"), arguments).stdout == outcome.stdout

  (heading, rows) = (heading_of(outcome), rows_of(outcome.stdout, 1))
  expect heading[1..] == [("a", a), ("b", b)].filter_map(((name, lamp)) => {
    chances = model.unaware_of(ignored, tree.patterns(lamp))
    long_run.note(name, chances, long_run.seen_without(ignored, seen), heading[0], rows)
  })
}
