// What --ignore does to a run's counts.
import server/scenarios { CommandResult }
import ../long_run { warning_about }
import ../main { judge_on, prints, refuses }
import ../model { Lamp, Tree, bench_of }
import ./drawing { Drawn, Picks, count_lines, ignoring, picked }
import ./output { no_such_run }
import ./samples { example, leaky_counts, leaky_patterns, three_way_lab }

test "a run with a leaky detector is judged by the others, whichever way it's written"
    with scenarios {
  counted = each(leaky_counts, leaky_patterns.bytes)
  expect judge_on(example, counted, "heralded laser run --layout three-way --ignore C")
    == prints("""
      The counts favor heralded, by 8.025e38 to 1

      Only these click  Seen  Expected from heralded  Expected from laser
      (silence)         7997  7991.99                 8169.75
      A                 1010  1001.01                 869.236
      B                 987   1001.01                 869.236
      A + B             6     5.99601                 91.78
      """)
}

test "a run with a dead detector is judged by the others" with scenarios {
  counted = "(silence): 817\nA: 85\nB: 89\nC: 0\nA + B: 9\n"
  expect judge_on(example, counted, "heralded laser run --ignore C --layout three-way")
    == prints("""
      The counts favor laser, by 6.3571e7 to 1

      Only these click  Seen  Expected from heralded  Expected from laser
      (silence)         817   799.199                 816.975
      A                 85    100.101                 86.9236
      B                 89    100.101                 86.9236
      A + B             9     0.599601                9.178
      """)
}

test "with the first detector ignored, its lines add to the others' rows but don't confirm them"
    with scenarios {
  counted = "A: 40\rB: 20 # the upper arm\rC: 31\r\rB + A: 8\rC + A + B: 1\r(silence): 100\r"
  expected = prints("""
    The counts favor one, by 405160 to 1

    Only these click  Seen  Expected from one  Expected from pairs
    (silence)         140   137.214            154.856
    B                 28    31.086             17.8992
    C                 31    31.086             17.8992
    B + C             1     0.614              9.3458
    """)

  expect judge_on(three_way_lab, counted, "one pairs run --layout three --ignore A")
    == CommandResult { ..expected, stderr: warning_about("B + C", "1 row") }
}

test "with --ignore, a run is judged as if those detectors had never been there" (
  tree: Tree,
  a: Lamp,
  b: Lamp,
  picks: Picks,
  drawn: Drawn,
) with scenarios {
  ignored = picked(tree.detectors(), picks)
  seen = drawn.seen(tree.patterns(a), has_strays: false)
  by_others = long_run.seen_without(ignored, seen)
  cut = bench_of([a, b], [tree], without: ignored)
  expected = judge_on(cut, count_lines(by_others, "(silence)").join("\n"), "a b run -l 0")
  expect expected.exit_code == 0

  first = model.unaware_of(ignored, tree.patterns(a))
  second = model.unaware_of(ignored, tree.patterns(b))
  arguments = "a b run -l 0 {ignoring(ignored)}"
  for (counted, key) in [(seen, "(silence)"), (long_run.as_coincidences(seen), "(pulses)")] {
    lines = count_lines(counted, key)
    expect judge_on(bench_of([a, b], [tree]), lines.join("\n"), arguments)
      == CommandResult { ..expected, stderr: long_run.warning(first, second, by_others, counted) }
  }
}

// What's added to that if only the lines that name these ignored detectors stand in the way.
fn advice_on(names: Str) -> Text {
  ". They'd be accepted without the lines that name an ignored detector ({names}). "
    + "Check the other counts before deleting those lines"
}

test "a slip that only an ignored detector's line shows gets no verdict" with scenarios {
  counted = leaky_counts.replace("A: 1016", "A: 101")
  expect judge_on(example, counted, "heralded laser run -l three-way")
    == refuses(1, "run:2: {no_such_run}")
  expect judge_on(example, counted, "heralded laser run -l three-way --ignore C")
    == refuses(1, "run:2: {no_such_run}{advice_on("C")}")
}

test "a refusal says when an ignored detector's lines caused it" with scenarios {
  counted = leaky_counts.replace("C: 2804", "C: 9900")
  expect judge_on(example, counted, "heralded laser run --layout three-way --ignore C")
    == refuses(1, "run:2: {no_such_run}{advice_on("C")}")
}

test "a line that's wrong in itself gets no advice about ignored detectors" with scenarios {
  counted = "(pulses): 200\nA: 30\nB: 29\nC: 12x\nA + B: 1\n"
  expect judge_on(three_way_lab, counted, "one pairs run --layout three --ignore C")
    == refuses(1, "run:4: expected a whole number in digits, but found `12x`")
}

test "a refusal points to the ignored detectors just when deleting their lines would end it" (
  tree: Tree,
  picks: Picks,
  drawn: Drawn,
  slips: [(u8, u16); 2],
) with scenarios {
  lamp = Lamp { counts: [0, 1, 2, 3, 4] }
  seen = drawn.seen(tree.patterns(lamp))
  var lines = long_run.as_coincidences(seen)
  for (pick, count) in slips[..each(1, 2)] { lines[seen.keys()[Int(pick) % seen.size]] = count }

  ignored = Set.of(picked(tree.detectors(), picks)).keys()
  var others = copy lines
  others.retain((group, _) => not group.any(name => ignored.has(name)))

  (file, arguments) = (bench_of([lamp], [tree]), "a a run -l 0")
  counted = count_lines(lines, "(pulses)").join("\n")
  outcome = judge_on(file, counted, "{arguments} {ignoring(ignored)}")
  plain = judge_on(file, counted, arguments)
  if plain.exit_code == 0 {
    expect outcome.exit_code == 0
  } else if judge_on(file, count_lines(others, "(pulses)").join("\n"), arguments).exit_code == 0 {
    named = ignored.filter(name => lines.any((group, _) => group.has(name)))
    line = 1 + (lines.keys().find([]) else panic("there's a (pulses) line"))
    expect outcome == refuses(1, "run:{line}: {no_such_run}{advice_on(named.join(", "))}")
  } else {
    expect outcome == plain
  }
}
