// The warning that `judge` gives when a line of the counts may have been forgotten.
import server/scenarios { CommandResult }
import ../long_run { warning_about }
import ../main { judge_on, prints }
import ../model { Lamp, Tree, bench_of }
import ./drawing { Drawn, Picks, count_lines, ignoring, picked }
import ./samples { example }

test "a forgotten line gets a warning, and a count of 0 confirms it" with scenarios {
  counted = "{each("(pulses): 1000", "(silence): 720")}\nA: 140\nB: 140\n"
  expected = prints("""
    The counts favor heralded, by 9.65515e8 to 1

    Only these click  Seen  Expected from heralded  Expected from laser
    (silence)         720   700.397                 739.099
    A                 140   149.202                 120.677
    B                 140   149.202                 120.677
    A + B             0     1.198                   19.5477
    """)

  arguments = "heralded laser run --layout two-way"
  expect judge_on(example, counted, arguments)
    == CommandResult { ..expected, stderr: warning_about("A + B", "1 row") }
  expect judge_on(example, counted + "B + A: 0", arguments) == expected
}

test "one warning names the table's first forgotten row, and counts them all" with scenarios {
  counted = "(pulses): 1000\nA: 100\nB: 100"
  expect judge_on(example, counted, "heralded laser run -l three-way").stderr
    == warning_about("C", "4 rows")
}

test "the warning goes by either source's exact expected count" with scenarios {
  (chances, stderr) = each(
    ("P(0) = 0.95, P(1) = 0.05", warning_about("A", "1 row")),
    ("P(0) = 0.950000000001, P(1) = 0.049999999999", ""),
  )

  file = "source dark: P(0) = 1\nsource dim: {chances}\nlayout direct\ninput -> A\ndetector A"
  sources = each("dark dim", "dim dark")
  expect judge_on(file, "(pulses): 100", "{sources} run -l direct").stderr == stderr
}

test "with --ignore, a row needs a line for just its own detectors" with scenarios {
  arguments = "heralded laser run -l three-way --ignore C"
  counted = "(silence): 800\nA: 100\nB: 100\n"
  expect judge_on(example, counted + "A + B: 1", arguments).stderr == ""
  expect judge_on(example, counted + "A + B + C: 1", arguments).stderr
    == warning_about("A + B", "1 row")
}

test "just the rows that have no line and are expected 5 times get the warning" (
  tree: Tree,
  a: Lamp,
  b: Lamp,
  picks: Picks,
  drawn: Drawn,
  keeps_zero: [Bool; 3],
) with scenarios {
  seen = drawn.seen(tree.patterns(a))
  (counted, key) = each((seen, "(silence)"), (long_run.as_coincidences(seen), "(pulses)"))
  var lines = long_run.Seen()
  for at, group in seen.keys() {
    count = counted.get(group) else 0
    if count > 0 or group.is_empty() or keeps_zero[at % 3] { lines[group] = count }
  }

  ignored = picked(tree.detectors(), picks)
  first = model.unaware_of(ignored, tree.patterns(a))
  second = model.unaware_of(ignored, tree.patterns(b))
  file = bench_of([a, b], [tree])
  arguments = "{each("a b", "b a")} run -l 0 {ignoring(ignored)}"
  outcome = judge_on(file, count_lines(lines, key).join("\n"), arguments)
  expect outcome.stderr
    == long_run.warning(first, second, long_run.seen_without(ignored, seen), lines)

  // With every 0 written out, the warning goes and nothing else changes.
  in_full = judge_on(file, count_lines(seen, "(silence)").join("\n"), arguments)
  expect in_full == CommandResult { stdout: outcome.stdout }
}
