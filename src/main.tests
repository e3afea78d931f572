// These tests run the real main on a simulated machine.
import server/scenarios { CommandResult, run_command }
import ./fraction
import ./long_run { warning_about }
import ./model { Lamp, Tree, bench_of }
import ./end_to_end/drawing { Drawn, Picks, count_lines, ignoring, picked }
import ./end_to_end/output { heading_of, is_rounded, no_such_run, rows_of, stray_hash }
import ./end_to_end/samples {
  example, faint_lab, lab, leaky_counts, leaky_patterns, two_way_counts,
}

// Runs a command beside a file called lab, and counts in one called run.
pub fn run_on(
  contents: [u8],
  arguments: Str,
  counted: [u8] = "(pulses): 9\nA: 4",
) -> CommandResult {
  var outcome = CommandResult {}
  scenarios.run(main, autostart: false, files: [("lab", contents), ("run", counted)], () => {
    outcome = run_command(arguments)
  })

  outcome
}

pub fn judge_on(contents: [u8], counted: [u8], arguments: Str) -> CommandResult {
  run_on(contents, "judge lab {arguments}", counted)
}

// Each command, for a file that has the sources of `lab` and a layout of this name.
pub fn every_command(layout: Str) -> List<Text> {
  [
    "patterns lab",
    "patterns lab -l {layout}",
    "coincidences lab",
    "rank lab single pairs",
    "plan lab single pairs",
    "judge lab single pairs run -l {layout}",
  ]
}

// Runs a command on a file that has this layout and then the lab's, which are sound.
pub fn run_beside_lab(layout: Str, command: u8) -> CommandResult {
  commands = every_command("direct")
  run_on(layout + lab, commands[Int(command) % commands.size])
}

pub fn prints(text: Str) -> CommandResult { CommandResult { stdout: "{text}\n" } }

pub fn refuses(exit_code: u8, message: Str) -> CommandResult {
  CommandResult { exit_code, stderr: "clicks: {message}\n" }
}

test "without a choice, every source is tried on every layout" with scenarios {
  expect run_on(lab, "patterns lab").stdout.lines().filter(line => line.starts_with("Layout")) == [
    "Layout direct, source single",
    "Layout direct, source pairs",
    "Layout split, source single",
    "Layout split, source pairs",
  ]
}

test "each section of a long report is what asking for it alone prints" with scenarios {
  command = each("patterns lab", "coincidences lab")
  (option, layouts, sources) = each(
    ("", "direct split", "single pairs"),
    ("-l split", "split", "single pairs"),
    ("-s pairs", "direct split", "pairs"),
  )

  var alone = List<Text>()
  for layout in layouts.words() {
    for source in sources.words() {
      alone.push(run_on(lab, "{command} -l {layout} -s {source}").stdout)
    }
  }

  expect run_on(lab, "{command} {option}") == CommandResult { stdout: alone.join("\n") }
}

test "an unknown name is refused with the names that there are" with scenarios {
  (option, message) = each(
    ("-s laser", "lab: there's no source laser. The file has single, pairs"),
    ("-l ring", "lab: there's no layout ring. The file has direct, split"),
  )

  expect run_on(lab, "patterns lab {option}") == refuses(1, message)
}

test "a file that can't be read exits with 2" with scenarios {
  expect run_on(lab, "patterns other") == refuses(2, "other: no such file or folder")
}

test "--no-false-clicks is the same as a file without any" with scenarios {
  command = each(every_command("split"))
  turned_off = run_on(lab, "{command} --no-false-clicks")
  expect turned_off.exit_code == 0
  expect turned_off == run_on(lab.replace(", false clicks 10%", ""), command)
}

test "judge names the likelier source, and sets the counts beside what each would give"
    with scenarios {
  counted =
    "# Tuesday's run\r\nB+A: 1\r\nA: 1702  # the upper arm\r\n\r\nB: 1664\r\n(silence): 296633\r\n"
  expect judge_on(faint_lab, counted, "laser heralded run --layout two-way") == prints("""
    The counts favor heralded, by 329.313 to 1

    Only these click  Seen    Expected from laser  Expected from heralded
    (silence)         296633  296554               296700
    A                 1702    1717.85              1650.02
    B                 1664    1717.85              1650.02
    A + B             1       9.90313              0.1848
    """)
}

test "judge weighs a trillion pulses from coincidence counters" with scenarios {
  counted = """
    (pulses): 1000000000000
    A: 3635412077
    B: 3635298140
    C: 3635371569
    A + B: 13160212
    A + C: 13154870
    B + C: 13158033
    A + B + C: 31276
    """
  expect judge_on(faint_lab, counted, "heralded laser run --layout three-way") == prints("""
    The counts favor laser, by 7.71878e55064918 to 1

    Only these click  Seen          Expected from heralded  Expected from laser
    (silence)         989133360053  9.89598e11              9.89137e11
    A                 3609128271    3.46705e9               3.60801e9
    B                 3609011171    3.46705e9               3.60801e9
    C                 3609089942    3.46705e9               3.60801e9
    A + B             13128936      247288                  1.31042e7
    A + C             13123594      247288                  1.31042e7
    B + C             13126757      247288                  1.31042e7
    A + B + C         31276         0.731466                31285.5
    """)
}

const twin_lab = """
  source single: P(1) = 1
  source twin: P(2) = 1

  layout two-way
    input -> half
    splitter half: 1/2 -> A, 1/2 -> B
    detector A: efficiency 60%, false clicks 1e-3
    detector B: efficiency 60%, false clicks 1e-3
  """

test "with false clicks off, one coincidence rules out single photons" with scenarios {
  counted = "(silence): 40\nA: 59\nA + B: 1\n"
  expected = prints("""
    The counts rule out single
    Note: single never gives A + B (seen 1)
    Note: twin fits badly at B (seen 0, expected 33)

    Only these click  Seen  Expected from single  Expected from twin
    (silence)         40    40                    16
    A                 59    30                    33
    B                 0     30                    33
    A + B             1     0                     18
    """)

  expect judge_on(twin_lab, counted, "single twin run --layout two-way --no-false-clicks")
    == CommandResult { ..expected, stderr: warning_about("B", "1 row") }
}

test "counts that are as likely from either source favor neither" with scenarios {
  file = """
    source low: P(0) = 2/3, P(1) = 1/3
    source high: P(0) = 1/3, P(1) = 2/3

    layout direct
      input -> A
      detector A
    """
  counted = "(pulses): 2000000000\nA: 1000000000\n"
  expect judge_on(file, counted, "low high run --layout direct") == prints("""
    The counts favor neither source

    Only these click  Seen        Expected from low  Expected from high
    (silence)         1000000000  1.33333e9          6.66667e8
    A                 1000000000  6.66667e8          1.33333e9
    """)
}

test "counts that no run could give are refused at their (pulses)" with scenarios {
  counted = "A: 70\nB: 60\n(pulses): 100\nA + B: 20\n"
  expect judge_on(twin_lab, counted, "single twin run --layout two-way")
    == refuses(1, "run:3: {no_such_run}")
}

test "judge's refusals name the file that's at fault" with scenarios {
  (extra, arguments, exit_code, message) = each(
    ("", "single pairs run -l direct", 1, "run:1: there's no detector B. The layout has A"),
    (
      "",
      "single pairs run -l split",
      1,
      "run: the counts need a line `(silence): N` or `(pulses): N`",
    ),
    ("", "single pairs other -l split", 2, "other: no such file or folder"),
    ("", "laser pairs run -l split", 1, "lab: there's no source laser. The file has single, pairs"),
    (
      "",
      "single laser run -l split",
      1,
      "lab: there's no source laser. The file has single, pairs",
    ),
    ("", "single pairs run -l ring", 1, "lab: there's no layout ring. The file has direct, split"),
    ("\ndetector C#2", "single pairs run -l direct", 1, "lab:13: {stray_hash}"),
  )

  expect judge_on(lab + extra, "B: 1", arguments) == refuses(u8(exit_code), message)
}

test "judge needs a layout, even if the file has only one" with scenarios {
  outcome = judge_on(twin_lab, "(pulses): 1", "single twin run")
  expect (outcome.exit_code, outcome.stdout) == (2, "")
  expect outcome.stderr.contains("--layout")
}

test "the last --layout counts" with scenarios {
  expect judge_on(lab, "(pulses): 2\nB: 1", "single pairs run -l direct -l split").exit_code == 0
}

test "judge agrees with dealing out the photons, with (silence) and with (pulses)" (
  tree: Tree,
  a: Lamp,
  b: Lamp,
  drawn: Drawn,
) with scenarios {
  (first, second) = (tree.patterns(a), tree.patterns(b))
  seen = drawn.seen(first, has_strays: each(false, true), is_short: true)
  file = bench_of([a, b], [tree])
  outcome = judge_on(file, count_lines(seen, "(silence)").join("\n"), "a b run -l 0")
  expect outcome.stderr == ""
  coincidences = long_run.as_coincidences(seen)
  expect judge_on(file, count_lines(coincidences, "(pulses)").join("\n"), "a b run -l 0")
    == CommandResult { ..outcome, stderr: long_run.warning(first, second, seen, coincidences) }
  expect outcome.stdout.lines()[0]
    == long_run.verdict(first, second, seen, fraction.rounded_quotient)

  rows = rows_of(outcome.stdout, 1)
  expect rows.map(row => row[0])
    == rows_of(run_on(file, "patterns lab -s a").stdout, 1)[..seen.size].map(row => row[0])
  for row in rows {
    fired = row[0].split_text(" + ").map(name => "{name}").filter(name => name != "(silence)")
    expect row[1].to_int() == seen.get(fired)
    for (cell, chances) in [(row[2], first), (row[3], second)] {
      expect chances.get(fired) is some(chance)
        and is_rounded(cell, chance.to_float() * F64(seen.values().sum()))
    }
  }
}

// The example without its last layout. The owner's cases for --ignore have only the first three,
// and the fourth would add a row to their tables for `rank` and `plan`.
fn three_layouts() -> [u8] { example.cut_bytes("layout filtered").0 }

test "an ignored detector's light is lost" with scenarios {
  command = "patterns lab --layout three-way --source heralded --ignore B --no-false-clicks"
  expect run_on(example, command) == prints("""
    Layout three-way, source heralded

    Only these click  Chance  Exactly
    (silence)         0.8008  1001/1250
    A                 0.0994  497/5000
    C                 0.0994  497/5000
    A + C             0.0004  1/2500
    (total)           1       1
    """)
}

test "every name to ignore counts once, and the other detectors keep their order" with scenarios {
  file = """
    source pair: P(2) = 1
    layout four-way
      input -> s
      splitter s: 10% -> A, 20% -> B, 30% -> C, 40% -> D
      detector D: efficiency 50%
      detector A: false clicks 20%
      detector C: false clicks 50%
      detector B
    """
  command = each(
    "coincidences lab --ignore C --ignore A --ignore C",
    "--ignore A coincidences lab --ignore C",
  )

  expect run_on(file, command) == prints("""
    Layout four-way, source pair

    At least these click  Correlation  Chance  Exactly
    D                     -            0.36    9/25
    B                     -            0.36    9/25
    D + B                 0.617284     0.08    2/25

    Number of clicks  Chance  Exactly
    0                 0.36    9/25
    1                 0.56    14/25
    2                 0.08    2/25
    """)
}

test "rank ignores a detector that just one layout has" with scenarios {
  expect run_on(three_layouts(), "rank lab heralded laser --ignore C") == prints("""
    Best at telling heralded from laser: two-way

    Rank  Layout     Right guess  Difference  Exactly
    1     two-way    0.528526     0.0570513   4457135403/78125000000
    2     direct     0.51937      0.0387404   24212763/625000000
    3     three-way  0.513177     0.026354    2058906033/78125000000
    """)
}

test "plan ignores a detector in each layout that has it" with scenarios {
  expect run_on(three_layouts(), "plan lab heralded laser --ignore A --risk 5%") == prints("""
    Quickest at telling heralded from laser: three-way

    Rank  Layout     Pulses
    1     three-way  753
    2     two-way    22087
    3     direct     never
    """)
}

test "a layout's only detector may be ignored, and a filter of that name stays" with scenarios {
  file = """
    source one: P(1) = 1
    layout direct
      input -> X
      detector X: efficiency 60%, false clicks 1%
    layout dimmed
      input -> X
      filter X: 1/4 -> A
      detector A
    """
  expect run_on(file, "patterns lab --ignore X") == prints("""
    Layout direct, source one

    Only these click  Chance  Exactly
    (silence)         1       1
    (total)           1       1

    Layout dimmed, source one

    Only these click  Chance  Exactly
    (silence)         0.75    3/4
    A                 0.25    1/4
    (total)           1       1
    """)
}

test "a name to ignore has to be a detector of a layout that's used" with scenarios {
  (command, name, known) = each(
    ("patterns lab --layout two-way --ignore A", "APD3", "Layout two-way has A, B"),
    ("coincidences lab -l direct", "B", "Layout direct has A"),
    ("judge lab heralded laser run -l direct", "B", "Layout direct has A"),
    ("patterns lab -l dark", "A", "Layout dark has none"),
    ("patterns lab", "half", "The file has A, B, APD3"),
    ("rank lab heralded laser", "dump", "The file has A, B, APD3"),
    ("plan lab heralded laser", "a", "The file has A, B, APD3"),
  )

  file = concat([example.replace(" C", " APD3"), "layout dark\ninput -> dump"])
  expect run_on(file, "{command} --ignore {name} {each("", "--ignore Z")}")
    == refuses(1, "lab: there's no detector {name} to ignore. {known}")
}

test "ignoring a detector excuses no mistake in the bench" with scenarios {
  (sound, wrong) = each(("10%", "110%"), ("-> B", "-> A"))
  file = lab.replace(sound, wrong)
  expected = run_on(file, "patterns lab")
  expect expected.exit_code == 1
  expect run_on(file, "patterns lab --ignore A") == expected
}

test "a run with a leaky detector is judged by the others, whichever way it's written"
    with scenarios {
  counted = each(leaky_counts, leaky_patterns.bytes)
  expect judge_on(example, counted, "heralded laser run --layout three-way --ignore C")
    == prints("""
      The counts favor heralded, by 8.025e38 to 1

      Only these click  Seen  Expected from heralded  Expected from laser
      (silence)         7997  7991.99                 8169.75
      A                 1010  1001.01                 869.236
      B                 987   1001.01                 869.236
      A + B             6     5.99601                 91.78
      """)
}

test "a run with a dead detector is judged by the others" with scenarios {
  counted = "(silence): 817\nA: 85\nB: 89\nC: 0\nA + B: 9\n"
  expect judge_on(example, counted, "heralded laser run --ignore C --layout three-way")
    == prints("""
      The counts favor laser, by 6.3571e7 to 1

      Only these click  Seen  Expected from heralded  Expected from laser
      (silence)         817   799.199                 816.975
      A                 85    100.101                 86.9236
      B                 89    100.101                 86.9236
      A + B             9     0.599601                9.178
      """)
}

test "a slip that only an ignored detector's line shows gets no verdict" with scenarios {
  counted = leaky_counts.replace("A: 1016", "A: 101")
  expect judge_on(example, counted, "heralded laser run -l three-way")
    == refuses(1, "run:2: {no_such_run}")
  expect judge_on(example, counted, "heralded laser run -l three-way --ignore C")
    == refuses(1, "run:2: {no_such_run}{advice_on("C")}")
}

// One layout's detector often has the name of the other's splitter or filter.
test "--ignore is the same as cutting the detectors out of the file" (
  trees: [Tree; 2],
  a: Lamp,
  b: Lamp,
  picks: Picks,
) with scenarios {
  ignored = picked(trees.flat_map(tree => tree.detectors()), picks)
  command = each(
    "patterns lab",
    "coincidences lab -s b --no-false-clicks",
    "rank lab a b",
    "plan lab a b --risk 5%",
  )

  expected = run_on(bench_of([a, b], trees, without: ignored), command)
  expect expected.exit_code == 0
  expect run_on(bench_of([a, b], trees), "{command} {ignoring(ignored)}") == expected
}

test "with --ignore, a run is judged as if those detectors had never been there" (
  tree: Tree,
  a: Lamp,
  b: Lamp,
  picks: Picks,
  drawn: Drawn,
) with scenarios {
  ignored = picked(tree.detectors(), picks)
  seen = drawn.seen(tree.patterns(a), has_strays: false)
  by_others = long_run.seen_without(ignored, seen)
  cut = bench_of([a, b], [tree], without: ignored)
  expected = judge_on(cut, count_lines(by_others, "(silence)").join("\n"), "a b run -l 0")
  expect expected.exit_code == 0

  first = model.unaware_of(ignored, tree.patterns(a))
  second = model.unaware_of(ignored, tree.patterns(b))
  arguments = "a b run -l 0 {ignoring(ignored)}"
  for (counted, key) in [(seen, "(silence)"), (long_run.as_coincidences(seen), "(pulses)")] {
    lines = count_lines(counted, key)
    expect judge_on(bench_of([a, b], [tree]), lines.join("\n"), arguments)
      == CommandResult { ..expected, stderr: long_run.warning(first, second, by_others, counted) }
  }
}

test "ignoring a detector never changes a coincidence among the others" (
  tree: Tree,
  lamp: Lamp,
  picks: Picks,
) with scenarios {
  ignored = picked(tree.detectors(), picks)
  file = bench_of([lamp], [tree])
  among_others = rows_of(run_on(file, "coincidences lab").stdout, 1)
    .filter(row => not row[0].split_text(" + ").any(name => ignored.has(name)))
  expect rows_of(run_on(file, "coincidences lab {ignoring(ignored)}").stdout, 1) == among_others
}

test "an ignored detector's efficiency and false clicks change no answer" (
  tree: Tree,
  pick: u8,
  efficiency: model.Sixths,
  false_clicks: model.Sixths,
) with scenarios {
  [name] = picked(tree.detectors(), [pick, none, none]) else return
  var parts = tree.parts()
  for at, edit part in parts {
    if "p{at}" == name { part.element = :detects(efficiency, false_clicks) }
  }

  command = each(every_command("tree"))
  (arguments, counted) = ("{command} --ignore {name}", "(silence): 5\n{name}: 4")
  expected = run_on(tree.written("tree") + lab, arguments, counted)
  expect expected.exit_code == 0
  expect run_on(model.written("tree", parts) + lab, arguments, counted) == expected
}

test "a forgotten line gets a warning, and a count of 0 confirms it" with scenarios {
  counted = "{each("(pulses): 1000", "(silence): 720")}\nA: 140\nB: 140\n"
  expected = prints("""
    The counts favor heralded, by 9.65515e8 to 1

    Only these click  Seen  Expected from heralded  Expected from laser
    (silence)         720   700.397                 739.099
    A                 140   149.202                 120.677
    B                 140   149.202                 120.677
    A + B             0     1.198                   19.5477
    """)

  arguments = "heralded laser run --layout two-way"
  expect judge_on(example, counted, arguments)
    == CommandResult { ..expected, stderr: warning_about("A + B", "1 row") }
  expect judge_on(example, counted + "B + A: 0", arguments) == expected
}

test "one warning names the table's first forgotten row, and counts them all" with scenarios {
  counted = "(pulses): 1000\nA: 100\nB: 100"
  expect judge_on(example, counted, "heralded laser run -l three-way").stderr
    == warning_about("C", "4 rows")
}

test "the warning goes by either source's exact expected count" with scenarios {
  (chances, stderr) = each(
    ("P(0) = 0.95, P(1) = 0.05", warning_about("A", "1 row")),
    ("P(0) = 0.950000000001, P(1) = 0.049999999999", ""),
  )

  file = "source dark: P(0) = 1\nsource dim: {chances}\nlayout direct\ninput -> A\ndetector A"
  sources = each("dark dim", "dim dark")
  expect judge_on(file, "(pulses): 100", "{sources} run -l direct").stderr == stderr
}

test "with --ignore, a row needs a line for just its own detectors" with scenarios {
  arguments = "heralded laser run -l three-way --ignore C"
  counted = "(silence): 800\nA: 100\nB: 100\n"
  expect judge_on(example, counted + "A + B: 1", arguments).stderr == ""
  expect judge_on(example, counted + "A + B + C: 1", arguments).stderr
    == warning_about("A + B", "1 row")
}

test "just the rows that have no line and are expected 5 times get the warning" (
  tree: Tree,
  a: Lamp,
  b: Lamp,
  picks: Picks,
  drawn: Drawn,
  keeps_zero: [Bool; 3],
) with scenarios {
  seen = drawn.seen(tree.patterns(a))
  (counted, key) = each((seen, "(silence)"), (long_run.as_coincidences(seen), "(pulses)"))
  var lines = long_run.Seen()
  for at, group in seen.keys() {
    count = counted.get(group) else 0
    if count > 0 or group.is_empty() or keeps_zero[at % 3] { lines[group] = count }
  }

  ignored = picked(tree.detectors(), picks)
  first = model.unaware_of(ignored, tree.patterns(a))
  second = model.unaware_of(ignored, tree.patterns(b))
  file = bench_of([a, b], [tree])
  arguments = "{each("a b", "b a")} run -l 0 {ignoring(ignored)}"
  outcome = judge_on(file, count_lines(lines, key).join("\n"), arguments)
  expect outcome.stderr
    == long_run.warning(first, second, long_run.seen_without(ignored, seen), lines)

  // With every 0 written out, the warning goes and nothing else changes.
  in_full = judge_on(file, count_lines(seen, "(silence)").join("\n"), arguments)
  expect in_full == CommandResult { stdout: outcome.stdout }
}

test "counts that room light has spoiled get a note under their huge odds" with scenarios {
  counted = each(leaky_counts, leaky_patterns.bytes)
  expect judge_on(example, counted, "heralded laser run --layout three-way") == prints("""
    The counts favor laser, by 4.69041e189 to 1
    Note: laser fits badly at C (seen 2401, expected 786.151)

    Only these click  Seen  Expected from heralded  Expected from laser
    (silence)         5596  6996.97                 7383.6
    A                 806   995.025                 786.151
    B                 789   995.025                 786.151
    C                 2401  995.025                 786.151
    A + B             5     5.98103                 83.0849
    A + C             204   5.98103                 83.0849
    B + C             198   5.98103                 83.0849
    A + B + C         1     0.014977                8.69515
    """)
}

test "counts that are judged on the wrong layout get a note" with scenarios {
  expect heading_of(judge_on(example, two_way_counts, "heralded laser run -l three-way")) == [
    "The counts favor heralded, by 9.62091e11 to 1",
    "Note: heralded fits badly at C (seen 0, expected 99.5025)",
  ]
}

test "a forgotten line can get both a note and the warning" with scenarios {
  counted = "(silence): 7380\nA: 790\nB: 781\nC: 788\nA + B: 85\nA + C: 80\nA + B + C: 9\n"
  expected = prints("""
    The counts favor laser, by 2.62584e144 to 1
    Note: laser fits badly at B + C (seen 0, expected 82.362)

    Only these click  Seen  Expected from heralded  Expected from laser
    (silence)         7380  6936.09                 7319.36
    A                 790   986.368                 779.312
    B                 781   986.368                 779.312
    C                 788   986.368                 779.312
    A + B             85    5.929                   82.362
    A + C             80    5.929                   82.362
    B + C             0     5.929                   82.362
    A + B + C         9     0.0148467               8.6195
    """)

  expect judge_on(example, counted, "heralded laser run --layout three-way")
    == CommandResult { ..expected, stderr: warning_about("B + C", "1 row") }
}

const dim_lab = """
  source dim: P(0) = 0.9, P(1) = 0.1
  source bright: P(0) = 0.1, P(1) = 0.9

  layout direct
    input -> A
    detector A
  """

test "a count of just twice what's expected plus 20 gets no note, nor does the beaten source"
    with scenarios {
  expect judge_on(dim_lab, "(pulses): 100\nA: 40\n", "dim bright run --layout direct") == prints("""
    The counts favor dim, by 1.21577e19 to 1

    Only these click  Seen  Expected from dim  Expected from bright
    (silence)         60    90                 10
    A                 40    10                 90
    """)
}

test "a misfit goes by the exact expected count, whether it's the smaller or the larger"
    with scenarios {
  (chances, clicks, notes) = each(
    ("P(0) = 0.9, P(1) = 0.1", 41, "(seen 41, expected 10)"),
    ("P(0) = 0.900000000001, P(1) = 0.099999999999", 40, "(seen 40, expected 10)"),
    ("P(0) = 0.6, P(1) = 0.4", 10, ""),
    ("P(0) = 0.599999999999, P(1) = 0.400000000001", 10, "(seen 10, expected 40)"),
  )

  file = "source dark: P(0) = 1\nsource dim: {chances}\nlayout direct\ninput -> A\ndetector A"
  heading = heading_of(judge_on(file, "(pulses): 100\nA: {clicks}", "dim dark run -l direct"))
  expect heading.filter_map(line => line.strip_prefix("Note: dim fits badly at A ")).join("")
    == notes
}

test "when neither source is favored, both are checked" with scenarios {
  expect judge_on(dim_lab, "(silence): 50\nA: 50\n", "dim bright run --layout direct") == prints("""
    The counts favor neither source
    Note: dim fits badly at A (seen 50, expected 10)
    Note: bright fits badly at (silence) (seen 50, expected 10)

    Only these click  Seen  Expected from dim  Expected from bright
    (silence)         50    90                 10
    A                 50    10                 90
    """)
}

test "a source that's judged against itself has one note" with scenarios {
  expect heading_of(judge_on(dim_lab, "(silence): 50\nA: 50\n", "dim dim run -l direct"))
    == ["The counts favor neither source", "Note: dim fits badly at A (seen 50, expected 10)"]
}

test "a source that one stray pulse rules out gets the reason" with scenarios {
  counted = "(silence): 699697\nA: 99700\nB: 99700\nC: 99700\n"
    + "A + B: 400\nA + C: 400\nB + C: 400\nA + B + C: 1\n"
  arguments = "laser heralded run --layout three-way --no-false-clicks"
  expect judge_on(example, counted, arguments) == prints("""
    The counts rule out heralded
    Note: laser fits badly at A + B (seen 400, expected 8159.98)
    Note: heralded never gives A + B + C (seen 1)

    Only these click  Seen    Expected from laser  Expected from heralded
    (silence)         699697  740578               701799
    A                 99700   78031.8              98999.8
    B                 99700   78031.8              98999.8
    C                 99700   78031.8              98999.8
    A + B             400     8159.98              399.999
    A + C             400     8159.98              399.999
    B + C             400     8159.98              399.999
    A + B + C         1       844.798              0
    """)
}

test "when both are ruled out, each gets the table's first row that does it" with scenarios {
  file = concat(["source single: P(1) = 1\nsource twin: P(2) = 1\n", example])
  counted = "(pulses): 100\nA: 25\nB: 24\nC: 26\nA + B: 2\nA + C: 5\nB + C: 6\nA + B + C: 2\n"
  expect judge_on(file, counted, "twin single run --layout three-way --no-false-clicks")
    == prints("""
      The counts rule out both sources
      Note: twin never gives A + B + C (seen 2)
      Note: single never gives A + C (seen 3)

      Only these click  Seen  Expected from twin  Expected from single
      (silence)         36    16                  40
      A                 20    20                  20
      B                 18    20                  20
      C                 17    20                  20
      A + B             0     8                   0
      A + C             3     8                   0
      B + C             4     8                   0
      A + B + C         2     0                   0
      """)
}

test "a note names a single detector ahead of a pair of earlier ones" with scenarios {
  file = concat(["source dark: P(0) = 1\n", example])
  counted = "(silence): 900\nA + B: 50\nC: 50"
  (option, note) = each(
    ("", "Note: dark fits badly at C (seen 50, expected 0.998001)"),
    ("--no-false-clicks", "Note: dark never gives C (seen 50)"),
  )

  expect heading_of(judge_on(file, counted, "dark dark run -l three-way {option}"))[1..] == [note]
}

test "each source gets just the note that it should, whichever way the run is written" (
  tree: Tree,
  a: Lamp,
  other: Lamp,
  picks: Picks,
  drawn: Drawn,
) with scenarios {
  // With the same chances, neither is favored.
  b = each(other, a)
  seen = drawn.seen(each(tree.patterns(a), tree.patterns(b)))
  ignored = picked(tree.detectors(), picks)
  file = bench_of([a, b], [tree])
  arguments = "a b run -l 0 {ignoring(ignored)}"
  outcome = judge_on(file, count_lines(seen, "(silence)").join("\n"), arguments)
  coincidences = count_lines(long_run.as_coincidences(seen), "(pulses)")
  expect judge_on(file, coincidences.join("\n"), arguments).stdout == outcome.stdout

  (heading, rows) = (heading_of(outcome), rows_of(outcome.stdout, 1))
  expect heading[1..] == [("a", a), ("b", b)].filter_map(((name, lamp)) => {
    chances = model.unaware_of(ignored, tree.patterns(lamp))
    long_run.note(name, chances, long_run.seen_without(ignored, seen), heading[0], rows)
  })
}

// What's added to that if only the lines that name these ignored detectors stand in the way.
fn advice_on(names: Str) -> Text {
  ". They'd be accepted without the lines that name an ignored detector ({names}). "
    + "Check the other counts before deleting those lines"
}

test "a refusal says when an ignored detector's lines caused it" with scenarios {
  counted = leaky_counts.replace("C: 2804", "C: 9900")
  expect judge_on(example, counted, "heralded laser run --layout three-way --ignore C")
    == refuses(1, "run:2: {no_such_run}{advice_on("C")}")
}

test "a refusal points to the ignored detectors just when deleting their lines would end it" (
  tree: Tree,
  picks: Picks,
  drawn: Drawn,
  slips: [(u8, u16); 2],
) with scenarios {
  lamp = Lamp { counts: [0, 1, 2, 3, 4] }
  seen = drawn.seen(tree.patterns(lamp))
  var lines = long_run.as_coincidences(seen)
  for (pick, count) in slips[..each(1, 2)] { lines[seen.keys()[Int(pick) % seen.size]] = count }

  ignored = Set.of(picked(tree.detectors(), picks)).keys()
  var others = copy lines
  others.retain((group, _) => not group.any(name => ignored.has(name)))

  (file, arguments) = (bench_of([lamp], [tree]), "a a run -l 0")
  counted = count_lines(lines, "(pulses)").join("\n")
  outcome = judge_on(file, counted, "{arguments} {ignoring(ignored)}")
  plain = judge_on(file, counted, arguments)
  if plain.exit_code == 0 {
    expect outcome.exit_code == 0
  } else if judge_on(file, count_lines(others, "(pulses)").join("\n"), arguments).exit_code == 0 {
    named = ignored.filter(name => lines.any((group, _) => group.has(name)))
    line = 1 + (lines.keys().find([]) else panic("there's a (pulses) line"))
    expect outcome == refuses(1, "run:{line}: {no_such_run}{advice_on(named.join(", "))}")
  } else {
    expect outcome == plain
  }
}
