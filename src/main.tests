// These tests run the real main on a simulated machine.
import server/scenarios { CommandResult, run_command }
import ./long_run
import ./model { Lamp, Tree, bench_of }
import ./end_to_end/drawing { Drawn, Picks, count_lines, ignoring, picked }
import ./end_to_end/output { no_such_run, rows_of }
import ./end_to_end/samples { example, lab, leaky_counts, leaky_patterns }

// Runs a command beside a file called lab, and counts in one called run.
pub fn run_on(
  contents: [u8],
  arguments: Str,
  counted: [u8] = "(pulses): 9\nA: 4",
) -> CommandResult {
  var outcome = CommandResult {}
  scenarios.run(main, autostart: false, files: [("lab", contents), ("run", counted)], () => {
    outcome = run_command(arguments)
  })

  outcome
}

pub fn judge_on(contents: [u8], counted: [u8], arguments: Str) -> CommandResult {
  run_on(contents, "judge lab {arguments}", counted)
}

// Each command, for a file that has the sources of `lab` and a layout of this name.
pub fn every_command(layout: Str) -> List<Text> {
  [
    "patterns lab",
    "patterns lab -l {layout}",
    "coincidences lab",
    "rank lab single pairs",
    "plan lab single pairs",
    "judge lab single pairs run -l {layout}",
  ]
}

// Runs a command on a file that has this layout and then the lab's, which are sound.
pub fn run_beside_lab(layout: Str, command: u8) -> CommandResult {
  commands = every_command("direct")
  run_on(layout + lab, commands[Int(command) % commands.size])
}

pub fn prints(text: Str) -> CommandResult { CommandResult { stdout: "{text}\n" } }

pub fn refuses(exit_code: u8, message: Str) -> CommandResult {
  CommandResult { exit_code, stderr: "clicks: {message}\n" }
}

test "without a choice, every source is tried on every layout" with scenarios {
  expect run_on(lab, "patterns lab").stdout.lines().filter(line => line.starts_with("Layout")) == [
    "Layout direct, source single",
    "Layout direct, source pairs",
    "Layout split, source single",
    "Layout split, source pairs",
  ]
}

test "each section of a long report is what asking for it alone prints" with scenarios {
  command = each("patterns lab", "coincidences lab")
  (option, layouts, sources) = each(
    ("", "direct split", "single pairs"),
    ("-l split", "split", "single pairs"),
    ("-s pairs", "direct split", "pairs"),
  )

  var alone = List<Text>()
  for layout in layouts.words() {
    for source in sources.words() {
      alone.push(run_on(lab, "{command} -l {layout} -s {source}").stdout)
    }
  }

  expect run_on(lab, "{command} {option}") == CommandResult { stdout: alone.join("\n") }
}

test "an unknown name is refused with the names that there are" with scenarios {
  (option, message) = each(
    ("-s laser", "lab: there's no source laser. The file has single, pairs"),
    ("-l ring", "lab: there's no layout ring. The file has direct, split"),
  )

  expect run_on(lab, "patterns lab {option}") == refuses(1, message)
}

test "a file that can't be read exits with 2" with scenarios {
  expect run_on(lab, "patterns other") == refuses(2, "other: no such file or folder")
}

test "--no-false-clicks is the same as a file without any" with scenarios {
  command = each(every_command("split"))
  turned_off = run_on(lab, "{command} --no-false-clicks")
  expect turned_off.exit_code == 0
  expect turned_off == run_on(lab.replace(", false clicks 10%", ""), command)
}

test "the last --layout counts" with scenarios {
  expect judge_on(lab, "(pulses): 2\nB: 1", "single pairs run -l direct -l split").exit_code == 0
}

// The example without its last layout. The owner's cases for --ignore have only the first three,
// and the fourth would add a row to their tables for `rank` and `plan`.
fn three_layouts() -> [u8] { example.cut_bytes("layout filtered").0 }

test "an ignored detector's light is lost" with scenarios {
  command = "patterns lab --layout three-way --source heralded --ignore B --no-false-clicks"
  expect run_on(example, command) == prints("""
    Layout three-way, source heralded

    Only these click  Chance  Exactly
    (silence)         0.8008  1001/1250
    A                 0.0994  497/5000
    C                 0.0994  497/5000
    A + C             0.0004  1/2500
    (total)           1       1
    """)
}

test "every name to ignore counts once, and the other detectors keep their order" with scenarios {
  file = """
    source pair: P(2) = 1
    layout four-way
      input -> s
      splitter s: 10% -> A, 20% -> B, 30% -> C, 40% -> D
      detector D: efficiency 50%
      detector A: false clicks 20%
      detector C: false clicks 50%
      detector B
    """
  command = each(
    "coincidences lab --ignore C --ignore A --ignore C",
    "--ignore A coincidences lab --ignore C",
  )

  expect run_on(file, command) == prints("""
    Layout four-way, source pair

    At least these click  Correlation  Chance  Exactly
    D                     -            0.36    9/25
    B                     -            0.36    9/25
    D + B                 0.617284     0.08    2/25

    Number of clicks  Chance  Exactly
    0                 0.36    9/25
    1                 0.56    14/25
    2                 0.08    2/25
    """)
}

test "rank ignores a detector that just one layout has" with scenarios {
  expect run_on(three_layouts(), "rank lab heralded laser --ignore C") == prints("""
    Best at telling heralded from laser: two-way

    Rank  Layout     Right guess  Difference  Exactly
    1     two-way    0.528526     0.0570513   4457135403/78125000000
    2     direct     0.51937      0.0387404   24212763/625000000
    3     three-way  0.513177     0.026354    2058906033/78125000000
    """)
}

test "plan ignores a detector in each layout that has it" with scenarios {
  expect run_on(three_layouts(), "plan lab heralded laser --ignore A --risk 5%") == prints("""
    Quickest at telling heralded from laser: three-way

    Rank  Layout     Pulses
    1     three-way  753
    2     two-way    22087
    3     direct     never
    """)
}

test "a layout's only detector may be ignored, and a filter of that name stays" with scenarios {
  file = """
    source one: P(1) = 1
    layout direct
      input -> X
      detector X: efficiency 60%, false clicks 1%
    layout dimmed
      input -> X
      filter X: 1/4 -> A
      detector A
    """
  expect run_on(file, "patterns lab --ignore X") == prints("""
    Layout direct, source one

    Only these click  Chance  Exactly
    (silence)         1       1
    (total)           1       1

    Layout dimmed, source one

    Only these click  Chance  Exactly
    (silence)         0.75    3/4
    A                 0.25    1/4
    (total)           1       1
    """)
}

test "a name to ignore has to be a detector of a layout that's used" with scenarios {
  (command, name, known) = each(
    ("patterns lab --layout two-way --ignore A", "APD3", "Layout two-way has A, B"),
    ("coincidences lab -l direct", "B", "Layout direct has A"),
    ("judge lab heralded laser run -l direct", "B", "Layout direct has A"),
    ("patterns lab -l dark", "A", "Layout dark has none"),
    ("patterns lab", "half", "The file has A, B, APD3"),
    ("rank lab heralded laser", "dump", "The file has A, B, APD3"),
    ("plan lab heralded laser", "a", "The file has A, B, APD3"),
  )

  file = concat([example.replace(" C", " APD3"), "layout dark\ninput -> dump"])
  expect run_on(file, "{command} --ignore {name} {each("", "--ignore Z")}")
    == refuses(1, "lab: there's no detector {name} to ignore. {known}")
}

test "ignoring a detector excuses no mistake in the bench" with scenarios {
  (sound, wrong) = each(("10%", "110%"), ("-> B", "-> A"))
  file = lab.replace(sound, wrong)
  expected = run_on(file, "patterns lab")
  expect expected.exit_code == 1
  expect run_on(file, "patterns lab --ignore A") == expected
}

test "a run with a leaky detector is judged by the others, whichever way it's written"
    with scenarios {
  counted = each(leaky_counts, leaky_patterns.bytes)
  expect judge_on(example, counted, "heralded laser run --layout three-way --ignore C")
    == prints("""
      The counts favor heralded, by 8.025e38 to 1

      Only these click  Seen  Expected from heralded  Expected from laser
      (silence)         7997  7991.99                 8169.75
      A                 1010  1001.01                 869.236
      B                 987   1001.01                 869.236
      A + B             6     5.99601                 91.78
      """)
}

test "a run with a dead detector is judged by the others" with scenarios {
  counted = "(silence): 817\nA: 85\nB: 89\nC: 0\nA + B: 9\n"
  expect judge_on(example, counted, "heralded laser run --ignore C --layout three-way")
    == prints("""
      The counts favor laser, by 6.3571e7 to 1

      Only these click  Seen  Expected from heralded  Expected from laser
      (silence)         817   799.199                 816.975
      A                 85    100.101                 86.9236
      B                 89    100.101                 86.9236
      A + B             9     0.599601                9.178
      """)
}

test "a slip that only an ignored detector's line shows gets no verdict" with scenarios {
  counted = leaky_counts.replace("A: 1016", "A: 101")
  expect judge_on(example, counted, "heralded laser run -l three-way")
    == refuses(1, "run:2: {no_such_run}")
  expect judge_on(example, counted, "heralded laser run -l three-way --ignore C")
    == refuses(1, "run:2: {no_such_run}{advice_on("C")}")
}

// One layout's detector often has the name of the other's splitter or filter.
test "--ignore is the same as cutting the detectors out of the file" (
  trees: [Tree; 2],
  a: Lamp,
  b: Lamp,
  picks: Picks,
) with scenarios {
  ignored = picked(trees.flat_map(tree => tree.detectors()), picks)
  command = each(
    "patterns lab",
    "coincidences lab -s b --no-false-clicks",
    "rank lab a b",
    "plan lab a b --risk 5%",
  )

  expected = run_on(bench_of([a, b], trees, without: ignored), command)
  expect expected.exit_code == 0
  expect run_on(bench_of([a, b], trees), "{command} {ignoring(ignored)}") == expected
}

test "with --ignore, a run is judged as if those detectors had never been there" (
  tree: Tree,
  a: Lamp,
  b: Lamp,
  picks: Picks,
  drawn: Drawn,
) with scenarios {
  ignored = picked(tree.detectors(), picks)
  seen = drawn.seen(tree.patterns(a), has_strays: false)
  by_others = long_run.seen_without(ignored, seen)
  cut = bench_of([a, b], [tree], without: ignored)
  expected = judge_on(cut, count_lines(by_others, "(silence)").join("\n"), "a b run -l 0")
  expect expected.exit_code == 0

  first = model.unaware_of(ignored, tree.patterns(a))
  second = model.unaware_of(ignored, tree.patterns(b))
  arguments = "a b run -l 0 {ignoring(ignored)}"
  for (counted, key) in [(seen, "(silence)"), (long_run.as_coincidences(seen), "(pulses)")] {
    lines = count_lines(counted, key)
    expect judge_on(bench_of([a, b], [tree]), lines.join("\n"), arguments)
      == CommandResult { ..expected, stderr: long_run.warning(first, second, by_others, counted) }
  }
}

test "ignoring a detector never changes a coincidence among the others" (
  tree: Tree,
  lamp: Lamp,
  picks: Picks,
) with scenarios {
  ignored = picked(tree.detectors(), picks)
  file = bench_of([lamp], [tree])
  among_others = rows_of(run_on(file, "coincidences lab").stdout, 1)
    .filter(row => not row[0].split_text(" + ").any(name => ignored.has(name)))
  expect rows_of(run_on(file, "coincidences lab {ignoring(ignored)}").stdout, 1) == among_others
}

test "an ignored detector's efficiency and false clicks change no answer" (
  tree: Tree,
  pick: u8,
  efficiency: model.Sixths,
  false_clicks: model.Sixths,
) with scenarios {
  [name] = picked(tree.detectors(), [pick, none, none]) else return
  var parts = tree.parts()
  for at, edit part in parts {
    if "p{at}" == name { part.element = :detects(efficiency, false_clicks) }
  }

  command = each(every_command("tree"))
  (arguments, counted) = ("{command} --ignore {name}", "(silence): 5\n{name}: 4")
  expected = run_on(tree.written("tree") + lab, arguments, counted)
  expect expected.exit_code == 0
  expect run_on(model.written("tree", parts) + lab, arguments, counted) == expected
}

// What's added to that if only the lines that name these ignored detectors stand in the way.
fn advice_on(names: Str) -> Text {
  ". They'd be accepted without the lines that name an ignored detector ({names}). "
    + "Check the other counts before deleting those lines"
}

test "a refusal says when an ignored detector's lines caused it" with scenarios {
  counted = leaky_counts.replace("C: 2804", "C: 9900")
  expect judge_on(example, counted, "heralded laser run --layout three-way --ignore C")
    == refuses(1, "run:2: {no_such_run}{advice_on("C")}")
}

test "a refusal points to the ignored detectors just when deleting their lines would end it" (
  tree: Tree,
  picks: Picks,
  drawn: Drawn,
  slips: [(u8, u16); 2],
) with scenarios {
  lamp = Lamp { counts: [0, 1, 2, 3, 4] }
  seen = drawn.seen(tree.patterns(lamp))
  var lines = long_run.as_coincidences(seen)
  for (pick, count) in slips[..each(1, 2)] { lines[seen.keys()[Int(pick) % seen.size]] = count }

  ignored = Set.of(picked(tree.detectors(), picks)).keys()
  var others = copy lines
  others.retain((group, _) => not group.any(name => ignored.has(name)))

  (file, arguments) = (bench_of([lamp], [tree]), "a a run -l 0")
  counted = count_lines(lines, "(pulses)").join("\n")
  outcome = judge_on(file, counted, "{arguments} {ignoring(ignored)}")
  plain = judge_on(file, counted, arguments)
  if plain.exit_code == 0 {
    expect outcome.exit_code == 0
  } else if judge_on(file, count_lines(others, "(pulses)").join("\n"), arguments).exit_code == 0 {
    named = ignored.filter(name => lines.any((group, _) => group.has(name)))
    line = 1 + (lines.keys().find([]) else panic("there's a (pulses) line"))
    expect outcome == refuses(1, "run:{line}: {no_such_run}{advice_on(named.join(", "))}")
  } else {
    expect outcome == plain
  }
}
