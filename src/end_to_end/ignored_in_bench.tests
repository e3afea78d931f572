// What --ignore does to a bench.
import server/scenarios
import ../main { every_command, prints, refuses, run_on }
import ../model { Lamp, Tree, bench_of }
import ./drawing { Picks, ignoring, picked }
import ./output { rows_of }
import ./samples { example, lab }

test "an ignored detector's light is lost" with scenarios {
  command = "patterns lab --layout three-way --source heralded --ignore B --no-false-clicks"
  expect run_on(example, command) == prints("""
    Layout three-way, source heralded

    Only these click  Chance  Exactly
    (silence)         0.8008  1001/1250
    A                 0.0994  497/5000
    C                 0.0994  497/5000
    A + C             0.0004  1/2500
    (total)           1       1
    """)
}

test "every name to ignore counts once, and the other detectors keep their order" with scenarios {
  file = """
    source pair: P(2) = 1
    layout four-way
      input -> s
      splitter s: 10% -> A, 20% -> B, 30% -> C, 40% -> D
      detector D: efficiency 50%
      detector A: false clicks 20%
      detector C: false clicks 50%
      detector B
    """
  command = each(
    "coincidences lab --ignore C --ignore A --ignore C",
    "--ignore A coincidences lab --ignore C",
  )

  expect run_on(file, command) == prints("""
    Layout four-way, source pair

    At least these click  Correlation  Chance  Exactly
    D                     -            0.36    9/25
    B                     -            0.36    9/25
    D + B                 0.617284     0.08    2/25

    Number of clicks  Chance  Exactly
    0                 0.36    9/25
    1                 0.56    14/25
    2                 0.08    2/25
    """)
}

// The example without its last layout. The owner's cases for --ignore have only the first three,
// and the fourth would add a row to their tables for `rank` and `plan`.
fn three_layouts() -> [u8] { example.cut_bytes("layout filtered").0 }

test "rank ignores a detector that just one layout has" with scenarios {
  expect run_on(three_layouts(), "rank lab heralded laser --ignore C") == prints("""
    Best at telling heralded from laser: two-way

    Rank  Layout     Right guess  Difference  Exactly
    1     two-way    0.528526     0.0570513   4457135403/78125000000
    2     direct     0.51937      0.0387404   24212763/625000000
    3     three-way  0.513177     0.026354    2058906033/78125000000
    """)
}

test "plan ignores a detector in each layout that has it" with scenarios {
  expect run_on(three_layouts(), "plan lab heralded laser --ignore A --risk 5%") == prints("""
    Quickest at telling heralded from laser: three-way

    Rank  Layout     Pulses
    1     three-way  753
    2     two-way    22087
    3     direct     never
    """)
}

test "a layout's only detector may be ignored, and a filter of that name stays" with scenarios {
  file = """
    source one: P(1) = 1
    layout direct
      input -> X
      detector X: efficiency 60%, false clicks 1%
    layout dimmed
      input -> X
      filter X: 1/4 -> A
      detector A
    """
  expect run_on(file, "patterns lab --ignore X") == prints("""
    Layout direct, source one

    Only these click  Chance  Exactly
    (silence)         1       1
    (total)           1       1

    Layout dimmed, source one

    Only these click  Chance  Exactly
    (silence)         0.75    3/4
    A                 0.25    1/4
    (total)           1       1
    """)
}

test "a name to ignore has to be a detector of a layout that's used" with scenarios {
  (command, name, known) = each(
    ("patterns lab --layout two-way --ignore A", "APD3", "Layout two-way has A, B"),
    ("coincidences lab -l direct", "B", "Layout direct has A"),
    ("judge lab heralded laser run -l direct", "B", "Layout direct has A"),
    ("patterns lab -l dark", "A", "Layout dark has none"),
    ("patterns lab", "half", "The file has A, B, APD3"),
    ("rank lab heralded laser", "dump", "The file has A, B, APD3"),
    ("plan lab heralded laser", "a", "The file has A, B, APD3"),
  )

  file = concat([example.replace(" C", " APD3"), "layout dark\ninput -> dump"])
  expect run_on(file, "{command} --ignore {name} {each("", "--ignore Z")}")
    == refuses(1, "lab: there's no detector {name} to ignore. {known}")
}

test "ignoring a detector excuses no mistake in the bench" with scenarios {
  (sound, wrong) = each(("10%", "110%"), ("-> B", "-> A"))
  file = lab.replace(sound, wrong)
  expected = run_on(file, "patterns lab")
  expect expected.exit_code == 1
  expect run_on(file, "patterns lab --ignore A") == expected
}

// One layout's detector often has the name of the other's splitter or filter.
test "--ignore is the same as cutting the detectors out of the file" (
  trees: [Tree; 2],
  a: Lamp,
  b: Lamp,
  picks: Picks,
) with scenarios {
  ignored = picked(trees.flat_map(tree => tree.detectors()), picks)
  command = each(
    "patterns lab",
    "coincidences lab -s b --no-false-clicks",
    "rank lab a b",
    "plan lab a b --risk 5%",
  )

  expected = run_on(bench_of([a, b], trees, without: ignored), command)
  expect expected.exit_code == 0
  expect run_on(bench_of([a, b], trees), "{command} {ignoring(ignored)}") == expected
}

test "ignoring a detector never changes a coincidence among the others" (
  tree: Tree,
  lamp: Lamp,
  picks: Picks,
) with scenarios {
  ignored = picked(tree.detectors(), picks)
  file = bench_of([lamp], [tree])
  among_others = rows_of(run_on(file, "coincidences lab").stdout, 1)
    .filter(row => not row[0].split_text(" + ").any(name => ignored.has(name)))
  expect rows_of(run_on(file, "coincidences lab {ignoring(ignored)}").stdout, 1) == among_others
}

test "an ignored detector's efficiency and false clicks change no answer" (
  tree: Tree,
  pick: u8,
  efficiency: model.Sixths,
  false_clicks: model.Sixths,
) with scenarios {
  [name] = picked(tree.detectors(), [pick, none, none]) else return
  var parts = tree.parts()
  for at, edit part in parts {
    if "p{at}" == name { part.element = :detects(efficiency, false_clicks) }
  }

  command = each(every_command("tree"))
  (arguments, counted) = ("{command} --ignore {name}", "(silence): 5\n{name}: 4")
  expected = run_on(tree.written("tree") + lab, arguments, counted)
  expect expected.exit_code == 0
  expect run_on(model.written("tree", parts) + lab, arguments, counted) == expected
}
