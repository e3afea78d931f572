// The tables of `patterns` and `coincidences`.
import server/scenarios
import ../main { prints, run_on }
import ../model { Lamp, Tree, bench_of }
import ./output { exact_column, rounds_each_chance, rows_of }
import ./samples { lab }

test "patterns prints each pattern and their total" with scenarios {
  expect run_on(lab, "patterns lab --layout split --source single") == prints("""
    Layout split, source single

    Only these click  Chance  Exactly
    (silence)         0.45    9/20
    A                 0.3     3/10
    B                 0.225   9/40
    A + B             0.025   1/40
    (total)           1       1
    """)
}

test "patterns agrees with dealing out the photons" (tree: Tree, lamp: Lamp) with scenarios {
  var expected = Map<Text, Text>.of_pairs([("(total)", "1")])
  for fired, chance in tree.patterns(lamp) {
    expected[if fired.is_empty() { "(silence)" } else { fired.join(" + ") }] = chance.written()
  }

  rows = rows_of(run_on(bench_of([lamp], [tree]), "patterns lab").stdout, 1)
  expect rows.size == expected.size
  expect exact_column(rows) == expected
  expect rounds_each_chance(rows)
}

test "coincidences prints groups of detectors and numbers of clicks" with scenarios {
  expect run_on(lab, "coincidences lab -l split -s single") == prints("""
    Layout split, source single

    At least these click  Correlation  Chance  Exactly
    A                     -            0.325   13/40
    B                     -            0.25    1/4
    A + B                 0.307692     0.025   1/40

    Number of clicks  Chance  Exactly
    0                 0.45    9/20
    1                 0.525   21/40
    2                 0.025   1/40
    """)
}

fn all_click(chances: model.Chances, group: [Text]) -> model.Ratio {
  model.chance_that(chances, fired => group.all(name => fired.has(name)))
}

test "coincidences agrees with dealing out the photons" (tree: Tree, lamp: Lamp) with scenarios {
  chances = tree.patterns(lamp)
  var groups = Map<Text, Text>(), counts = Map<Text, Text>()
  for group, _ in chances {
    counts["{group.size}"] = model.chance_that(chances, fired => fired.size == group.size).written()
    if not group.is_empty() {
      groups[group.join(" + ")] = all_click(chances, group).written()
    }
  }

  output = run_on(bench_of([lamp], [tree]), "coincidences lab").stdout
  expect exact_column(rows_of(output, 1)) == groups
  expect exact_column(rows_of(output, 2)) == counts
  expect rounds_each_chance(rows_of(output, 1) + rows_of(output, 2))

  for row in rows_of(output, 1) {
    group = row[0].split_text(" + ").map(name => "{name}")
    var if_independent = 1.0
    for name in group { if_independent *= all_click(chances, [name]).to_float() }
    if group.size == 1 or if_independent == 0.0 {
      expect row[1] == "-"
    } else {
      expected = all_click(chances, group).to_float() / if_independent
      expect row[1].to_float() is some(shown) and (shown - expected).abs() <= expected * 0.000005
    }
  }
}

test "with false clicks off, one photon never fires two detectors" (tree: Tree) with scenarios {
  file = "source faint: P(0) = 1/3, P(1) = 2/3\n" + tree.written("tree")
  command = each("patterns", "coincidences")
  for row in rows_of(run_on(file, "{command} lab --no-false-clicks").stdout, 1) {
    if row[0].contains("+") { expect row.last() == "0" }
  }
}
