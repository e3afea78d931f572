// The tables of `patterns` and `coincidences`.
import server/scenarios
import ../main { prints, run_on }
import ../model { Lamp, Tree, bench_of }
import ./output { exact_column, rounds_each_chance, rows_of }
import ./samples { lab }

test "patterns prints each pattern and their total" with scenarios {
  expect run_on(lab, "patterns lab --layout split --source single") == prints("""
    Layout split, source single

    Only these click  Chance  Exactly
    (silence)         0.45    9/20
    A                 0.3     3/10
    B                 0.225   9/40
    A + B             0.025   1/40
    (total)           1       1
    """)
}

test "patterns agrees with dealing out the photons" (tree: Tree, lamp: Lamp) with scenarios {
  var expected = Map<Text, Text>.of_pairs([("(total)", "1")])
  for fired, chance in tree.patterns(lamp) {
    expected[if fired.is_empty() { "(silence)" } else { fired.join(" + ") }] = chance.written()
  }

  rows = rows_of(run_on(bench_of([lamp], [tree]), "patterns lab").stdout, 1)
  expect rows.size == expected.size
  expect exact_column(rows) == expected
  expect rounds_each_chance(rows)
}

test "coincidences prints groups of detectors and numbers of clicks" with scenarios {
  expect run_on(lab, "coincidences lab -l split -s single") == prints("""
    Layout split, source single

    At least these click  Correlation  Chance  Exactly
    A                     -            0.325   13/40
    B                     -            0.25    1/4
    A + B                 0.307692     0.025   1/40

    Number of clicks  Chance  Exactly
    0                 0.45    9/20
    1                 0.525   21/40
    2                 0.025   1/40
    """)
}

test "a group with a detector that never clicks has no correlation" with scenarios {
  file = """
    source one: P(1) = 1
    source pair: P(2) = 1
    layout three
      input -> s
      splitter s: 1/2 -> A, 1/3 -> B, 1/6 -> C
      detector A: efficiency 1, false clicks 1/10
      detector B: efficiency 1, false clicks 1/10
      detector C: efficiency 0, false clicks 1/10
    """
  expect run_on(file, "coincidences lab --no-false-clicks") == prints("""
    Layout three, source one

    At least these click  Correlation  Chance    Exactly
    A                     -            0.5       1/2
    B                     -            0.333333  1/3
    C                     -            0         0
    A + B                 0            0         0
    A + C                 -            0         0
    B + C                 -            0         0
    A + B + C             -            0         0

    Number of clicks  Chance    Exactly
    0                 0.166667  1/6
    1                 0.833333  5/6
    2                 0         0
    3                 0         0

    Layout three, source pair

    At least these click  Correlation  Chance    Exactly
    A                     -            0.75      3/4
    B                     -            0.555556  5/9
    C                     -            0         0
    A + B                 0.8          0.333333  1/3
    A + C                 -            0         0
    B + C                 -            0         0
    A + B + C             -            0         0

    Number of clicks  Chance     Exactly
    0                 0.0277778  1/36
    1                 0.638889   23/36
    2                 0.333333   1/3
    3                 0          0
    """)
}

fn all_click(chances: model.Chances, group: [Text]) -> model.Ratio {
  model.chance_that(chances, fired => group.all(name => fired.has(name)))
}

test "coincidences agrees with dealing out the photons" (tree: Tree, lamp: Lamp) with scenarios {
  chances = tree.patterns(lamp)
  var groups = Map<Text, Text>(), counts = Map<Text, Text>()
  for group, _ in chances {
    counts["{group.size}"] = model.chance_that(chances, fired => fired.size == group.size).written()
    if not group.is_empty() {
      groups[group.join(" + ")] = all_click(chances, group).written()
    }
  }

  output = run_on(bench_of([lamp], [tree]), "coincidences lab").stdout
  expect exact_column(rows_of(output, 1)) == groups
  expect exact_column(rows_of(output, 2)) == counts
  expect rounds_each_chance(rows_of(output, 1) + rows_of(output, 2))

  for row in rows_of(output, 1) {
    group = row[0].split_text(" + ").map(name => "{name}")
    var if_independent = 1.0
    for name in group { if_independent *= all_click(chances, [name]).to_float() }
    if group.size == 1 or if_independent == 0.0 {
      expect row[1] == "-"
    } else {
      expected = all_click(chances, group).to_float() / if_independent
      expect row[1].to_float() is some(shown) and (shown - expected).abs() <= expected * 0.000005
    }
  }
}

test "with false clicks off, one photon never fires two detectors" (tree: Tree) with scenarios {
  file = "source faint: P(0) = 1/3, P(1) = 2/3\n" + tree.written("tree")
  command = each("patterns", "coincidences")
  for row in rows_of(run_on(file, "{command} lab --no-false-clicks").stdout, 1) {
    if row[0].contains("+") { expect row.last() == "0" }
  }
}
