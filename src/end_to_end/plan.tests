// `plan` orders layouts by the pulses that they need.
import big { Nat }
import server/scenarios
import ../long_run
import ../main { prints, refuses, run_on }
import ../model { Lamp, Tree, bench_of }
import ./output { exact_column, rows_of }
import ./samples { close_lab, faint_lab, lab }

test "plan names the layout that needs the fewest pulses" with scenarios {
  expect run_on(faint_lab, "plan lab heralded laser") == prints("""
    Quickest at telling heralded from laser: three-way

    Rank  Layout     Pulses
    1     three-way  233194
    2     two-way    267754
    3     direct     1313111
    """)
}

test "equal plans share a rank, and never comes last" with scenarios {
  file = """
    source one: P(1) = 1
    source dark: P(0) = 1

    layout blocked
      input -> dump

    layout whole
      input -> A
      detector A: efficiency 30%

    layout noisy
      input -> A
      detector A: efficiency 50%, false clicks 30%

    layout halves
      input -> half
      splitter half: 1/2 -> A, 1/2 -> B
      detector A: efficiency 30%
      detector B: efficiency 30%

    layout perfect
      input -> A
      detector A: false clicks 1%
    """
  expect run_on(file, "plan lab one dark --risk 1e-3 --no-false-clicks") == prints("""
    Quickest at telling one from dark: perfect

    Rank  Layout   Pulses
    1     perfect  1
    2     noisy    18
    3     whole    35
    3     halves   35
    5     blocked  never
    """)
}

test "plan prints a number of pulses in full" with scenarios {
  file = """
    source a: P(0) = 0.5, P(1) = 0.5
    source b: P(0) = 0.499999999999, P(1) = 0.500000000001

    layout direct
      input -> A
      detector A
    """
  expect run_on(file, "plan lab a b --risk 5%") == prints("""
    Quickest at telling a from b: direct

    Rank  Layout  Pulses
    1     direct  4605170185988091368035977
    """)
}

test "plan says when no layout helps" with scenarios {
  expect run_on(lab, "plan lab pairs pairs") == prints("""
    No layout tells pairs from pairs

    Rank  Layout  Pulses
    1     direct  never
    1     split   never
    """)
}

test "layouts that need as many pulses tie, though their overlaps differ" with scenarios {
  expect run_on(lab, "plan lab single pairs --risk 1% --risk 49.9%").stdout.lines()[0]
    == "Quickest at telling single from pairs: direct, split (a tie)"
}

test "every layout that needs the fewest pulses is a winner" with scenarios {
  expect run_on(close_lab, "plan lab one dark") == prints("""
    Quickest at telling one from dark: close, whole, halves (a tie)

    Rank  Layout  Pulses
    1     close   12
    1     whole   12
    1     halves  12
    4     blind   never
    """)
}

test "a risk that isn't above 0 and below 1/2 exits with 2" with scenarios {
  outcome = run_on(lab, "plan lab single pairs --risk {each("0", "1/2", "50%", "1", "-1%", "low")}")
  expect (outcome.exit_code, outcome.stdout) == (2, "")
  expect outcome.stderr.contains("--risk must be a chance above 0 and below 1/2")
}

test "plan refuses an unknown source" with scenarios {
  expect run_on(lab, each("plan lab single laser", "plan lab laser single"))
    == refuses(1, "lab: there's no source laser. The file has single, pairs")
}

type Percent = Int where 1 <= it <= 49

test "plan agrees with dealing out the photons" (trees: [Tree; 3], a: Lamp, b: Lamp, risk: Percent)
    with scenarios {
  output = run_on(bench_of([a, b], trees), "plan lab a b --risk {risk}%").stdout
  rows = rows_of(output, 1)
  cells = exact_column(rows.map(row => copy row[1..]))

  for at, tree in trees {
    (first, second) = (tree.patterns(a), tree.patterns(b))
    cell = cells.get("{at}") else panic("layout {at} was left out")
    if first == second {
      expect cell == "never"
    } else {
      expect Nat.parse_decimal(cell) is some(pulses)
        and long_run.is_fewest(pulses, first, second, model.ratio(risk, 100))
    }
  }

  // Padded with zeros, numbers sort as text, and before "never".
  keys = cells
    .map((layout, cell) => (if cell == "never" { cell } else { cell.pad_start(99, '0') }, layout))
    .sorted()
  expect rows.map(row => "{row[0]} {row[1]}")
    == keys.map(own => "{1 + keys.count(other => other.0 < own.0)} {own.1}")

  winners = rows.filter(row => row[0] == "1").map(row => row[1])
  expect output.lines()[0]
    == if keys[0].0 == "never" {
      "No layout tells a from b"
    } else {
      "Quickest at telling a from b: {winners.join(", ")}{if winners.size > 1 { " (a tie)" } else { "" }}"
    }
}
