// `rank` orders layouts by what one pulse shows.
import server/scenarios
import ../main { prints, refuses, run_on }
import ../model { Lamp, Tree, bench_of }
import ./output { is_rounded, rows_of }
import ./samples { close_lab, example, lab }

test "rank names the best layout" with scenarios {
  expect run_on(lab, "rank lab single pairs") == prints("""
    Best at telling single from pairs: split

    Rank  Layout  Right guess  Difference  Exactly
    1     split   0.582813     0.165625    53/320
    2     direct  0.5625       0.125       1/8
    """)
}

test "on the example bench, more detectors help and a filter hurts" with scenarios {
  rows = rows_of(run_on(example, "rank lab heralded laser").stdout, 1)
  expect rows.map(row => "{row[1]} {row[3]}")
    == ["three-way 0.0626621", "two-way 0.0570513", "direct 0.0387404", "filtered 0.00389091"]
}

test "only exact ties share a rank" with scenarios {
  benches = [("close", "0.5"), ("best", "0.500000000000000000001"), ("twin", "1/2"), ("blind", "0")]
  layouts = benches.map(((name, efficiency)) => {
    "layout {name}\ninput -> A\ndetector A: efficiency {efficiency}\n"
  })

  output = run_on(layouts.join("") + "source on: P(1) = 1\nsource off: P(0) = 1", "rank lab on off")
  expect rows_of(output.stdout, 1).map(row => "{row[0]} {row[1]}")
    == ["1 best", "2 close", "2 twin", "4 blind"]
}

test "rank says when there's no single winner" with scenarios {
  twins = lab.cut_text("layout split").0 + "layout twin\ninput -> B\ndetector B: efficiency 1/2"
  expect run_on(twins, "rank lab single pairs").stdout.lines()[0]
    == "Best at telling single from pairs: direct, twin (a tie)"
}

test "a layout that only rounds to the best difference is no winner" with scenarios {
  expect run_on(close_lab, "rank lab one dark") == prints("""
    Best at telling one from dark: whole, halves (a tie)

    Rank  Layout  Right guess  Difference  Exactly
    1     whole   0.75         0.5         1/2
    1     halves  0.75         0.5         1/2
    3     close   0.75         0.5         4999999999/10000000000
    4     blind   0.5          0           0
    """)
}

test "rank says when no layout helps" with scenarios {
  expect run_on(lab, "rank lab pairs pairs").stdout.lines()[0] == "No layout tells pairs from pairs"
}

test "layouts on which different sources look alike share rank 1, and none wins" with scenarios {
  file = """
    source one: P(1) = 1
    source two: P(2) = 1
    layout perfect
      input -> A
      detector A: efficiency 1, false clicks 0
    layout stuck
      input -> A
      detector A: efficiency 1/2, false clicks 1
    """
  expect run_on(file, "rank lab one two") == prints("""
    No layout tells one from two

    Rank  Layout   Right guess  Difference  Exactly
    1     perfect  0.5          0           0
    1     stuck    0.5          0           0
    """)
}

test "rank refuses an unknown source" with scenarios {
  expect run_on(lab, each("rank lab single laser", "rank lab laser single"))
    == refuses(1, "lab: there's no source laser. The file has single, pairs")
}

test "rank agrees with dealing out the photons" (trees: [Tree; 3], a: Lamp, b: Lamp)
    with scenarios {
  differences = trees.map(tree => tree.difference(a, b))
  ranks = differences.map(own => 1 + differences.count(other => other.is_above(own)))
  order = [0, 1, 2].sorted_by(at => ranks[at])
  output = run_on(bench_of([a, b], trees), "rank lab a b").stdout
  expect rows_of(output, 1).map(row => "{row[0]} {row[1]} {row[4]}")
    == order.map(at => "{ranks[at]} {at} {differences[at].written()}")

  for place, row in rows_of(output, 1) {
    at = order[place]
    expect is_rounded(row[2], trees[at].right_guess(a, b).to_float())
    expect is_rounded(row[3], differences[at].to_float())
  }

  winners = order.filter(at => ranks[at] == 1).map(at => "{at}")
  expect output.lines()[0]
    == if differences.all(difference => difference.top == 0) {
      "No layout tells a from b"
    } else {
      "Best at telling a from b: {winners.join(", ")}{if winners.size > 1 { " (a tie)" } else { "" }}"
    }
}
