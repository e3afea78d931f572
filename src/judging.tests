import ./helpers { number, optics_of, source_of }
import ./planning { Risk }

// What a perfect detector makes of a source that gives one photon with this chance.
fn coin(chance: Str) -> Prediction {
  (top, bottom) = (number(chance).numerator, number(chance).denominator)
  rest = bottom.checked_sub(top) else panic("a chance is at most one")
  clicks.predict(source_of("{rest}/{bottom} {chance}"), optics_of("1"))
}

fn verdict(first: Str, second: Str, silent: Str, clicked: Str) -> Text {
  run = counts.parse("(silence): {silent}\nA: {clicked}", optics_of("1").detectors).run
  match judge(run, coin(first), coin(second)) {
    :rules_out_both => "both out"
    :rules_out(side) => "{side} out"
    :favors_neither => "neither"
    :favors(side, odds) => "{side} by {odds.written()}"
  }
}

test "only a pattern that was seen, and has no chance at all, rules a source out" {
  expect verdict("0", "1", "1", "1") == "both out"
  expect verdict("0", "0", "5", "1") == "both out"
  expect verdict("0", "1/2", "999", "1") == "first out"
  expect verdict("1/2", "1", "1", "999") == "second out"
  expect verdict("0", "1/2", "3", "0") == "first by 8"
  expect verdict("1e-400", "1", "0", "1") == "second by 1e400"
}

test "odds that round to 1 favor neither" {
  expect verdict("1/3", "1/3", "5", "7") == "neither"
  expect verdict("1/3", "2/3", "1{"0".repeat(60)}", "1{"0".repeat(60)}") == "neither"
  expect verdict("0.5", "0.500002499999999999", "0", "1") == "neither"
  expect verdict("0.5", "0.5000025", "0", "1") == "second by 1.00001"
}

test "odds are rounded like other decimals, with a half rounded up" {
  expect verdict("1/2", "1/5", "0", "5") == "first by 97.6563"
  expect verdict("1", "1/5", "0", "9") == "first by 1.95313e6"
  expect verdict("1", "1/10", "0", "5") == "first by 100000"
  expect verdict("1", "1/10", "0", "6") == "first by 1e6"
  expect verdict("0.9999995", "1e-6", "0", "1") == "first by 1e6"
  expect verdict("0.99999949999999999", "1e-6", "0", "1") == "first by 999999"
}

test "the longest runs lose no digit" {
  many = "1{"0".repeat(40)}"
  expect verdict("1", "1/2", "0", "1000000000000") == "first by 9.57624e301029995663"
  expect verdict("1", "1/2", "0", many)
    == "first by 7.92163e3010299956639811952137388947244930267681"
  expect verdict("1", "1/10", "0", many) == "first by 1e{many}"
  expect verdict("1/3", "2/3", many, "1{"0".repeat(39)}1") == "second by 2"
  expect verdict("0", "1e-40", many, "0") == "first by 2.71828"
}

type Twentieths = Int where 1 <= it <= 19

test "odds agree with multiplying the chances out" (
  a: Twentieths,
  b: Twentieths,
  silent: u8,
  extra: u8,
) {
  clicked = Int(extra) + 1
  [first, second] = [a, b].map(chance => {
    helpers.nat(20 - chance).pow(silent).mul(helpers.nat(chance).pow(clicked))
  }) else panic("there are two")

  (side, odds) = if first.compare(second) > 0 {
    ("first", fraction.rounded_quotient(first, second))
  } else {
    ("second", fraction.rounded_quotient(second, first))
  }

  expect verdict("{a}/20", "{b}/20", "{silent}", "{clicked}")
    == if odds == "1" { "neither" } else { "{side} by {odds}" }
}

// Every way that the pulses can fall into the patterns, with its chance.
fn all_runs(pulses: Int, chances: [F64]) -> Map<List<Int>, F64> {
  var runs = Map<List<Int>, F64>.of_pairs([(List.filled(chances.size, 0), 1.0)])
  for _ in 0..pulses {
    var longer = Map<List<Int>, F64>()
    for seen, so_far in runs {
      for pattern, chance in chances {
        if chance == 0.0 { continue }
        var next = copy seen
        next[pattern] += 1
        longer.get_or_insert(next, 0.0) += so_far * chance
      }
    }

    runs = longer
  }

  runs
}

// How often the planned run speaks against the source that gave it, if either is equally likely.
fn chance_of_error(first: Prediction, second: Prediction, risk: Risk) -> F64 {
  pulses = planning.pulses_needed(first, second, risk) else panic("the sources differ")
  var total = 0.0
  for truth in Side.all {
    source = if truth is :first { first } else { second }
    chances = source.weights.map(weight => float_of(weight) / float_of(source.whole))
    for seen, chance in all_runs(Int(pulses.to_u64() else panic("the run is short")), chances) {
      is_right = match judge(Run { seen: seen.map(helpers.nat), pulses }, first, second) {
        :favors(side, _) => side == truth
        :favors_neither => true
        :rules_out(side) => side != truth
        :rules_out_both => false
      }

      if not is_right { total += chance / 2.0 }
    }
  }

  total
}

fn float_of(number: Nat) -> F64 { number.decimal().to_float() else panic("it's a number") }

test "over every run as long as planned, the wrong source is favored no more often than the risk" {
  (first, second, caught, false_clicks, percent) = each(
    ("0 1", "1", "1/2", "0", 1),
    ("0 1", "1", "1/2", "1/10", 1),
    ("2/3 1/3", "1/3 2/3", "1", "0", 5),
    ("1/10 9/10", "9/10 1/10", "1", "0", 31),
    ("1/1000 999/1000", "999/1000 1/1000", "1", "0", 1),
    ("0 1", "0 0 1", "1/2 1/2", "0", 1),
    ("0 1", "1/2 0 1/2", "1/2 2/5", "1/100", 10),
    ("0 1", "0 0 0 1", "1/3 1/3 1/4", "1/20", 15),
  )

  optics = optics_of(caught, false_clicks)
  (a, b) = (clicks.predict(source_of(first), optics), clicks.predict(source_of(second), optics))
  risk = Risk.read("{percent}%") else panic("it's a risk")
  expect 0.0 < chance_of_error(a, b, risk) <= F64(percent) / 100.0
}
