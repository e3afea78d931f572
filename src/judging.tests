import ./helpers { number, optics_of, source_of }

// What a perfect detector makes of a source that gives one photon with this chance.
fn coin(chance: Str) -> Prediction {
  (top, bottom) = (number(chance).numerator, number(chance).denominator)
  rest = bottom.checked_sub(top) else panic("a chance is at most one")
  clicks.predict(source_of("{rest}/{bottom} {chance}"), optics_of("1"))
}

fn verdict(first: Str, second: Str, silent: Str, clicked: Str) -> Text {
  run = counts.parse("(silence): {silent}\nA: {clicked}", optics_of("1").detectors)
  match judge(run, coin(first), coin(second)) {
    :rules_out_both => "both out"
    :rules_out(side) => "{side} out"
    :favors_neither => "neither"
    :favors(side, odds) => "{side} by {odds.written()}"
  }
}

test "only a pattern that was seen, and has no chance at all, rules a source out" {
  expect verdict("0", "1", "1", "1") == "both out"
  expect verdict("0", "0", "5", "1") == "both out"
  expect verdict("0", "1/2", "999", "1") == "first out"
  expect verdict("1/2", "1", "1", "999") == "second out"
  expect verdict("0", "1/2", "3", "0") == "first by 8"
  expect verdict("1e-400", "1", "0", "1") == "second by 1e400"
}

test "odds that round to 1 favor neither" {
  expect verdict("1/3", "1/3", "5", "7") == "neither"
  expect verdict("1/3", "2/3", "1{"0".repeat(60)}", "1{"0".repeat(60)}") == "neither"
  expect verdict("0.5", "0.500002499999999999", "0", "1") == "neither"
  expect verdict("0.5", "0.5000025", "0", "1") == "second by 1.00001"
}

test "odds are rounded like other decimals, with a half rounded up" {
  expect verdict("1/2", "1/5", "0", "5") == "first by 97.6563"
  expect verdict("1", "1/5", "0", "9") == "first by 1.95313e6"
  expect verdict("1", "1/10", "0", "5") == "first by 100000"
  expect verdict("1", "1/10", "0", "6") == "first by 1e6"
  expect verdict("0.9999995", "1e-6", "0", "1") == "first by 1e6"
  expect verdict("0.99999949999999999", "1e-6", "0", "1") == "first by 999999"
}

test "the longest runs lose no digit" {
  many = "1{"0".repeat(40)}"
  expect verdict("1", "1/2", "0", "1000000000000") == "first by 9.57624e301029995663"
  expect verdict("1", "1/2", "0", many)
    == "first by 7.92163e3010299956639811952137388947244930267681"
  expect verdict("1", "1/10", "0", many) == "first by 1e{many}"
  expect verdict("1/3", "2/3", many, "1{"0".repeat(39)}1") == "second by 2"
  expect verdict("0", "1e-40", many, "0") == "first by 2.71828"
}

type Twentieths = Int where 1 <= it <= 19

test "odds agree with multiplying the chances out" (
  a: Twentieths,
  b: Twentieths,
  silent: u8,
  extra: u8,
) {
  clicked = Int(extra) + 1
  [first, second] = [a, b].map(chance => {
    helpers.nat(20 - chance).pow(silent).mul(helpers.nat(chance).pow(clicked))
  }) else panic("there are two")

  (side, odds) = if first.compare(second) > 0 {
    ("first", fraction.rounded_quotient(first, second))
  } else {
    ("second", fraction.rounded_quotient(second, first))
  }

  expect verdict("{a}/20", "{b}/20", "{silent}", "{clicked}")
    == if odds == "1" { "neither" } else { "{side} by {odds}" }
}
