import ./helpers { optics_of, source_of }
import ./long_run
import ./model { Chances, Ratio }

fn risk_of(text: Str) -> Risk { Risk.read(text) else panic("not a risk: {text}") }

// For one detector that catches this share of the light.
fn pulses(first: Str, second: Str, caught: Str, risk: Str) -> Text {
  optics = optics_of(caught)
  (a, b) = (clicks.predict(source_of(first), optics), clicks.predict(source_of(second), optics))
  pulses_needed(a, b, risk_of(risk)).map(needed => "{needed}") else "never"
}

test "a risk is written like any chance" {
  expect risk_of(each("1%", "0.01", "1e-2", "1/100", " .01 ")).chance.exact() == "1/100"
}

test "a risk is above 0 and below 1/2" {
  expect Risk.read(each("0", "0%", "1/2", "50%", "0.5000001", "1", "2", "-1%", "", "low")) is none
  expect Risk.read(each("1e-32768", "0.49999999999999999999999999")) is not none
}

test "only sources whose patterns have exactly the same chances are never told apart" {
  expect pulses("1/2 1/2", "1/2 0 1/2", "1", "1%") == "never"
  expect pulses("0 1", "1", "0", "1%") == "never"
  expect pulses("0 1", "1", "1e-40", "1%") == "78240460108562921172375015758211036942531"
}

test "one pulse is enough if no pattern can come from both, or the risk is nearly a half" {
  expect pulses("0 1", "1", "1", each("49%", "1e-32768")) == "1"
  expect pulses("0 1", "1", "1e-9", "0.4{"9".repeat(60)}") == "1"
}

test "a tiny overlap is weighed against a tiny risk" {
  // The overlap is 1e-300.
  expect pulses("0 1", "1", "0.{"9".repeat(600)}", "1e-1000") == "4"
}

test "beside a boundary the number is exact, and on one it's one too many" {
  // The overlap is 1/2, so three pulses make a risk of just 1/16.
  expect pulses("0 1", "1", "3/4", "0.06250000000000000001") == "3"
  expect pulses("0 1", "1", "3/4", "0.06249999999999999999") == "4"
  expect pulses("0 1", "1", "3/4", "0.0624{"9".repeat(200)}") == "4"
  expect pulses("0 1", "1", "3/4", "1/16") == "4"
}

// The chance of a click is so many parts in 10^30.
const parts: i128 = 1_000000_000000_000000_000000_000000

type Digits = Int where 0 <= it <= 18

fn coin(clicks: i128) -> Chances {
  Map.of_pairs([([], model.ratio(parts - clicks, parts)), (["A"], model.ratio(clicks, parts))])
}

test "rare clicks and nearly equal sources agree with raising the overlap to a power" (
  base: u16,
  base_zeros: Digits,
  gap: u16,
  gap_zeros: Digits,
  risk: u32,
) {
  a = i128(base) * i128(10.pow(base_zeros)) * 10_000_000
  b = a + (i128(gap) + 1) * i128(10.pow(gap_zeros))
  (first, second) = ("{parts - a}/{parts} {a}/{parts}", "{parts - b}/{parts} {b}/{parts}")
  needed = pulses(first, second, "1", "1/{Int(risk) + 3}")
  expect needed == pulses(second, first, "1", "1/{Int(risk) + 3}")
  expect Nat.parse_decimal(needed) is some(n)
    and long_run.is_fewest(n, coin(a), coin(b), Ratio { top: 1, bottom: i128(risk) + 3 })
}
