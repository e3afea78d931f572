// Ranks layouts by how many pulses it takes to tell two sources apart.
import big { Nat }
import ./clicks { Prediction }
import ./fraction { Fraction, floor_quotient }
import ./layout { Layout }
import ./logarithm
import ./ranking
import ./source { Source }
import ./standings { Standing, is_best_first }

// The chance of naming the wrong source that's accepted. A coin toss would meet a risk of 1/2.
pub type Risk { pub readonly chance: Fraction }
  claim 0 < 2 * @chance.numerator.value() < @chance.denominator.value()

pub Risk is Shown {
  fn text(self) -> Text { @chance.exact() }
}

pub Risk is FromText {
  misfit = "must be a chance above 0 and below 1/2, such as 1%"

  fn read(text: Str) -> Risk? {
    chance = try fraction.parse(text.trim())
    if chance.is_zero() or chance.numerator.add(chance.numerator).compare(chance.denominator) >= 0 {
      return none
    }

    Risk { chance }
  }
}

pub fn usual_risk() -> Risk { Risk.read("1%") else panic("1% is a risk") }

// `pulses` is none if no run is long enough.
pub data Plan { layout: Text, pulses: Nat? }

// Fewer pulses are better, and any number is better than `never`.
pub Plan is Standing {
  fn layout_name(self) -> Text { @layout }
  fn tells_apart(self) -> Bool { @pulses is not none }

  spec fn is_better(self, other: Plan) -> Bool {
    match (@pulses, other.pulses) {
      (some(own), some(others)) => own.value() < others.value()
      (some(_), none) => true
      (none, _) => false
    }
  }

  fn beats(self, other: Plan) -> Bool {
    pulses = @pulses else return false
    others = other.pulses else return true
    pulses.compare(others) < 0
  }
}

// A layout's plan is for the two sources' patterns on that layout.
pub spec fn is_plan_of(
  plan: Plan,
  layout: Layout,
  first: Source,
  second: Source,
  risk: Risk,
) -> Bool {
  opaque
  spec (a, b) = (clicks.predict(first, layout.optics()), clicks.predict(second, layout.optics()))
  plan.layout == layout.name and plan.pulses == pulses_needed(a, b, risk)
}

// The quickest come first, and those that tie keep their order.
pub fn plan(layouts: [Layout], first: Source, second: Source, risk: Risk) -> List<Plan> {
  // No layout is left out, or ranked above one that needs fewer pulses.
  claim result.size == layouts.size
  claim is_best_first(result)

  // Each layout has its own plan, and there are no others.
  claim every layout in layouts {
    any own in result { is_plan_of(own, layout, first, second, risk) }
  }

  claim every own in result {
    any layout in layouts { is_plan_of(own, layout, first, second, risk) }
  }

  var plans = layouts.map(layout => plan_for(layout, first, second, risk))
  plans.sort_with((a, b) => a.beats(b))
  plans
}

fn plan_for(layout: Layout, first: Source, second: Source, risk: Risk) -> Plan {
  claim is_plan_of(result, layout, first, second, risk)

  optics = layout.optics()
  pulses = pulses_needed(clicks.predict(first, optics), clicks.predict(second, optics), risk)
  Plan { layout: layout.name, pulses }
}

// The two give each of the patterns before `end` exactly the same chance.
pub spec fn look_alike(first: Prediction, second: Prediction, end: Int) -> Bool {
  every pattern in 0..min(end, min(first.weights.size, second.weights.size)) {
    first.weights[pattern].value() * second.whole.value()
      == second.weights[pattern].value() * first.whole.value()
  }
}

proof fn no_gap_is_alike(first: Prediction, second: Prediction, end: Int) {
  require 0 <= end <= first.weights.size, first.weights.size == second.weights.size
  claim ranking.total_gap(first, second, end) >= 0
  claim (ranking.total_gap(first, second, end) == 0) == look_alike(first, second, end)

  if end > 0 { no_gap_is_alike(first, second, end - 1) }
}

// The smallest n for which overlap^n / 2 is at most the risk, or none if no run is long enough.
// That's ln(1 / (2 risk)) / ln(1 / overlap), rounded up. Each step errs toward more pulses, by less
// than 1e-20 of a pulse in all, so n is never too few, and one too many only at a boundary.
pub fn pulses_needed(first: Prediction, second: Prediction, risk: Risk) -> Nat? {
  require first.weights.size == second.weights.size
  claim (result is none) == look_alike(first, second, first.weights.size)

  apart = ranking.difference(first, second)
  proof no_gap_is_alike(first, second, first.weights.size)
  if apart.is_zero() { return none }

  // ln(1 / overlap) is at least apart^2 / 2, and so at least 2^-scale. Dividing by it magnifies an
  // error in the dividend up to 2^scale times, and an error in itself twice over.
  scale = 2 * (apart.denominator.bit_length() - apart.numerator.bit_length()) + 3
  bits = scale + logarithm.spare_bits
  overlap = overlap_above(first, second, bits + scale)
  if overlap.top.is_zero() { return Nat.from_u64(1) }

  per_pulse = logarithm.below(overlap.bottom, overlap.top, bits + scale)
  wanted = logarithm.above(risk.chance.denominator, risk.chance.numerator.shl(1), bits)
  floor_quotient(wanted.shl(scale), per_pulse).add(Nat.from_u64(1))
}

// A ratio that isn't worth reducing.
data Overlap { top: Nat, bottom: Nat }

// The sum of the roots of the products of the two chances. It's never too small, and too large by
// a few parts in 2^bits at most, however small it is.
fn overlap_above(first: Prediction, second: Prediction, bits: Size) -> Overlap {
  var top = Nat.zero()
  for pattern, weight in first.weights {
    product = weight.mul(second.weights[pattern])
    if not product.is_zero() { top = top.add(root(product, bits).high) }
  }

  Overlap { top, bottom: root(first.whole.mul(second.whole), bits).low }
}

data Bounds { low: Nat, high: Nat }

// Bounds on 2^bits times a square root, which are one part in 2^bits apart at most. Only the
// number's leading bits matter to that, and a weight may have millions.
fn root(number: Nat, bits: Size) -> Bounds {
  require not number.is_zero()

  dropped = (number.bit_length() - 1) / 2
  leading = number.shl(2 * bits).shr(2 * dropped).sqrt()
  Bounds { low: leading.shl(dropped), high: leading.add(Nat.from_u64(1)).shl(dropped) }
}
