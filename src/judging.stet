// Weighs one run's counts under two sources.
import big { Nat }
import ./clicks { Prediction }
import ./counts { Run }
import ./fraction { significant_digits }
import ./logarithm { spare_bits }
import ./pair { Side }

pub type Verdict = rules_out_both | rules_out(Side) | favors_neither | favors(Side, Odds)

// Rounded odds. `digits` are the significant ones, of which the first stands for 10^exponent.
pub data Odds { digits: Int, exponent: Nat }

// The digits of 1.00000.
const unit = 10.pow(significant_digits - 1)

// A pattern was seen that this source never gives.
pub spec fn contradicts(run: Run, prediction: Prediction) -> Bool {
  any pattern in 0..min(run.seen.size, prediction.weights.size) {
    run.seen[pattern].value() > 0 and prediction.weights[pattern].value() == 0
  }
}

pub fn judge(run: Run, first: Prediction, second: Prediction) -> Verdict {
  require run.seen.size == first.weights.size and run.seen.size == second.weights.size
  claim (result is :rules_out_both | :rules_out(:first)) == contradicts(run, first)
  claim (result is :rules_out_both | :rules_out(:second)) == contradicts(run, second)

  match (is_ruled_out(run, first), is_ruled_out(run, second)) {
    (true, true) => :rules_out_both
    (true, false) => :rules_out(:first)
    (false, true) => :rules_out(:second)
    (false, false) => weigh(run, first, second)
  }
}

fn is_ruled_out(run: Run, prediction: Prediction) -> Bool {
  proved require run.seen.size == prediction.weights.size
  claim result == contradicts(run, prediction)

  for pattern in 0..run.seen.size {
    if is_ruled_out_by(run, prediction, pattern) { return true }
  }

  false
}

pub fn is_ruled_out_by(run: Run, prediction: Prediction, pattern: Size) -> Bool {
  not run.seen[pattern].is_zero() and prediction.weights[pattern].is_zero()
}

// The odds themselves could have trillions of digits, so this adds up their logarithm. Each pulse
// adds that of its pattern's two chances' ratio, to the side that gives the pattern more often.
fn weigh(run: Run, first: Prediction, second: Prediction) -> Verdict {
  bits = run.pulses.bit_length() + spare_bits
  var for_first = Nat.zero(), for_second = Nat.zero()
  for pattern, count in run.seen {
    if count.is_zero() { continue }

    (a, b) = (first.weights[pattern].mul(second.whole), second.weights[pattern].mul(first.whole))
    if a.compare(b) >= 0 {
      for_first = for_first.add(count.mul(logarithm.below(a, b, bits)))
    } else {
      for_second = for_second.add(count.mul(logarithm.below(b, a, bits)))
    }
  }

  // Each pulse left its side short by under two units. Adding those means that the lead is never
  // too small, so odds that lie just halfway are rounded up, as other decimals are.
  lead = for_first.to_integer().sub(for_second.to_integer())
  odds = odds_from(lead.magnitude.add(run.pulses.shl(1)), bits)
  if odds.digits == unit and odds.exponent.is_zero() { return :favors_neither }

  :favors(if lead.negative { :second } else { :first }, odds)
}

// Takes the odds' logarithm in units of 2^-bits.
fn odds_from(evidence: Nat, bits: Size) -> Odds {
  one = Nat.from_u64(1)
  tens =
    evidence.div_rem(logarithm.below(Nat.from_u64(10), one, bits)) else panic("ln 10 isn't zero")
  rest = tens.remainder.shr(bits - spare_bits)

  // Find the greatest digits that what's left would be rounded up to.
  var low = unit, high = 10 * unit
  while low < high {
    middle = (low + high + 1) / 2
    (halfway, scale) = (Nat.from_u64(u64(2 * middle - 1)), Nat.from_u64(u64(2 * unit)))
    if logarithm.below(halfway, scale, spare_bits).compare(rest) <= 0 {
      low = middle
    } else {
      high = middle - 1
    }
  }

  if low == 10 * unit {
    return Odds { digits: unit, exponent: tens.quotient.add(one) }
  }

  Odds { digits: low, exponent: tens.quotient }
}

pub fn Odds.written(self) -> Text { fraction.written_decimal("{@digits}", @exponent) }
